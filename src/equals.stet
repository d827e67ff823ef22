// Equivalent neighboring cards, such as a king and a queen in one hand, which count as one play.
import ./cards { Card, Cards, Seat, ace, next_seat, partner }
import ./play { Position }

// Whether `card` is `a` or `b`, or ranks between them.
pub spec fn is_between(card: Card, a: Card, b: Card) -> Bool {
  card.suit == a.suit and min(a.rank, b.rank) <= card.rank <= max(a.rank, b.rank)
}

// Two cards are equals for a player if they're of one suit, and no other player has a card between
// them, either in hand or winning the trick.
pub spec fn are_equals(position: Position, owner: Seat, a: Card, b: Card) -> Bool {
  is_clear_in_hands = every seat: Seat, card: Card {
    seat == owner or not (position.hand(seat).has(card) and is_between(card, a, b))
  }

  is_clear_on_table = if position.trick is some(trick) {
    trick.winner == owner or not is_between(trick.best, a, b)
  } else {
    true
  }

  a.suit == b.suit and is_clear_in_hands and is_clear_on_table
}

// A card of the player on turn, together with its equals in that hand.
pub fn equals_of(position: Position, card: Card) -> Cards {
  proved require position.hand(position.turn).has(card)
  claim result.has(card)
  claim every other: Card {
    result.has(other)
      == (position.hand(position.turn).has(other)
        and are_equals(position, position.turn, card, other))
  }

  rivals = rivals_of(position)
  below = rivals.in_suit(card.suit, 2, card.rank).last()
  above = rivals.in_suit(card.suit, card.rank, ace).first()
  position.hand(position.turn).in_suit(card.suit, below?.rank else 2, above?.rank else ace)
}

// The cards that one played now could still be compared with.
fn rivals_of(position: Position) -> Cards {
  left = next_seat(position.turn)
  held = position.hand(left)
    .union(position.hand(partner(left)))
    .union(position.hand(partner(position.turn)))
  if position.trick is some(trick) { held.plus(trick.best) } else { held }
}
