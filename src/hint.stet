// Chooses the suit that a hint crosses off.
import ./cards { Card, Cards, Suit }
import ./problem { Problem }
import ./solver { can_make }

pub fn hint_for(posed: Problem) -> Suit? {
  spec south = posed.start.hand(:south)
  claim every suit: Suit { (result == suit) == is_hint(south, posed.key, suit) }

  // A member who follows the hint can still lead each winning card, and can still go wrong.
  claim every lead: Card {
    if south.has(lead) and lead.suit == result { not can_make(posed.start.after(lead), posed.goal) }
  }

  claim if result is some(suit) {
    any lead: Card {
      south.has(lead) and lead.suit != suit and not can_make(posed.start.after(lead), posed.goal)
    }
  }

  suit_to_cross_off(posed.start.hand(:south), posed.key)
}

// Whether the hand has this suit, and the key isn't in it.
spec fn is_wrong_suit(hand: Cards, key: Cards, suit: Suit) -> Bool {
  (any card: Card { hand.has(card) and card.suit == suit })
    and every card: Card { not (key.has(card) and card.suit == suit) }
}

spec fn is_first_choice(hand: Cards, key: Cards, suit: Suit) -> Bool {
  is_wrong_suit(hand, key, suit) and every other: Suit {
    if is_wrong_suit(hand, key, other) {
      (held, rival) = (hand.in_suit(suit).count(), hand.in_suit(other).count())
      held > rival or (held == rival and Int(suit) <= Int(other))
    }
  }
}

spec fn is_hint(hand: Cards, key: Cards, suit: Suit) -> Bool {
  is_first_choice(hand, key, suit)
    and any lead: Card { hand.has(lead) and not key.has(lead) and lead.suit != suit }
}

// The longest suit in the hand that the key isn't in, or the first of those that tie.
fn suit_to_cross_off(hand: Cards, key: Cards) -> Suit? {
  claim every suit: Suit { (result == suit) == is_hint(hand, key, suit) }

  wrong_suits =
    Suit.all.filter(suit => key.in_suit(suit).is_empty() and not hand.in_suit(suit).is_empty())
  longest = try wrong_suits.max_by(suit => hand.in_suit(suit).count())
  prove is_first_choice(hand, key, longest)
  prove every suit: Suit {
    if is_first_choice(hand, key, suit) { suit == longest }
  }

  // A hint that left only the key to choose would give the answer away.
  wrong_leads_left = hand.without(key).without(hand.in_suit(longest))
  if wrong_leads_left.is_empty() { none } else { longest }
}
