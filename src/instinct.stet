// How a club player would play without looking ahead.
//
// These are guesses, but they're frozen. `natural_card` chooses among equally good plays, decides
// every "!", and through the score decides every number's deal. Even a better guess would give a
// club the wrong solution to last week's problem. The proofs allow any guess, so it's
// test/numbers.sh that notices a change.
import ./cards { Card, Cards, Seat, ace, next_seat, partner }
import ./play { Position, Trick }

// Whether neither opponent of `seat` holds a higher card of the same suit. Cards that have been
// played don't count, so during a trick this can be true of a card that's already beaten.
//
// This one is no guess: it defines "top winner" in the proved rules of problem.stet and
// surprise.stet, so a change here changes what they promise.
pub fn is_top_winner(position: Position, seat: Seat, card: Card) -> Bool {
  claim result == every other: Seat, held: Card {
    if other.is_defender() != seat.is_defender() and position.hand(other).has(held) {
      held.suit != card.suit or held.rank < card.rank
    }
  }

  opposed = position.hand(next_seat(seat)).union(position.hand(next_seat(partner(seat))))
  opposed.in_suit(card.suit, card.rank, ace).is_empty()
}

// The card that the player on turn would reach for first. Returns none if there are no options.
pub fn natural_card(position: Position, options: Cards) -> Card? {
  claim if result is some(card) { options.has(card) } else { options.is_empty() }
  claim never panics
  claim terminates

  var chosen = try options.first()
  var left = options.minus(chosen)
  if left.is_empty() { return chosen }

  var least = reluctance(position, chosen)
  while left.first() is some(card) {
    decreases left.count()
    invariant options.has(chosen) and every each: Card {
      if left.has(each) { options.has(each) }
    }

    left = left.minus(card)
    cost = reluctance(position, card)
    if cost < least {
      chosen = card
      least = cost
    }
  }

  chosen
}

// What each drawback adds to a card's rank. Each outweighs the rank and the drawbacks before it
// together. These are frozen: a change gives numbers new deals.
const winner_cost = 16
const trump_cost = 32
const unsafe_cost = 64

// Orders a player's cards: those that make sure of the trick come first, and cheap before dear.
fn reluctance(position: Position, card: Card) -> Int {
  is_winner = is_top_winner(position, position.turn, card)
  price = card.rank + winner_cost * Int(is_winner) + trump_cost * Int(card.suit == position.trump)
  trick = position.trick_with(card)
  if is_safe(position, trick) { price } else { unsafe_cost + price }
}

// Whether the side on turn is winning this trick, and no opponent who's still to play can take it.
fn is_safe(position: Position, trick: Trick) -> Bool {
  seat = position.turn
  trick.winner.is_defender() == seat.is_defender()
    and not can_take(position, next_seat(seat), trick)
    and not can_take(position, next_seat(partner(seat)), trick)
}

fn can_take(position: Position, seat: Seat, trick: Trick) -> Bool {
  if position.has_played(seat) { return false }
  hand = position.hand(seat)
  following = hand.in_suit(trick.led)
  playable = if following.is_empty() { hand } else { following }
  can_outrank = not playable.in_suit(trick.best.suit, trick.best.rank, ace).is_empty()
  can_ruff = position.trump is some(trump)
    and trick.best.suit != trump
    and not playable.in_suit(trump).is_empty()
  can_outrank or can_ruff
}
