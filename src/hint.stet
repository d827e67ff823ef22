// Chooses the suit that a hint crosses off.
import ./cards { Cards, Suit }
import ./problem { Problem }

pub fn hint_for(posed: Problem) -> Suit? { suit_to_cross_off(posed.start.hand(:south), posed.key) }

// The longest suit in the hand that the key isn't in, or the first of those that tie.
fn suit_to_cross_off(hand: Cards, key: Cards) -> Suit? {
  wrong_suits =
    Suit.all.filter(suit => key.in_suit(suit).is_empty() and not hand.in_suit(suit).is_empty())
  longest = try wrong_suits.max_by(suit => hand.in_suit(suit).count())

  // A hint that left only the key to choose would give the answer away.
  wrong_leads_left = hand.without(key).without(hand.in_suit(longest))
  if wrong_leads_left.is_empty() { none } else { longest }
}
