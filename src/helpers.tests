// Lets tests write cards as text.
import ./cards { Card, Cards, Suit }

// Reads a card such as "SA" or "HT".
pub fn card_of(text: Str) -> Card {
  suit = "SHDC".find(text[0]) else panic("no such suit")
  rank = "23456789TJQKA".find(text[1]) else panic("no such rank")
  Card { suit: Suit.all[suit], rank: rank + 2 }
}

// Reads cards such as "SA S2 HT".
pub fn cards_of(text: Str) -> Cards {
  var read_cards = Cards.empty()
  for word in text.words() { read_cards = read_cards.plus(card_of(word)) }
  read_cards
}
