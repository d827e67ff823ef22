// Lets tests write cards as text.
import random
import ./cards { Card, Cards, Suit }
import ./play { Position }

// Reads a card such as "SA" or "HT".
pub fn card_of(text: Str) -> Card {
  suit = "SHDC".find(text[0]) else panic("no such suit")
  rank = "23456789TJQKA".find(text[1]) else panic("no such rank")
  Card { suit: Suit.all[suit], rank: rank + 2 }
}

// Reads cards such as "SA S2 HT".
pub fn cards_of(text: Str) -> Cards {
  var read_cards = Cards.empty()
  for word in text.words() { read_cards = read_cards.plus(card_of(word)) }
  read_cards
}

// Reads South's, West's, North's and East's hands, with a slash between them.
pub fn deal_of(text: Str, trump: Suit? = none) -> Position {
  hands = text.split('/').map(hand => cards_of(hand))
  play.deal([hands[0], hands[1], hands[2], hands[3]], trump) else panic("not a deal")
}

// Plays cards such as "SA S2 HT" in turn.
pub fn played(start: Position, text: Str) -> Position {
  var position = start
  for word in text.words() {
    card = card_of(word)
    if not position.legal_cards().has(card) { panic("not a legal card") }
    position = position.after(card)
  }

  position
}

// Deals from the top few ranks of a pack, so that neighboring cards are common.
pub fn random_deal(seed: Int, size: Int, trump: Suit?) -> Position {
  var rng = random.new(seed), pack = List<Card>()
  for suit in Suit.all {
    for rank in 13 - size..=14 { pack.push(Card { suit, rank }) }
  }

  rng.shuffle(edit pack)
  var hands = [Cards.empty(); 4]
  for at in 0..4 * size { hands[at % 4] = hands[at % 4].plus(pack[at]) }
  play.deal(hands, trump) else panic("not a deal")
}
