// Lets tests write cards as text, deal them at random, and replay a line on the model.
import random
import ./cards { Card, Cards, Suit }
import ./lines { Line, Play }
import ./model { Table }
import ./play { Position }
import ./problem { Problem }

// Reads a card such as "SA" or "HT".
pub fn card_of(text: Str) -> Card {
  suit = "SHDC".find(text[0]) else panic("no such suit")
  rank = "23456789TJQKA".find(text[1]) else panic("no such rank")
  Card { suit: Suit.all[suit], rank: rank + 2 }
}

// Reads cards such as "SA S2 HT".
pub fn cards_of(text: Str) -> Cards {
  var read_cards = Cards.empty()
  for word in text.words() { read_cards = read_cards.plus(card_of(word)) }
  read_cards
}

// Finds the cards in a sentence such as "Lead the ♠J or ♠10!".
pub fn cards_named(sentence: Str) -> List<Card> {
  var found = List<Card>()
  for word in sentence.words() {
    for (symbol, letter) in [("♠", "S"), ("♥", "H"), ("♦", "D"), ("♣", "C")] {
      rank = word.strip_prefix(symbol) else continue
      found.push(card_of(letter + rank.replace("10", "T")))
    }
  }

  found
}

// Reads South's, West's, North's and East's hands, with a slash between them.
pub fn deal_of(text: Str, trump: Suit? = none) -> Position {
  hands = text.split('/').map(hand => cards_of(hand))
  play.deal([hands[0], hands[1], hands[2], hands[3]], trump) else panic("not a deal")
}

// Plays cards such as "SA S2 HT" in turn.
pub fn played(start: Position, text: Str) -> Position {
  var position = start
  for word in text.words() {
    card = card_of(word)
    if not position.legal_cards().has(card) { panic("not a legal card") }
    position = position.after(card)
  }

  position
}

// Deals from the top few ranks of a pack, so that neighboring cards are common.
pub fn random_deal(seed: Int, size: Int, trump: Suit?) -> Position {
  var rng = random.new(seed), pack = List<Card>()
  for suit in Suit.all {
    for rank in 13 - size..=14 { pack.push(Card { suit, rank }) }
  }

  rng.shuffle(edit pack)
  var hands = [Cards.empty(); 4]
  for at in 0..4 * size { hands[at % 4] = hands[at % 4].plus(pack[at]) }
  play.deal(hands, trump) else panic("not a deal")
}

// The first of some random deals that's a problem, though it may not be a surprising one.
pub fn random_problem(seed: Int, size: Int, trump: Suit?) -> Problem {
  var rng = random.new(seed)
  loop {
    return problem.pose(random_deal(rng.below(1 << 32), size, trump)) catch _ { continue }
  }
}

// One of a line's plays, with the model's table before it and after it.
pub data Step { play: Play, before: Table, after: Table }

// The model has to accept each card from its player, and end the deal with the line's tricks.
pub fn replay(start: Position, line: Line) -> List<Step> {
  var table = model.table_of(start), steps = List<Step>()
  for each in line.plays {
    expect Int(each.seat()) == table.turn() and table.choices().has(each.card)
    after = table.after(each.card)
    steps.push(Step { play: each, before: table, after })
    table = after
  }

  expect table.choices().is_empty() and table.won == line.tricks
  steps
}
