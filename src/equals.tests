import ./helpers { cards_of, deal_of, played }

// Splits the legal cards into sets of equals.
fn choices(position: Position) -> List<Cards> {
  var found = List<Cards>(), left = position.legal_cards()
  while left.first() is some(card) {
    found.push(equals_of(position, card))
    left = left.without(equals_of(position, card))
  }

  found
}

test "neighbors are one choice, even across cards that are gone" {
  start = deal_of("SA SK S9 S4 / S5 H2 H3 H4 / D2 D3 D4 D5 / C2 C3 C4 C5")
  expect choices(start) == [cards_of("S4"), cards_of("SA SK S9")]
}

test "partner's card comes between two cards, and suits never join" {
  start = deal_of("SA SQ H2 / C2 C3 C4 / SK D2 D3 / C5 C6 C7")
  expect choices(start) == [cards_of("SQ"), cards_of("SA"), cards_of("H2")]
}

test "the card that's winning the trick comes between two cards" {
  start = deal_of("SK S2 / SA SQ / D2 D3 / C2 C3")
  expect choices(played(start, "SK")) == [cards_of("SQ"), cards_of("SA")]
}
