import ./helpers { cards_of, deal_of, played }

const hands = "SK S2 H3 / SA S3 D2 / H2 HA C2 / H4 DA C3"

test "a player follows suit, or else plays any card" {
  start = deal_of(hands)
  expect start.legal_cards() == cards_of("SK S2 H3")
  expect played(start, "SK").legal_cards() == cards_of("SA S3")
  expect played(start, "SK S3").legal_cards() == cards_of("H2 HA C2")
}

test "without trumps, the highest card of the suit led wins and leads" {
  lost = played(deal_of(hands), "SK SA HA DA")
  expect (lost.turn, lost.won, lost.tricks_left) == (:west, 0, 2)
  won = played(deal_of(hands), "SK S3 HA DA")
  expect (won.turn, won.won, won.tricks_left) == (:south, 1, 2)
}

test "the highest trump wins" {
  start = deal_of(hands, :hearts)
  expect played(start, "SK SA H2 DA").turn == :north
  expect played(start, "SK SA H2 H4").turn == :east
  expect played(start, "SK SA HA H4").turn == :north
}

test "hands that differ in size or share a card aren't a deal" {
  east = each("S5 S6", "", "S2", "S3", "S4")
  expect deal([cards_of("S2"), cards_of("S3"), cards_of("S4"), cards_of(east)], none) is none
}
