import ./helpers { card_of, deal_of, played }

const hands = "SA S2 H3 / SK S3 D2 / SQ S4 HA / SJ S5 C3"

fn instinct_after(plays: Str) -> Text {
  position = played(deal_of(hands, :clubs), plays)
  "{natural_card(position, position.legal_cards()) else panic("the play is over")}"
}

test "a top winner is one that neither opponent can outrank" {
  start = deal_of(hands)
  expect is_top_winner(start, :south, card_of("SA"))
  expect is_top_winner(start, :south, card_of("H3"))
  expect not is_top_winner(start, :north, card_of("SQ"))
}

test "a player cashes a safe winner, wins cheaply, and otherwise plays low" {
  expect instinct_after("") == "♠A"
  expect instinct_after("SA") == "♠3"
  expect instinct_after("S2 S3") == "♠Q"
  expect instinct_after("S2 S3 S4") == "♠5"
  expect instinct_after("H3 D2 HA") == "♣3"
}
