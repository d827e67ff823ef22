import ./deals { problem_with_long_heading, problem_with_long_key }
import ./helpers { cards_of, random_problem }
import ./model

fn crossed_off(hand: Str, key: Str) -> Suit? { suit_to_cross_off(cards_of(hand), cards_of(key)) }

test "it's the longest suit that the winning lead isn't in" {
  expect crossed_off("SK S4 H2 CA C2", "SK") == :clubs
  expect crossed_off("SA DQ D4 D3 D2 CQ C2", "D4 D3 D2") == :clubs
}

test "equivalent cards each count" { expect crossed_off("S2 HA H2 D4 D3 D2", "S2") == :diamonds }

test "a tie goes to the first suit" {
  expect crossed_off("S2 H2 D2 CA", "CA") == :spades
  expect crossed_off("S2 H2 D2 CA", "S2") == :hearts
  expect crossed_off("S2 H2 D3 D2 CA CK", "S2") == :diamonds
}

test "a hand of one suit gets no hint" { expect crossed_off("CA CJ CT C2", "CJ CT") is none }

test "a hand of two suits gets a hint only if that leaves a wrong lead" {
  expect crossed_off("HK H2 CA CQ C5", "H2") == :clubs
  expect crossed_off("H2 CA CQ C5 C2", "H2") is none
  expect crossed_off("SJ ST HA HQ H3", "SJ ST") is none
  expect hint_for(problem_with_long_key()) is none
  expect hint_for(problem_with_long_heading()) is none
}

test "the model gives the same hint" (seed: u32, trump: Suit?) {
  posed = random_problem(seed, 3, trump)
  expect hint_for(posed) == model.table_of(posed.start).hint()
}
