import ./cards { Suit }
import ./helpers { deal_of, played, random_deal }
import ./model

fn worth_of(position: Position) -> Int {
  var solver = Solver.new()
  solver.worth(position)
}

test "a finesse works only if the king is on the left" {
  expect worth_of(deal_of("S3 S2 / SK S4 / SA SQ / S6 S5")) == 2
  expect worth_of(deal_of("S3 S2 / S6 S5 / SA SQ / SK S4")) == 1
}

test "a squeeze works only if the free winner is cashed first" {
  start = deal_of("S2 H2 CA / SK SQ HA / SA SJ HK / D4 D3 D2")
  expect worth_of(played(start, "CA")) == 3
  expect worth_of(played(start, "S2")) == 1
}

test "a trump takes an ace" {
  hands = "SA / H2 / S2 / S3"
  expect worth_of(deal_of(hands)) == 1
  expect worth_of(deal_of(hands, :hearts)) == 0
}

test "the solver agrees with trying every order of play" (seed: u32, trump: Suit?) {
  start = random_deal(seed, 3, trump)
  table = model.table_of(start)
  var solver = Solver.new()
  expect solver.worth(start) == table.best_result()
  for lead in table.choices() {
    expect solver.worth(start.after(lead)) == table.after(lead).best_result()
  }
}
