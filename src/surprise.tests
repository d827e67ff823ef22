import ./helpers { card_of, deal_of }
import ./solver { Solver }

fn twists_after(hands: Str, lead: Str) -> List<Twist> {
  var solver = Solver.new()
  twists_of(lines.play_out(edit solver, deal_of(hands), card_of(lead)))
}

test "each twist is noticed" {
  expect twists_after("SA S2 / S3 S4 / SK H2 / S5 S6", "S2") == [:underlead(card_of("SA"))]
  expect twists_after("SK S2 / SA H2 / S3 H3 / S4 H4", "SK") == [:sacrifice(card_of("S2"))]
  expect twists_after("HA S2 / SA H2 / S3 H3 / S4 H4", "S2") == [:lost_lead(:west)]
  expect twists_after("SA SQ SJ / D2 D3 D4 / SK S2 H3 / HA HK C2", "SA")
    .has(:jettison(:north, card_of("SK")))
}

test "North ducks, to keep the ace as an entry to the long suit" {
  expect twists_after("S3 S2 H2 H3 HA / SK SQ H4 H5 H6 / SA S6 S5 S4 H7 / H8 H9 HT HJ HQ", "S2")
    == [:duck(card_of("SA")), :lost_lead(:west)]
}

test "losing the lead is enough of a twist if North ducks to do it" {
  var solver = Solver.new()
  start = deal_of("S3 S2 H2 H3 HA / SK SQ H4 H5 H6 / SA S6 S5 S4 H7 / H8 H9 HT HJ HQ")
  expect twist_score(lines.play_out(edit solver, start, card_of("S2"))) >= least_twist_score
  expect twist_points(:lost_lead(:west)) < least_twist_score
}

test "a plain finesse isn't surprising" {
  finesse = problem.pose(deal_of("S3 S2 H3 H2 / SK S4 D3 D2 / SA SQ D5 D4 / HA HK DA DK"))
  expect twists_of(finesse.main_line).is_empty()
  expect not is_surprising(finesse)
}

test "a throw-in scores for the lost lead and the wrong leads, which isn't enough" {
  throw_in = problem.pose(deal_of("SA SQ H2 / SK SJ HA / S3 S2 H3 / S5 S4 H4"))
  expect twists_of(throw_in.main_line) == [:lost_lead(:west)]
  expect score(throw_in) == 3
  expect not is_surprising(throw_in)
}
