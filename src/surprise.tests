import ./deals { ducking, finesse, throw_in, unblocking }
import ./helpers { card_of, deal_of }
import ./solver { Solver }

fn twists_after(start: Position, lead: Str) -> List<Twist> {
  var solver = Solver.new()
  twists_of(lines.play_out(edit solver, start, card_of(lead)))
}

test "each twist is noticed" {
  expect twists_after(deal_of("SA S2 / S3 S4 / SK H2 / S5 S6"), "S2") == [:underlead(card_of("SA"))]
  expect twists_after(deal_of("SK S2 / SA H2 / S3 H3 / S4 H4"), "SK") == [:sacrifice(card_of("S2"))]
  expect twists_after(deal_of("HA S2 / SA H2 / S3 H3 / S4 H4"), "S2") == [:lost_lead(:west)]
  expect twists_after(unblocking(), "SA").has(:jettison(:north, card_of("SK")))
}

test "North ducks, to keep the ace as an entry to the long suit" {
  expect twists_after(ducking(), "S2") == [:duck(card_of("SA")), :lost_lead(:west)]
}

test "losing the lead is enough of a twist if North ducks to do it" {
  var solver = Solver.new()
  expect twist_score(lines.play_out(edit solver, ducking(), card_of("S2"))) >= least_twist_score
  expect twist_points(:lost_lead(:west)) < least_twist_score
}

test "a plain finesse isn't surprising" {
  posed = problem.pose(finesse())
  expect twists_of(posed.main_line).is_empty()
  expect not is_surprising(posed)
}

test "a throw-in scores for the lost lead and the wrong leads, which isn't enough" {
  posed = problem.pose(throw_in())
  expect twists_of(posed.main_line) == [:lost_lead(:west)]
  expect score(posed) == 3
  expect not is_surprising(posed)
}
