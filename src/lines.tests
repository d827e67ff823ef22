import ./cards { Suit }
import ./deals { unblocking }
import ./helpers { card_of, deal_of, random_deal, replay }

fn line_after(start: Position, lead: Card) -> Line {
  var solver = Solver.new()
  play_out(edit solver, start, lead)
}

test "a card that instinct would miss is a find" {
  // The suit is blocked, and North has no choice.
  line = line_after(deal_of("SK SQ SJ / D2 D3 D4 / SA H2 H3 / HA HK C2"), card_of("SK"))
  expect line.tricks == 1
  expect not line.plays.any(each => each.is_find)

  // North has to throw the king under the ace.
  unblocked = line_after(unblocking(), card_of("SA"))
  expect unblocked.tricks == 3
  expect unblocked.plays.filter(each => each.is_find).map(each => each.card) == [card_of("SK")]
}

test "a branch keeps the earlier plays with their marks, and doesn't mark its own card" {
  var solver = Solver.new()
  line = line_after(unblocking(), card_of("SA"))
  branch = line.branch(edit solver, 3, card_of("HA"))
  expect branch.plays[..4].map(each => (each.card, each.is_find))
    == [("SA", false), ("D2", false), ("SK", true), ("HA", false)].map(
      ((name, is_find)) => (card_of(name), is_find)
    )
  expect (branch.trial().card, branch.tricks) == (card_of("HA"), 3)

  // The branch has its own result: if North keeps the king, the suit is blocked.
  expect line.branch(edit solver, 2, card_of("S2")).tricks == 2
  expect not line.branch(edit solver, 2, card_of("SK")).trial().is_find
}

test "the model accepts every card of a line, and counts the same tricks" (
  seed: u32,
  trump: Suit?,
) {
  start = random_deal(seed, 4, trump)
  for lead in start.hand(:south).list() { expect replay(start, line_after(start, lead)).size == 16 }
}
