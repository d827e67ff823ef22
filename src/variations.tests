import ./cards { Card, Suit }
import ./deals { longest_problem }
import ./helpers { deal_of, random_problem, replay }
import ./model

fn summary(line: Line) -> Text { "{line.trial_at} {line.trial().card} {line.tricks}" }

test "No. 1 has four defenses that change the play, and one that doesn't" {
  found = variations_of(
    problem.pose(deal_of("SK S4 H2 CA C2 / SA S3 DQ CQ CJ / S2 H3 DA DK D2 / SQ HA HK D3 CK"))
  )
  expect found.different.map(line => summary(line)) == ["1 ♠3 3", "4 ♦Q 3", "4 ♣J 3", "6 ♥K 3"]
  expect found.indifferent.map(line => summary(line)) == ["6 ♣K 3"]
}

fn cards_in(line: Line) -> List<Card> { line.plays.map(each => each.card) }

// The model lists the defenses, replays each one's line, and says whether it makes a difference.
fn check_defenses(posed: Problem) {
  start = model.table_of(posed.start)
  usual = cards_in(posed.main_line)
  all = other_defenses(posed.main_line)
  expect all.map(line => (line.trial_at, line.trial().card))
    == start.other_defenses(usual).map(defense => (defense.at, defense.cards[0]))

  for line in all {
    expect line.plays[..line.trial_at] == posed.main_line.plays[..line.trial_at]
    expect replay(posed.start, line).last() is some(end) and end.after.won >= posed.goal
  }

  found = variations_of(posed)
  story = start.story(usual)
  expect found.different == all.filter(line => start.story(cards_in(line)) != story)
  expect found.indifferent == all.filter(line => start.story(cards_in(line)) == story)
}

test "the model finds the same defenses, and accepts their answers" (seed: u32, trump: Suit?) {
  check_defenses(random_problem(seed, 4, trump))
}

test "so it does with eight cards" { check_defenses(longest_problem()) }

test "an answer wins all that the model can after that defense" (seed: u32, trump: Suit?) {
  posed = random_problem(seed, 4, trump)
  for line in other_defenses(posed.main_line) {
    expect line.tricks == replay(posed.start, line)[line.trial_at].after.best_result()
  }
}
