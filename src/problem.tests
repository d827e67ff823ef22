import ./cards { Suit }
import ./deals { finesse, throw_in }
import ./helpers { cards_of, deal_of, random_deal }
import ./model

test "a throw-in is a problem" {
  problem = pose(throw_in())
  expect (problem.goal, problem.key) == (2, cards_of("H2"))
  expect problem.refutations.map(line => "{line.opening().card} {line.tricks}") == ["♠Q 1", "♠A 1"]
}

test "equals are one lead, whether right or wrong" {
  problem = pose(finesse())
  expect (problem.goal, problem.key) == (2, cards_of("S3 S2"))
  expect problem.refutations.size == 1
}

test "a deal needs one winning lead, and a losing one" {
  expect pose(deal_of("SA HA / S2 H2 / S3 H3 / S4 H4")) fails :every_lead_wins
  expect pose(deal_of("SA HA D2 / S2 DA DK / S3 H3 D3 / S4 H4 D4")) fails :several_leads(2)
}

test "a deal that top winners solve is rejected" {
  // South cashes an ace, leads to North's, or leads a card for North to ruff with the top trump.
  expect pose(deal_of("SA H2 / HA HK / S2 H3 / S3 H4")) fails :top_winners
  expect pose(deal_of("S2 H2 / HA HK / SA H3 / S3 H4")) fails :top_winners
  expect pose(deal_of("S2 H2 H3 / SA SK C2 / CA CK HA / S3 S4 S5", :clubs)) fails :top_winners
}

test "the model agrees about every problem, and can't solve one by cashing" (
  first_seed: u32,
  trump: Suit?,
) {
  for seed in Int(first_seed)..Int(first_seed) + 20 {
    start = random_deal(seed, 3, trump)
    problem = pose(start) catch _ { continue }
    table = model.table_of(start)
    expect table.best_result() == problem.goal
    expect table.top_tricks() < problem.goal
    expect table.choices().filter(lead => table.after(lead).best_result() == problem.goal)
      == problem.key.list()
  }
}
