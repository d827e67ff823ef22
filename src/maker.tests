import ./helpers { deal_of }
import ./model

test "equals get neighboring ranks" {
  expect ranks_for([:south, :west, :north, :east]) == [14, 13, 3, 2]
  expect ranks_for([:south, :west, :west, :east]) == [14, 13, 12, 2]
  expect ranks_for([:east, :east]) == [14, 13]
  expect ranks_for(List.filled_by(13, at => Seat.all[at % 4])) == List.filled_by(13, at => 14 - at)
}

test "swaps keep a layout a deal of the size asked for" (seed: Int, size: HandSize, trump: Suit?) {
  var rng = random.new(seed), layout = Layout.dealt(edit rng, size, trump)
  for _ in 0..20 {
    expect layout.position().tricks_left == size
    layout = layout.swapped(edit rng)
  }
}

test "each suit has two cards or more, which run down from the ace and down to the two" (
  seed: Int,
  size: HandSize,
) {
  var rng = random.new(seed)
  start = Layout.dealt(edit rng, size, none).swapped(edit rng).position()
  dealt = Seat.all.flat_map(seat => start.hand(seat).list())
  for suit in Suit.all {
    ranks = dealt.filter(card => card.suit == suit).map(card => Int(card.rank)).sorted()
    expect ranks.size >= 2 and ranks.has(14)

    // Only the run of high cards may end above the two.
    expect ranks.count(rank => rank != 2 and not ranks.has(rank - 1)) <= 1
  }
}

// A reader who's told that neighboring cards count as one would take a queen and a three for two.
test "a gap between two cards in a hand always has another player's card in it" (
  seed: Int,
  size: HandSize,
) {
  var rng = random.new(seed)
  hands = model.table_of(Layout.dealt(edit rng, size, none).swapped(edit rng).position()).hands
  dealt = hands.flat_map(hand => hand)
  for hand in hands {
    for at in 1..hand.size {
      (high, low) = (hand[at - 1], hand[at])
      if high.suit != low.suit or high.rank == low.rank + 1 { continue }
      expect dealt.any(card => card.suit == high.suit and low.rank < card.rank < high.rank)
    }
  }
}

test "the model agrees with what's made" {
  trump: Suit? = each(none, some(Suit.hearts))
  posed = make(each(0..4), 4, trump)
  table = model.table_of(posed.start)
  expect posed.start.tricks_left == 4
  expect table.top_tricks() < posed.goal
  for lead in table.choices() {
    result = table.after(lead).best_result()
    expect if posed.key.has(lead) { result == posed.goal } else { result < posed.goal }
  }
}

test "a seed repeats its problem, and another seed gives another" {
  expect make(1, 4, none).start == make(1, 4, none).start
  expect make(1, 4, none).start != make(2, 4, none).start
}

// A club may make a problem again a week later to get its solution, so change these only on
// purpose.
test "a number keeps its deal from one version to the next" {
  expect make(1, 4, none).start == deal_of("SA S2 HA C2 / SK S3 HK CK / SQ H2 DA D3 / DK DQ D2 CA")
  expect make(3, 4, :diamonds).start
    == deal_of("H3 D2 CK C4 / SA S2 CA C2 / SK HQ DA C3 / HA HK H2 CQ", :diamonds)
}

test "the first trick has a twist, and losing the lead isn't the only one" {
  twists = surprise.twists_of(make(each(1..=6), 4, none).main_line)
  expect twists[0] is not :jettison(_, _) | :underplay(_, _, _, _)
  expect twists.any(twist => twist is not :lost_lead(_))
}
