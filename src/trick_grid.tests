import ./cards { Suit }
import ./helpers { random_problem }
import ./variations { variations_of }

test "a variation's heading keeps its trick and its result in one row" (seed: u32, trump: Suit?) {
  for line in variations_of(random_problem(seed, 4, trump)).different {
    last_row = heading_rows(line).last() else panic("there's no heading")
    expect last_row.contains("to trick {line.trial_at / 4 + 1}: {line.tricks} trick")
  }
}
