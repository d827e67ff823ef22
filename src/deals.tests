// The deals that several tests use.
import ./helpers { deal_of }
import ./play { Position }
import ./problem { Problem }

// After a heart, West has to win, and lead into the ace and queen.
pub fn throw_in() -> Position { deal_of("SA SQ H2 / SK SJ HA / S3 S2 HT / S5 S4 H4") }

// South leads a spade toward the ace and queen. After a heart, East cashes the rest.
pub fn finesse() -> Position {
  deal_of("S3 S2 H3 H2 / SK S4 D3 D2 / SA SQ D5 D4 / HA HK DA DK")
}

// North has to throw the king under South's ace, or the spades are blocked.
pub fn unblocking() -> Position { deal_of("SA SQ SJ / D2 D3 D4 / SK S2 H3 / HA HK C2") }

// North lets the first spade go, to keep the ace as an entry to the long suit.
pub fn ducking() -> Position {
  deal_of("S3 S2 H2 H3 HA / SK SQ H4 H5 H6 / SA S6 S5 S4 H7 / H8 H9 HT HJ HQ")
}

// What `--number 5 --cards 8` makes. Its seven refutations don't fit on a page of A4.
pub fn longest_problem() -> Problem {
  problem.pose(
    deal_of(
      "SK S2 H3 DK DJ D3 C5 C2 / SQ S5 HQ H4 D5 D2 CA C3 / S4 HK HJ DA DQ CQ CJ C4 / SA SJ S3 HA H2 DT D4 CK"
    )
  )
}

// South's seven equal spades are the answer, which is the longest that there can be.
pub fn problem_with_long_key() -> Problem {
  problem.pose(
    deal_of(
      "S8 S7 S6 S5 S4 S3 S2 H2 / SK SJ D2 D3 D4 D5 D6 D7 / SA SQ C2 C3 C4 C5 C6 C7 / HA HK HQ HJ HT H9 H8 H7"
    )
  )
}

// Here they're the wrong lead, which makes the longest heading.
pub fn problem_with_long_heading() -> Problem {
  problem.pose(
    deal_of(
      "S8 S7 S6 S5 S4 S3 S2 H2 / SA SK SQ HK HJ D2 D3 D4 / HA HQ C2 C3 C4 C5 C6 C7 / DA DK DQ DJ DT D9 CA CK"
    )
  )
}
