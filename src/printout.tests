import ./cards { Card, Seat }
import ./deals { finesse, longest_problem, throw_in }
import ./helpers { cards_named, random_deal, random_problem, replay }
import ./maker { HandSize }
import ./model { seat_names }

test "a throw-in, from the diagram to the last refutation" {
  posed = problem.pose(throw_in())
  expect problem_text(7, posed.start, posed.goal) == """
    Win the Last Tricks, No. 7
    Made with --number 7 --cards 3 --trumps notrump

                  North
                  ♠ 3 2
                  ♥ 10
                  ♦ -
                  ♣ -
    West                        East
    ♠ K J                       ♠ 5 4
    ♥ A                         ♥ 4
    ♦ -                         ♦ -
    ♣ -                         ♣ -
                  South
                  ♠ A Q
                  ♥ 2
                  ♦ -
                  ♣ -

    There are no trumps.
    South leads. North and South must win 2 of the 3 tricks against any defense.
    Only one lead succeeds. Which?

    """
  expect solution_text(posed) == """
    Solution: Lead the ♥2!
    West is handed the lead before South has cashed a winner.

    Main line: 2 tricks
      1. S ♥2     W ♥A     N ♥10    E ♥4     West wins
      2. W ♠J     N ♠2     E ♠4     S ♠Q     South wins
      3. S ♠A     W ♠K     N ♠3     E ♠5     South wins

    ♠Q? Only 1 trick
      1. S ♠Q     W ♠K     N ♠2     E ♠4     West wins
      2. W ♥A     N ♥10    E ♥4     S ♥2     West wins
      3. W ♠J     N ♠3     E ♠5     S ♠A     South wins

    ♠A? Only 1 trick
      1. S ♠A     W ♠J     N ♠2     E ♠4     South wins
      2. S ♥2     W ♥A     N ♥10    E ♥4     West wins
      3. W ♠K     N ♠3     E ♠5     S ♠Q     West wins

    ! marks a play that isn't obvious, where any other would cost its side a trick.

    """
}

test "a hint is a line of its own after the question, and names even trumps" {
  suit = each(Suit.all)
  start = random_deal(1, 5, suit)
  expect problem_text(7, start, 3, suit)
    == problem_text(7, start, 3) + "Hint: don't lead a {suit.name.trim_suffix("s")}.\n"
}

test "equals are named together" {
  posed = problem.pose(finesse())
  expect solution_text(posed).starts_with("Solution: Lead the ♠3 or ♠2!\n")
  expect solution_text(posed).contains("\n♥3 or ♥2? No tricks\n")
}

// Reads the four rows that are lined up under a seat's name.
fn printed_hand(text: Str, name: Str) -> List<Card> {
  rows = text.lines()
  top = rows.find_where(row => row.words().has(name)) else panic("the seat isn't named")
  column = rows[top].cut_text(name).0.char_count()
  rows[top + 1..top + 5].flat_map(row => {
    words =
      row.char_list()[column..].map(letter => "{letter}").join("").cut_text("  ").0.words().list()
    words[1..].filter(rank => rank != "-").flat_map(rank => cards_named(words[0] + rank))
  })
}

test "each hand is printed under its own name" (seed: u32, size: HandSize) {
  start = random_deal(seed, size, none)
  text = problem_text(1, start, 3)
  expect seat_names.map(name => printed_hand(text, name))
    == Seat.all.map(seat => start.hand(seat).list())
}

// Reads each line's cards back. The model says who plays them and who wins.
fn check_lines(posed: Problem) {
  paragraphs = solution_text(posed).split_text("\n\n").list()
  expect paragraphs.size == posed.refutations.size + 3
  for at, line in [posed.main_line] + posed.refutations {
    rows = paragraphs[at + 1].lines()
    expect rows[0]
      == if at == 0 { wording.main_line_heading(posed) } else { wording.refutation_heading(line) }

    steps = replay(posed.start, line)
    expect steps.size == 4 * rows[1..].size
    for number, row in rows[1..] {
      words = row.words().list()
      trick = steps[4 * number..4 * number + 4]
      expect words.size == 11 and words[0] == "{number + 1}."
      for place, step in trick {
        (initial, card) = (words[2 * place + 1], words[2 * place + 2])
        expect initial == seat_names[step.before.turn()].first_bytes(1)
        expect (cards_named(card)[0], card.ends_with("!")) == (step.play.card, step.play.is_find)
      }

      expect row.ends_with(" {seat_names[trick[3].after.turn()]} wins")
    }
  }
}

test "the printed lines can be played" (seed: u32, trump: Suit?) {
  check_lines(random_problem(seed, 4, trump))
}

test "so can the longest solution's, in which some plays are marked" {
  check_lines(longest_problem())
}
