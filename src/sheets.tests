import ./blemishes { blemishes_in }
import ./cards { Seat, Suit }
import ./deals { longest_problem, problem_with_long_heading, problem_with_long_key }
import ./helpers { deal_of, random_deal, random_problem, replay }
import ./maker { HandSize }
import ./lines { Line }
import ./model { seat_names }
import ./page { Area, Page, hidden_labels, page_of }
import ./picture_checks { check_legend, check_table }
import ./reader { DrawnPlay, captions_on, grids_on }

test "the problem sheet is A4, and all of it can be read" (
  seed: u32,
  size: HandSize,
  trump: Suit?,
) {
  svg = problem_sheet(Int.max_value(), random_deal(seed, size, trump), size - 1)
  expect blemishes_in(svg) == []

  drawn = page_of(svg)
  expect (297.0 * drawn.area.width() / drawn.area.height()).round() == 210.0
}

test "a short solution is A4, and all of it can be read" (seed: u32, trump: Suit?) {
  svg = solution_sheet(Int.max_value(), random_problem(seed, 4, trump))
  expect blemishes_in(svg) == []

  drawn = page_of(svg)
  expect (297.0 * drawn.area.width() / drawn.area.height()).round() == 210.0
}

test "a long solution gets a longer page, and loses nothing" {
  svg = solution_sheet(5, longest_problem())
  expect blemishes_in(svg) == []

  drawn = page_of(svg)
  expect drawn.area.height() > drawn.area.width() * 297.0 / 210.0
}

test "a long run of equals fits, as the answer or as a wrong lead" {
  posed = if each(true, false) { problem_with_long_key() } else { problem_with_long_heading() }
  svg = solution_sheet(1, posed)
  expect blemishes_in(svg) == []

  drawn = page_of(svg)
  expect drawn.marks.any(mark => (mark.words() else "").contains("♠8, ♠7, ♠6, ♠5, ♠4, ♠3 or ♠2"))
}

test "a solution of any size can be read" (seed: u32, size: HandSize, trump: Suit?) {
  set_time_limit(120s)
  expect blemishes_in(solution_sheet(1, random_problem(seed, size, trump))) == []
}

test "the problem's table is drawn as it was dealt" (seed: u32, size: HandSize, trump: Suit?) {
  start = random_deal(seed, size, trump)
  check_table(page_of(problem_sheet(12, start, 3)), start, Cards.empty())
}

test "each card of the pack, and each choice of trumps, is drawn as itself" {
  trump: Suit? = each(none, :spades, :hearts, :diamonds, :clubs)
  ranks = each("AKQJT98", "765432")
  start = deal_of(
    "SHDC".chars.map(suit => ranks.chars.map(rank => "{suit}{rank}").join(" ")).join("/"),
    trump,
  )
  check_table(page_of(problem_sheet(12, start, 3)), start, Cards.empty())
}

test "the solution's table is the same deal, with just the key raised" (seed: u32, trump: Suit?) {
  posed = random_problem(seed, 4, trump)
  check_table(page_of(solution_sheet(12, posed)), posed.start, posed.key)
}

test "all of a key's equals are raised" {
  posed = problem_with_long_key()
  check_table(page_of(solution_sheet(12, posed)), posed.start, posed.key)
}

test "the problem sheet sets the task, and says nothing else" (
  seed: u32,
  size: HandSize,
  trump: Suit?,
) {
  drawn = page_of(problem_sheet(12, random_deal(seed, size, trump), 3))
  expect drawn.title == "Win the Last Tricks, No. 12"
  expect captions_on(drawn) == [
    "Win the Last Tricks",
    "Problem No. 12",
    if trump is some(suit) { "{suit.title} are trumps." } else { "There are no trumps." },
    "South leads. North and South must win 3 of the {size} tricks against any defense.",
    "Only one lead succeeds. Which?",
    "Play goes clockwise, and everyone sees all the cards. Follow suit if you can.",
    "The highest trump wins, or else the highest card of the suit led. The winner leads next.",
    "Neighboring cards in one hand, such as a king and queen, count as one lead.",
    "Made with --number 12 --cards {size} --trumps {trump?.name else "notrump"}",
  ]
}

test "a hint goes between the question and the small print, and changes nothing else" (
  seed: u32,
  size: HandSize,
  trump: Suit?,
  suit: Suit,
) {
  start = random_deal(seed, size, trump)
  svg = problem_sheet(12, start, 3, suit)
  expect blemishes_in(svg) == []

  hinted = page_of(svg)
  at = hinted.marks.find_where(
    mark => mark.words() == "Hint: don't lead a {suit.name.trim_suffix("s")}."
  ) else panic("there's no hint")
  var rest = copy hinted
  hint = rest.marks.remove(at).area
  expect rest == page_of(problem_sheet(12, start, 3))

  question = area_of(hinted, "Only one lead succeeds.")
  small_print = area_of(hinted, "Play goes clockwise")
  expect question.bottom < hint.top and hint.bottom < small_print.top
  expect small_print.height() < hint.height() < question.height()
}

fn area_of(drawn: Page, first_words: Str) -> Area {
  drawn.marks.first_where(mark => (mark.words() else "").starts_with(first_words))?.area
    else panic("those words aren't drawn")
}

// The rows that should be drawn for a line. The model says who played each card, who led and who
// won.
fn expected_rows(start: Position, line: Line) -> List<List<DrawnPlay>> {
  var rows = List<List<DrawnPlay>>()
  for trick in replay(start, line).chunks(4) {
    (leader, winner) = (trick[0].before.turn(), trick[3].after.turn())
    shade = if winner % 2 == 0 { "won by North or South" } else { "won by East or West" }
    rows.push(List.filled_by(4, seat => {
      each = trick[(seat - leader + 4) % 4].play
      DrawnPlay {
        column: seat_names[seat],
        card: each.card,
        has_arrow: seat == leader,
        shade: if seat == winner { shade } else { none },
        is_marked: each.is_find,
      }
    }))
  }

  rows
}

fn check_grids(posed: Problem) {
  grids = grids_on(page_of(solution_sheet(12, posed)))
  expect grids.map(grid => grid.rows)
    == ([posed.main_line] + posed.refutations).map(line => expected_rows(posed.start, line))
  expect grids.map(grid => grid.heading)
    == [wording.main_line_heading(posed)]
      + posed.refutations.map(line => wording.refutation_heading(line))
}

test "each line's grid has its heading, cards, arrows and shading" (seed: u32, trump: Suit?) {
  check_grids(random_problem(seed, 4, trump))
}

test "so does each grid of the longest solution, in which some plays are marked" {
  posed = longest_problem()
  expect posed.refutations.size == 7 and posed.main_line.plays.any(each => each.is_find)
  check_grids(posed)
}

test "the longest heading stays above its own grid" { check_grids(problem_with_long_heading()) }

test "the solution sheet gives the answer, the reasons, the task and the legend" {
  svg = solution_sheet(5, longest_problem())
  captions = captions_on(page_of(svg))
  expect captions[..4] == [
    "Win the Last Tricks, No. 5: the solution",
    "Lead the ♥3!",
    "East is handed the lead before South has cashed a winner.",
    "North has to throw away the ♦A, a top winner.",
  ]
  expect captions.has(
    "There are no trumps. South leads. North and South must win 5 of the 8 tricks against any defense."
  )
  expect captions.has("The defense to each wrong lead")
  check_legend(svg)
}

fn labels_of_hands(start: Position) -> List<(Text, List<Text>)> {
  Seat.all.map(seat => ("{seat.name}", start.hand(seat).list().map(card => "{card}")))
}

test "the problem's hidden labels name each hand's cards" (
  seed: u32,
  size: HandSize,
  trump: Suit?,
) {
  start = random_deal(seed, size, trump)
  expect hidden_labels(problem_sheet(12, start, 3)) == labels_of_hands(start)
}

test "the solution's also name every play of every line" {
  posed = maker.make(each(1..4), 4, :clubs)
  labels_of_lines: List<(Text, List<Text>)> = ([posed.main_line] + posed.refutations).map(
    line => ("line", line.plays.map(each => "{each.seat().title} {each.card}"))
  )
  expect hidden_labels(solution_sheet(12, posed)) == labels_of_hands(posed.start) + labels_of_lines
}
