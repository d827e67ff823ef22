import ./cards { Seat, Suit }
import ./helpers { random_deal }
import ./maker { HandSize }

// The names of the cards that are drawn for a seat.
fn drawn_hand(svg: Str, seat: Seat) -> List<Text> {
  from_seat = svg.cut_text("<g class=\"{seat.name}\">").1 else panic("the seat isn't drawn")
  labels_in(from_seat.cut_text("<g class=").0)
}

fn labels_in(svg: Str) -> List<Text> {
  svg.split_text("aria-label=\"").list()[1..].map(piece => "{piece.cut('"').0}")
}

test "the problem sheet shows the deal, and singles out no card" (
  seed: u32,
  size: HandSize,
  trump: Suit?,
) {
  start = random_deal(seed, size, trump)
  svg = problem_sheet(12, start, 3)
  for seat in Seat.all {
    expect drawn_hand(svg, seat) == start.hand(seat).list().map(card => card.text())
  }

  expect svg.count("fill=\"#fff\"") == 4 * size
  expect svg.contains("No. 12<") and svg.contains("must win 3 of the {size} tricks")
  expect svg.contains(if trump is some(suit) { suit.title } else { "no trumps" })
}

test "the solution sheet raises the key, and shows every card of every line" {
  posed = maker.make(each(1..4), 4, :clubs)
  svg = solution_sheet(12, posed)
  expect svg.count("fill=\"#ffe9a8\"") == posed.key.count()

  grids = svg.split_text("<g class=\"line\">").list()[1..]
  expect grids.size == 1 + posed.defenses.size
  for at, line in [posed.main_line] + posed.defenses {
    expect labels_in(grids[at]) == line.plays.map(each => "{each.seat().title} {each.card}")
  }
}
