// What the table and the legend have to show, in whichever picture they are.
import ./cards { Cards, Seat }
import ./page { Page, Shape }
import ./play { Position }
import ./reader { DrawnCard, DrawnHand, Side, legend_in, table_on }

// Play goes clockwise from South, who sits at the bottom.
table seat_at(side: Side) -> (Seat, Str) {
  :bottom => (:south, "South leads")
  :left   => (:west, "West")
  :top    => (:north, "North")
  :right  => (:east, "East")
}

// The table has to show this deal, with only the `key` standing out.
pub fn check_table(drawn: Page, start: Position, key: Cards) {
  shown = table_on(drawn)
  expect shown.trump == start.trump
  expect shown.marker_words == if start.trump is none { "NO trumps" } else { "trumps" }
  expect shown.hands == Side.all.map(side => {
    (seat, name) = seat_at(side)
    cards = start.hand(seat)
      .list()
      .map(card => DrawnCard { card, is_raised: key.has(card), is_tinted: key.has(card) })
    DrawnHand { name, side, cards }
  })
}

// Only a page of variations has frames to explain.
pub fn check_legend(svg: Str, has_frames: Bool = false) {
  var expected: List<(Shape, Text)> = [
    (:arrow, "led"),
    (:panel, "won by North or South"),
    (:panel, "won by East or West"),
  ]
  if has_frames { expected.push((:trim, "the defender's changed card")) }
  expected.push(
    (:words("!"), "a play that isn't obvious, where any other would cost its side a trick")
  )
  expect legend_in(svg) == expected
}
