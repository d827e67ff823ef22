// Reads a sheet as a club member would, by what's painted and where it is.
import ./cards { Card, Suit }
import ./fonts { Font }
import ./helpers { card_of }
import ./page { Area, Mark, Page, Shape, channels, page_of }

// `is_raised` and `is_tinted` are the ways in which a card can stand out from its hand.
pub data DrawnCard { card: Card, is_raised: Bool, is_tinted: Bool }

// The name is the nearest one to the hand, and the cards run from left to right.
pub data DrawnHand { name: Text, side: Side, cards: List<DrawnCard> }

// In clockwise order.
pub type Side = bottom | left | top | right

// The hands go clockwise from the bottom.
pub data DrawnTable { hands: List<DrawnHand>, trump: Suit?, marker_words: Text }

fn suit_of(mark: Mark) -> Suit? {
  :pip(suit) = mark.shape else return none
  if is_red(mark) != (suit is :hearts | :diamonds) { panic("a suit has the wrong color") }
  suit
}

fn is_red(mark: Mark) -> Bool {
  [red, green, blue] = channels(mark.color) else panic("not a color")
  red > green + blue
}

// The card that a rank and some pips show together.
fn card_shown(rank: Str, marks: [Mark]) -> Card {
  suits = Set.of(marks.filter_map(mark => suit_of(mark))).keys()
  [suit] = suits else panic("a card doesn't show one suit")
  if rank == "T" or (rank.size != 1 and rank != "10") { panic("not a rank") }
  Card { suit, rank: card_of(if rank == "10" { "ST" } else { "S{rank}" }).rank }
}

fn words_in(marks: [Mark]) -> List<Text> { marks.filter_map(mark => mark.words()) }

fn marks_in(drawn: Page, area: Area) -> List<Mark> {
  drawn.marks.filter(mark => area.holds(mark.area))
}

fn distance(a: Area, b: Area) -> F64 { (a.x() - b.x()).hypot(a.y() - b.y()) }

fn trump_disc(drawn: Page) -> Area {
  [disc] = drawn.marks.filter(mark => mark.shape is :disc) else panic("there isn't one marker")
  disc.area
}

// The cloth is what the marker lies on.
fn cloth(drawn: Page) -> Area {
  disc = trump_disc(drawn)
  drawn.marks.last_where(mark => mark.shape is :panel and mark.area.holds(disc))?.area
    else panic("there's no cloth")
}

data Face { paper: Mark, card: Card }

// Each panel on the cloth is a card, and shows what's painted on it before the next is laid down.
fn faces_in(marks: [Mark]) -> List<Face> {
  var faces = List<Face>()
  for at, paper in marks {
    if at == 0 or paper.shape is not :panel { continue }
    later = marks[at + 1..]
    printed = later[..later.find_where(mark => mark.shape is :panel) else later.size].filter(
      mark => paper.area.holds(mark.area)
    )
    [rank] = words_in(printed) else panic("a card doesn't show one rank")
    faces.push(Face { paper, card: card_shown(rank, printed) })
  }

  faces
}

// Cards that overlap are one hand.
fn fans_of(faces: [Face]) -> List<List<Face>> {
  var fans = List<List<Face>>()
  for face in faces.sorted_by(each => each.paper.area.left) {
    touched = fans.find_where(fan => fan.any(each => each.paper.area.overlaps(face.paper.area)))
    if touched is some(at) { fans[at].push(face) } else { fans.push([face]) }
  }

  fans
}

fn side_of(area: Area, middle: Area) -> Side {
  (across, down) = (area.x() - middle.x(), area.y() - middle.y())
  if across.abs() > down.abs() {
    if across < 0.0 { :left } else { :right }
  } else {
    if down < 0.0 { :top } else { :bottom }
  }
}

fn hand_shown(fan: [Face], names: [Mark], disc: Area) -> DrawnHand {
  middle = fan[fan.size / 2].paper.area
  name = names.min_by(mark => distance(mark.area, middle))?.words() else panic("no hand has a name")
  level = fan.max_by(face => face.paper.area.top)?.paper.area.top else panic("a hand has cards")
  cards = fan.map(face => DrawnCard {
    card: face.card,
    is_raised: face.paper.area.top < level,
    is_tinted: channels(face.paper.color) != [255, 255, 255],
  })

  DrawnHand { name, side: side_of(middle, disc), cards }
}

pub fn table_on(drawn: Page) -> DrawnTable {
  disc = trump_disc(drawn)
  marks = marks_in(drawn, cloth(drawn))
  faces = faces_in(marks)
  names = marks.filter(
    mark => mark.shape is :words(_)
      and not disc.holds(mark.area)
      and not faces.any(face => face.paper.area.holds(mark.area))
  )
  hands = fans_of(faces).map(fan => hand_shown(fan, names, disc)).sorted_by(hand => Int(hand.side))
  if names.size != hands.size { panic("there isn't one name for each hand") }

  marker = marks_in(drawn, disc)
  suits = marker.filter_map(mark => suit_of(mark))
  if suits.size > 1 { panic("the marker shows several suits") }
  DrawnTable { hands, trump: suits.first(), marker_words: words_in(marker).join(" ") }
}

// The words that aren't on the cloth, from the top of the page down.
pub fn captions_on(drawn: Page) -> List<Text> {
  table_area = cloth(drawn)
  words_in(
    drawn.marks.filter(mark => not table_area.holds(mark.area)).sorted_by(mark => mark.area.y())
  )
}

// `column` is the name above the card, and `shade` is what the legend says that its shading means.
pub data DrawnPlay {
  column: Text,
  card: Card,
  has_arrow: Bool,
  shade: Text?,
  is_marked: Bool,
  is_framed: Bool = false,
}

// Each row runs from left to right.
pub data DrawnGrid { heading: Text, rows: List<List<DrawnPlay>> }

// The words just to the right of a mark.
fn words_beside(drawn: Page, area: Area) -> Text {
  drawn.marks
      .filter(
        mark => mark.shape is :words(_)
          and is_level_with(mark, area)
          and mark.area.left >= area.right
      )
      .min_by(mark => mark.area.left)
      ?.words()
    else panic("the legend doesn't explain a mark")
}

fn is_level_with(mark: Mark, area: Area) -> Bool { mark.area.top < area.y() < mark.area.bottom }

// The legend starts at the row with the lowest arrow on the page.
fn legend_marks(drawn: Page) -> List<Mark> {
  arrow = drawn.marks.filter(mark => mark.shape is :arrow).max_by(mark => mark.area.top)
    else panic("there's no legend")
  drawn.marks.filter(mark => mark.area.bottom > arrow.area.y() and mark.area != drawn.area)
}

fn is_sample(mark: Mark) -> Bool { (mark.words() else "!") == "!" }

// Each entry has to be clear of the one before it by the height of that one's words.
fn legend_on(drawn: Page) -> List<(Shape, Text)> {
  marks = legend_marks(drawn)
  for sample in marks.filter(is_sample) {
    for words in marks.filter(mark => not is_sample(mark) and is_level_with(mark, sample.area)) {
      if words.area.left < sample.area.left < words.area.right + words.area.height() {
        panic("the legend's entries run together")
      }
    }
  }

  marks.filter(is_sample).map(mark => (mark.shape, words_beside(drawn, mark.area)))
}

// Each sample in a picture's legend, with its words. It has to read the same in every font.
pub fn legend_in(svg: Str) -> List<(Shape, Text)> {
  legends = Font.all.map(font => legend_on(page_of(svg, font)))
  if legends.any(legend => legend != legends[0]) { panic("the legend depends on the font") }
  legends[0]
}

fn meaning_of_shade(drawn: Page, color: Str) -> Text {
  [sample] = legend_marks(drawn).filter(mark => mark.shape is :panel and mark.color == color)
    else panic("the legend doesn't show this shade once")
  words_beside(drawn, sample.area)
}

fn play_shown(drawn: Page, column: Str, cell: [Mark]) -> DrawnPlay {
  [words] = words_in(cell) else panic("a cell doesn't show one rank")
  DrawnPlay {
    column,
    card: card_shown(words.trim_suffix("!"), cell),
    has_arrow: cell.any(mark => mark.shape is :arrow),
    shade: cell
      .last_where(mark => mark.shape is :panel)
      .map(mark => meaning_of_shade(drawn, mark.color)),
    is_marked: words.ends_with("!"),
    is_framed: cell.any(
      frame => frame.shape is :trim and cell.all(mark => frame.area.holds(mark.area))
    ),
  }
}

// Every mark in a row has to lie within one column.
fn row_shown(drawn: Page, names: [Mark], row: [Mark]) -> List<DrawnPlay> {
  reach = (names[1].area.x() - names[0].area.x()) / 2.0 + 0.01
  cells = names.map(
    name => row.filter(
      mark => name.area.x() - reach <= mark.area.left and mark.area.right <= name.area.x() + reach
    )
  )
  if cells.sum(cell => cell.size) != row.size { panic("a mark is between columns") }
  List.filled_by(names.size, at => play_shown(drawn, words_in(names)[at], cells[at]))
}

// A heading's rows start where its rule does, with less than half a row's height between them.
// The lowest row has the same baseline whatever its size, so small type may be 6 above the rule.
fn heading_above(marks: [Mark], rule: Area) -> List<Mark> {
  var rows = List<Mark>(), edge = rule.top
  above = marks.filter(mark => mark.area.left == rule.left and mark.area.bottom <= rule.top)
  for mark in above.sorted_by(each => -each.area.bottom) {
    if edge - mark.area.bottom > max(mark.area.height() / 2.0, 6.0) { break }
    rows.insert(0, mark)
    edge = mark.area.top
  }

  if rows.is_empty() { panic("a grid has no heading") }
  rows
}

// A grid has a heading above a rule, then its columns' names, and then rows that count up from 1.
fn grid_at(drawn: Page, rule: Area) -> DrawnGrid {
  strip =
    drawn.marks.filter(mark => rule.left <= mark.area.left and mark.area.right <= rule.right + 0.01)
  heading = words_in(heading_above(strip, rule)).join(" ")
  var below = strip.filter(mark => mark.area.top >= rule.bottom).sorted_by(mark => mark.area.y())
  names = take_row(edit below)
  var rows = List<List<DrawnPlay>>()
  while not below.is_empty() {
    row = take_row(edit below)
    if row[0].words() != "{rows.size + 1}" { break }
    rows.push(row_shown(drawn, names, row[1..]))
  }

  DrawnGrid { heading, rows }
}

// Removes the marks that are level with the first, and returns them from left to right.
fn take_row(edit marks: List<Mark>) -> List<Mark> {
  first = marks[0].area
  row = marks.filter(mark => is_level_with(mark, first))
  marks.retain(mark => not is_level_with(mark, first))
  row.sorted_by(mark => mark.area.left)
}

fn rules_on(drawn: Page) -> List<Area> {
  drawn.marks
    .filter(mark => mark.shape is :panel and mark.area.height() < 2.0)
    .map(mark => mark.area)
    .sorted_by(rule => (rule.top, rule.left))
}

// The grids, in reading order.
pub fn grids_on(drawn: Page) -> List<DrawnGrid> {
  rules_on(drawn).map(rule => grid_at(drawn, rule))
}

// The width of each grid, and the least height of its heading's rows.
pub fn grid_sizes_on(drawn: Page) -> List<(Int, Int)> {
  rules_on(drawn).map(rule => {
    least = heading_above(drawn.marks, rule).map(mark => mark.area.height()).min() else 0.0
    (rule.width().round().to_int_clamped(0, 9999), least.round().to_int_clamped(0, 9999))
  })
}
