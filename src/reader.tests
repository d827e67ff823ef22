// Reads a sheet as a club member would, by what's painted and where it is.
import ./cards { Card, Suit }
import ./helpers { card_of }
import ./page { Area, Mark, Page, channels }

// `is_raised` and `is_tinted` are the ways in which a card can stand out from its hand.
pub data DrawnCard { card: Card, is_raised: Bool, is_tinted: Bool }

// The name is the nearest one to the hand, and the cards run from left to right.
pub data DrawnHand { name: Text, side: Side, cards: List<DrawnCard> }

// In clockwise order.
pub type Side = bottom | left | top | right

// The hands go clockwise from the bottom.
pub data DrawnTable { hands: List<DrawnHand>, trump: Suit?, marker_words: Text }

fn suit_of(mark: Mark) -> Suit? {
  :pip(suit) = mark.shape else return none
  if is_red(mark) != (suit is :hearts | :diamonds) { panic("a suit has the wrong color") }
  suit
}

fn is_red(mark: Mark) -> Bool {
  [red, green, blue] = channels(mark.color) else panic("not a color")
  red > green + blue
}

// The card that a rank and some pips show together.
fn card_shown(rank: Str, marks: [Mark]) -> Card {
  suits = Set.of(marks.filter_map(mark => suit_of(mark))).keys()
  [suit] = suits else panic("a card doesn't show one suit")
  if rank == "T" or (rank.size != 1 and rank != "10") { panic("not a rank") }
  Card { suit, rank: card_of(if rank == "10" { "ST" } else { "S{rank}" }).rank }
}

fn words_in(marks: [Mark]) -> List<Text> { marks.filter_map(mark => mark.words()) }

fn marks_in(drawn: Page, area: Area) -> List<Mark> {
  drawn.marks.filter(mark => area.holds(mark.area))
}

fn distance(a: Area, b: Area) -> F64 { (a.x() - b.x()).hypot(a.y() - b.y()) }

fn trump_disc(drawn: Page) -> Area {
  [disc] = drawn.marks.filter(mark => mark.shape is :disc) else panic("there isn't one marker")
  disc.area
}

// The cloth is what the marker lies on.
fn cloth(drawn: Page) -> Area {
  disc = trump_disc(drawn)
  drawn.marks.last_where(mark => mark.shape is :panel and mark.area.holds(disc))?.area
    else panic("there's no cloth")
}

data Face { paper: Mark, card: Card }

// Each panel on the cloth is a card, and shows what's painted on it before the next is laid down.
fn faces_in(marks: [Mark]) -> List<Face> {
  var faces = List<Face>()
  for at, paper in marks {
    if at == 0 or paper.shape is not :panel { continue }
    later = marks[at + 1..]
    printed = later[..later.find_where(mark => mark.shape is :panel) else later.size].filter(
      mark => paper.area.holds(mark.area)
    )
    [rank] = words_in(printed) else panic("a card doesn't show one rank")
    faces.push(Face { paper, card: card_shown(rank, printed) })
  }

  faces
}

// Cards that overlap are one hand.
fn fans_of(faces: [Face]) -> List<List<Face>> {
  var fans = List<List<Face>>()
  for face in faces.sorted_by(each => each.paper.area.left) {
    touched = fans.find_where(fan => fan.any(each => each.paper.area.overlaps(face.paper.area)))
    if touched is some(at) { fans[at].push(face) } else { fans.push([face]) }
  }

  fans
}

fn side_of(area: Area, middle: Area) -> Side {
  (across, down) = (area.x() - middle.x(), area.y() - middle.y())
  if across.abs() > down.abs() {
    if across < 0.0 { :left } else { :right }
  } else {
    if down < 0.0 { :top } else { :bottom }
  }
}

fn hand_shown(fan: [Face], names: [Mark], disc: Area) -> DrawnHand {
  middle = fan[fan.size / 2].paper.area
  name = names.min_by(mark => distance(mark.area, middle))?.words() else panic("no hand has a name")
  level = fan.max_by(face => face.paper.area.top)?.paper.area.top else panic("a hand has cards")
  cards = fan.map(face => DrawnCard {
    card: face.card,
    is_raised: face.paper.area.top < level,
    is_tinted: channels(face.paper.color) != [255, 255, 255],
  })

  DrawnHand { name, side: side_of(middle, disc), cards }
}

pub fn table_on(drawn: Page) -> DrawnTable {
  disc = trump_disc(drawn)
  marks = marks_in(drawn, cloth(drawn))
  faces = faces_in(marks)
  names = marks.filter(
    mark => mark.shape is :words(_)
      and not disc.holds(mark.area)
      and not faces.any(face => face.paper.area.holds(mark.area))
  )
  hands = fans_of(faces).map(fan => hand_shown(fan, names, disc)).sorted_by(hand => Int(hand.side))
  if names.size != hands.size { panic("there isn't one name for each hand") }

  marker = marks_in(drawn, disc)
  suits = marker.filter_map(mark => suit_of(mark))
  if suits.size > 1 { panic("the marker shows several suits") }
  DrawnTable { hands, trump: suits.first(), marker_words: words_in(marker).join(" ") }
}

// The words that aren't on the cloth, from the top of the page down.
pub fn captions_on(drawn: Page) -> List<Text> {
  table_area = cloth(drawn)
  words_in(
    drawn.marks.filter(mark => not table_area.holds(mark.area)).sorted_by(mark => mark.area.y())
  )
}
