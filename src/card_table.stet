// Draws the table, with all four hands and the trumps on it.
import markup
import ./cards { Card, Cards, Seat, Suit, rank_text }
import ./drawing { cream, felt, gold, pip, suit_color }
import ./paper { content_width }
import ./play { Position }
import ./typesetting { Style, label }

const table_width = content_width
pub const table_height = 680

const card_width = 80
const card_height = 116
const max_hand_width = 304

// The table, with its top left corner at the origin. The `raised` cards stand out from their hand.
pub fn draw(start: Position, raised: Cards) -> Html {
  hands = Seat.all.map(seat => hand_of_cards(seat, start.hand(seat), raised))
  """
    <rect width="{table_width}" height="{table_height}" rx="28" fill="{felt}"/>
    <rect x="10" y="10" width="{table_width - 20}" height="{table_height - 20}" rx="20" fill="none" stroke="{gold}" stroke-opacity="0.5"/>
    {trump_marker(start.trump)}{hands}
    """
}

fn trump_marker(trump: Suit?) -> Html {
  x = table_width / 2
  y = table_height / 2
  small = Style { size: 13, anchor: :center }
  face: List<Html> = if trump is some(suit) {
    [pip(suit, x, y - 9, 36), label("trumps", x, y + 25, small)]
  } else {
    [
      label("NO", x, y + 2, Style { ..small, size: 26, is_bold: true }),
      label("trumps", x, y + 20, small),
    ]
  }

  """
    <circle cx="{x}" cy="{y}" r="40" fill="{cream}" stroke="{gold}" stroke-width="3"/>
    {face}
    """
}

// The middle of a seat's hand.
table hand_center(seat: Seat) -> (Int, Int) {
  :north => (table_width / 2, 132)
  :west  => (24 + max_hand_width / 2, table_height / 2)
  :east  => (table_width - 24 - max_hand_width / 2, table_height / 2)
  :south => (table_width / 2, table_height - 132)
}

fn hand_of_cards(seat: Seat, hand: Cards, raised: Cards) -> Html {
  (x, y) = hand_center(seat)
  gaps = hand.count() - 1
  step = if gaps == 0 { 0 } else { min(56, (max_hand_width - card_width) / gaps) }
  left = x - (card_width + step * gaps) / 2
  top = y - card_height / 2
  var faces = List<Html>()
  for at, card in hand.list() {
    showing = if at == gaps { card_width } else { step }
    faces.push(card_face(card, left + at * step, top, showing, raised.has(card)))
  }

  style = Style { size: 24, color: cream, anchor: :center }
  name = if seat == :south {
    label("South leads", x, top + card_height + 34, Style { ..style, color: gold, is_bold: true })
  } else {
    label(seat.title, x, top - 16, style)
  }

  """
    <g class="{seat.name}">
    {name}{faces}</g>

    """
}

// `showing` is the width that the next card leaves uncovered.
fn card_face(card: Card, x: Int, y: Int, showing: Int, is_raised: Bool) -> Html {
  style = Style { size: 24, color: suit_color(card.suit), anchor: :center, is_bold: true }
  rank = rank_text(card.rank)
  marks: List<Html> = [
    label(rank, 17, 27, style.fitting(rank, 2 * (showing - 17))),
    pip(card.suit, 17, 43, 19),
    pip(card.suit, showing / 2, 84, min(40, showing - 8)),
  ]
  (top, color) = if is_raised { (y - 34, "#ffe9a8") } else { (y, "#fff") }
  """
    <g aria-label="{card.text()}" transform="translate({x} {top})">
    <rect x="-2" y="2" width="{card_width}" height="{card_height}" rx="7" fill="#000" opacity="0.22"/>
    <rect width="{card_width}" height="{card_height}" rx="7" fill="{color}" stroke="#8a8f88"/>
    {marks}</g>

    """
}
