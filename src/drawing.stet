// Draws cards, and the table with all four hands on it, as pieces of SVG.
import markup
import ./cards { Card, Cards, Seat, Suit, rank_text }
import ./play { Position }

pub const page_width = 840
pub const page_height = 1188  // A4's proportions
pub const margin = 40
pub const table_width = page_width - 2 * margin
pub const table_height = 680

pub const ink = "#1f2428"
pub const faint_ink = "#6b6f66"
pub const felt = "#1d6048"
pub const gold = "#f2c14e"
const red = "#c0262d"

const punctuation = ascii_set(".,!?")

const card_width = 80
const card_height = 116
const max_hand_width = 304

// The suits are shapes and not characters, which some fonts lack and others turn into emoji.
// Each is 100 high, and centered on the origin.
table suit_outline(suit: Suit) -> Str {
  :spades   => "M0-50C12-28 46-12 46 12C46 34 18 40 5 22C6 36 10 44 18 50H-18C-10 44-6 36-5 22C-18 40-46 34-46 12C-46-12-12-28 0-50Z"
  :hearts   => "M0 48C-12 26-47 4-47-21C-47-50-8-55 0-24C8-55 47-50 47-21C47 4 12 26 0 48Z"
  :diamonds => "M0-50Q17-22 40 0Q17 22 0 50Q-17 22-40 0Q-17-22 0-50Z"
  :clubs    => "M-12-8A23 23 0 1 1 12-8A23 23 0 1 1 5 21C6 36 10 44 18 50H-18C-10 44-6 36-5 21A23 23 0 1 1-12-8Z"
}

// A printed picture is given one sheet, whatever its size, and the viewBox keeps its proportions.
const fit_to_paper: Html = `<style>@media print { svg { width: 100vw; height: 100vh } }</style>`

// A whole SVG file, with `made_with` in small print in its bottom margin.
pub fn sheet(title: Str, made_with: Str, height: Int, parts: List<Html>) -> Text {
  small = Style { size: 13, color: faint_ink, anchor: :center }
  page: Html = """
    <svg xmlns="http://www.w3.org/2000/svg" viewBox="0 0 {page_width} {height}" width="{page_width}" height="{height}" font-family="'Times New Roman', 'Liberation Serif', serif" fill="{ink}">
    <title>{title}</title>
    {fit_to_paper}
    <rect width="{page_width}" height="{height}" fill="#fffdf6"/>
    {parts}{label(made_with, page_width / 2, height - 22, small)}
    </svg>

    """
  page.xml()
}

// Moves a piece that was drawn at the origin.
pub fn placed(piece: Html, x: Int, y: Int, scale: F64 = 1.0) -> Html {
  """
    <g transform="translate({x} {y}) scale({scale})">
    {piece}</g>

    """
}

pub table Anchor | attribute: Str {
  left           | "start"
  center         | "middle"
  right          | "end"
}

pub data Style { size: Int, color: Str = ink, anchor: Anchor = :left, is_bold: Bool = false }

// The most that a letter takes, in hundredths of the type's size. These are from bold DejaVu Serif,
// which stands in for Times on many machines, and is the widest font that's allowed for.
table letter_width(letter: Char) -> Int {
  ' ' or '.' or ',' or '\''       => 35
  'i' or 'j' or 'l' or ':'        => 38
  'f' or 't' or 'I' or 'J' or '!' => 48
  'r' or 's' or 'y' or '?'        => 59
  'a' or 'c' or 'e'               => 65
  'h' or 'n' or 'u' or 'L'        => 73
  'A' or 'E' or 'S' or 'T'        => 78
  'm' or 'H' or 'M' or 'N' or 'W' => 113
  'a'..='v' or '0'..='9'          => 70
  else                            => 90
}

// The width to allow for some words. The viewer chooses the font, so they may take much less.
pub fn text_width(text: Str, size: Int) -> Int {
  (size * text.chars.map(letter => letter_width(letter)).sum()).ceil_div(100)
}

// This style, with smaller type if the words need that to fit in `width`.
pub fn Style.fitting(self, text: Str, width: Int) -> Style {
  Style { ..self, size: min(@size, 100 * width / text_width(text, 100)) }
}

pub fn label(text: Str, x: Int, y: Int, style: Style) -> Html {
  weight = if style.is_bold { "bold" } else { "normal" }
  """
    <text x="{x}" y="{y}" font-size="{style.size}" font-weight="{weight}" fill="{style.color}" text-anchor="{style.anchor.attribute}">{with_red_cards(text)}</text>

    """
}

// Fills rows with as many of the pieces as fit in `width`, with a space between them.
pub fn wrapped(pieces: [Str], size: Int, width: Int) -> List<Text> {
  var rows = List<Text>()
  for piece in pieces {
    if edit rows.last() is some(row) and text_width("{row} {piece}", size) <= width {
      row += " {piece}"
    } else {
      rows.push(piece)
    }
  }

  rows
}

// Colors the hearts and diamonds that a sentence names.
fn with_red_cards(text: Str) -> List<Html> {
  var pieces = List<Html>()
  for word in text.split(' ') {
    if not pieces.is_empty() { pieces.push(" ") }
    if word.starts_with(Suit.hearts.symbol) or word.starts_with(Suit.diamonds.symbol) {
      card = word.trim_chars(punctuation)
      pieces.push("<tspan fill=\"{red}\">{card}</tspan>{word[card.size..]}")
    } else {
      pieces.push("{word}")
    }
  }

  pieces
}

pub table suit_color(suit: Suit) -> Str {
  :spades or :clubs    => ink
  :hearts or :diamonds => red
}

// A suit's shape, centered on a point.
pub fn pip(suit: Suit, x: Int, y: Int, size: Int) -> Html {
  """
    <path d="{suit_outline(suit)}" transform="translate({x} {y}) scale({F64(size) / 100.0})" fill="{suit_color(suit)}"/>

    """
}

// The table, with its top left corner at the origin. The `raised` cards stand out from their hand.
pub fn card_table(start: Position, raised: Cards) -> Html {
  hands = Seat.all.map(seat => hand_of_cards(seat, start.hand(seat), raised))
  """
    <rect width="{table_width}" height="{table_height}" rx="28" fill="{felt}"/>
    <rect x="10" y="10" width="{table_width - 20}" height="{table_height - 20}" rx="20" fill="none" stroke="{gold}" stroke-opacity="0.5"/>
    {trump_marker(start.trump)}{hands}
    """
}

fn trump_marker(trump: Suit?) -> Html {
  x = table_width / 2
  y = table_height / 2
  small = Style { size: 13, anchor: :center }
  face: List<Html> = if trump is some(suit) {
    [pip(suit, x, y - 9, 36), label("trumps", x, y + 25, small)]
  } else {
    [
      label("NO", x, y + 2, Style { ..small, size: 26, is_bold: true }),
      label("trumps", x, y + 20, small),
    ]
  }

  """
    <circle cx="{x}" cy="{y}" r="40" fill="#fffdf6" stroke="{gold}" stroke-width="3"/>
    {face}
    """
}

// The middle of a seat's hand.
table hand_center(seat: Seat) -> (Int, Int) {
  :north => (table_width / 2, 132)
  :west  => (24 + max_hand_width / 2, table_height / 2)
  :east  => (table_width - 24 - max_hand_width / 2, table_height / 2)
  :south => (table_width / 2, table_height - 132)
}

fn hand_of_cards(seat: Seat, hand: Cards, raised: Cards) -> Html {
  (x, y) = hand_center(seat)
  gaps = hand.count() - 1
  step = if gaps == 0 { 0 } else { min(56, (max_hand_width - card_width) / gaps) }
  left = x - (card_width + step * gaps) / 2
  top = y - card_height / 2
  var faces = List<Html>()
  for at, card in hand.list() {
    showing = if at == gaps { card_width } else { step }
    faces.push(card_face(card, left + at * step, top, showing, raised.has(card)))
  }

  style = Style { size: 24, color: "#fffdf6", anchor: :center }
  name = if seat == :south {
    label("South leads", x, top + card_height + 34, Style { ..style, color: gold, is_bold: true })
  } else {
    label(seat.title, x, top - 16, style)
  }

  """
    <g class="{seat.name}">
    {name}{faces}</g>

    """
}

// `showing` is the width that the next card leaves uncovered.
fn card_face(card: Card, x: Int, y: Int, showing: Int, is_raised: Bool) -> Html {
  style = Style { size: 24, color: suit_color(card.suit), anchor: :center, is_bold: true }
  rank = rank_text(card.rank)
  marks: List<Html> = [
    label(rank, 17, 27, style.fitting(rank, 2 * (showing - 17))),
    pip(card.suit, 17, 43, 19),
    pip(card.suit, showing / 2, 84, min(40, showing - 8)),
  ]
  (top, paper) = if is_raised { (y - 34, "#ffe9a8") } else { (y, "#fff") }
  """
    <g aria-label="{card.text()}" transform="translate({x} {top})">
    <rect x="-2" y="2" width="{card_width}" height="{card_height}" rx="7" fill="#000" opacity="0.22"/>
    <rect width="{card_width}" height="{card_height}" rx="7" fill="{paper}" stroke="#8a8f88"/>
    {marks}</g>

    """
}
