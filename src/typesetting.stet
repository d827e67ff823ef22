// Measures words, and sets them as SVG.
import markup
import ./cards { Suit }
import ./drawing { ink, red }

pub table Anchor | attribute: Str {
  left           | "start"
  center         | "middle"
  right          | "end"
}

pub data Style { size: Int, color: Str = ink, anchor: Anchor = :left, is_bold: Bool = false }

// The most that a letter takes, in hundredths of the type's size. These are from bold DejaVu Serif,
// which stands in for Times on many machines, and is the widest font that's allowed for.
table letter_width(letter: Char) -> Int {
  ' ' or '.' or ',' or '\''       => 35
  'i' or 'j' or 'l' or ':'        => 38
  'f' or 't' or 'I' or 'J' or '!' => 48
  'r' or 's' or 'y' or '?'        => 59
  'a' or 'c' or 'e'               => 65
  'h' or 'n' or 'u' or 'L'        => 73
  'A' or 'E' or 'S' or 'T'        => 78
  'm' or 'H' or 'M' or 'N' or 'W' => 113
  'a'..='v' or '0'..='9'          => 70
  else                            => 90
}

// The width to allow for some words. The viewer chooses the font, so they may take much less.
pub fn text_width(text: Str, size: Int) -> Int {
  (size * text.chars.map(letter => letter_width(letter)).sum()).ceil_div(100)
}

// This style, with smaller type if the words need that to fit in `width`.
pub fn Style.fitting(self, text: Str, width: Int) -> Style {
  Style { ..self, size: min(@size, 100 * width / text_width(text, 100)) }
}

// Fills rows with as many of the pieces as fit in `width`, with a space between them.
pub fn wrapped(pieces: [Text], size: Int, width: Int) -> List<Text> {
  var rows = List<Text>()
  for piece in pieces {
    if edit rows.last() is some(row) and text_width("{row} {piece}", size) <= width {
      row += " {piece}"
    } else {
      rows.push(piece)
    }
  }

  rows
}

pub fn label(text: Str, x: Int, y: Int, style: Style) -> Html {
  weight = if style.is_bold { "bold" } else { "normal" }
  """
    <text x="{x}" y="{y}" font-size="{style.size}" font-weight="{weight}" fill="{style.color}" text-anchor="{style.anchor.attribute}">{with_red_cards(text)}</text>

    """
}

const punctuation = ascii_set(".,!?")

// Colors the hearts and diamonds that a sentence names.
fn with_red_cards(text: Str) -> List<Html> {
  var pieces = List<Html>()
  for word in text.split(' ') {
    if not pieces.is_empty() { pieces.push(" ") }
    if word.starts_with(Suit.hearts.symbol) or word.starts_with(Suit.diamonds.symbol) {
      card = word.trim_chars(punctuation)
      pieces.push("<tspan fill=\"{red}\">{card}</tspan>{word[card.size..]}")
    } else {
      pieces.push("{word}")
    }
  }

  pieces
}
