// The colors and shapes that all the pictures are made of, as pieces of SVG.
import markup
import ./cards { Suit }

pub const ink = "#1f2428"
pub const faint_ink = "#6b6f66"
pub const felt = "#1d6048"
pub const gold = "#f2c14e"
pub const cream = "#fffdf6"
pub const red = "#c0262d"

// Moves a piece that was drawn at the origin.
pub fn placed(piece: Html, x: Int, y: Int, scale: F64 = 1.0) -> Html {
  """
    <g transform="translate({x} {y}) scale({scale})">
    {piece}</g>

    """
}

// The suits are shapes and not characters, which some fonts lack and others turn into emoji.
// Each is 100 high, and centered on the origin.
table suit_outline(suit: Suit) -> Str {
  :spades   => "M0-50C12-28 46-12 46 12C46 34 18 40 5 22C6 36 10 44 18 50H-18C-10 44-6 36-5 22C-18 40-46 34-46 12C-46-12-12-28 0-50Z"
  :hearts   => "M0 48C-12 26-47 4-47-21C-47-50-8-55 0-24C8-55 47-50 47-21C47 4 12 26 0 48Z"
  :diamonds => "M0-50Q17-22 40 0Q17 22 0 50Q-17 22-40 0Q-17-22 0-50Z"
  :clubs    => "M-12-8A23 23 0 1 1 12-8A23 23 0 1 1 5 21C6 36 10 44 18 50H-18C-10 44-6 36-5 21A23 23 0 1 1-12-8Z"
}

pub table suit_color(suit: Suit) -> Str {
  :spades or :clubs    => ink
  :hearts or :diamonds => red
}

// A suit's shape, centered on a point.
pub fn pip(suit: Suit, x: Int, y: Int, size: Int) -> Html {
  """
    <path d="{suit_outline(suit)}" transform="translate({x} {y}) scale({F64(size) / 100.0})" fill="{suit_color(suit)}"/>

    """
}
