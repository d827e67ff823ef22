// Works out what an SVG file paints, and where. It shares nothing with the drawing code, and panics
// at any markup whose effect it doesn't know. A Page leaves out the hidden labels.
import html { Tag }
import ./cards { Suit }
import ./fonts { Font }

// A rectangle, measured from the page's top left corner.
pub data Area { left: F64, top: F64, right: F64, bottom: F64 }

pub fn Area.x(self) -> F64 { (@left + @right) / 2.0 }

pub fn Area.y(self) -> F64 { (@top + @bottom) / 2.0 }

pub fn Area.width(self) -> F64 { @right - @left }

pub fn Area.height(self) -> F64 { @bottom - @top }

pub fn Area.holds(self, inner: Area) -> Bool {
  @left <= inner.left and inner.right <= @right and @top <= inner.top and inner.bottom <= @bottom
}

pub fn Area.overlaps(self, other: Area) -> Bool {
  @left < other.right and other.left < @right and @top < other.bottom and other.top < @bottom
}

// A panel is a filled rectangle. Trim is a shadow or a frame, which hides nothing.
pub type Shape = words(Text) | pip(Suit) | arrow | panel | disc | trim

pub data Mark { shape: Shape, area: Area, color: Text }

pub fn Mark.words(self) -> Text? {
  if @shape is :words(text) { text } else { none }
}

// The marks are in the order that they're painted.
pub data Page { area: Area, title: Text, marks: List<Mark>, fits_paper: Bool = false }

// test/printing.py shows that this scales a picture to one sheet, and does nothing on screen.
const fit_to_paper = `@media print { svg { width: 100vw; height: 100vh } }`

// Where a group puts what's drawn in it.
data Frame { x: F64 = 0.0, y: F64 = 0.0, scale: F64 = 1.0 }

fn Frame.area(self, left: F64, top: F64, width: F64, height: F64) -> Area {
  (x, y) = (@x + @scale * left, @y + @scale * top)
  Area { left: x, top: y, right: x + @scale * width, bottom: y + @scale * height }
}

fn Frame.moved_by(self, tag: Tag) -> Frame {
  var frame = self
  for step in (tag.get("transform") else "").split(')') {
    (name, some(arguments)) = step.trim().cut('(') else continue
    numbers = arguments.words().map(word => word.to_float() else panic("not a number"))
    match (name, numbers[..]) {
      ("translate", [x, y]) => {
        frame.x += frame.scale * x
        frame.y += frame.scale * y
      }
      ("scale", [factor]) if factor > 0.0 => frame.scale *= factor
      else => panic("an unknown transform")
    }
  }

  frame
}

table known_attributes(element: Str) -> Str {
  "svg"    => "xmlns viewbox width height font-family fill"
  "g"      => "transform class aria-label"
  "rect"   => "x y width height rx fill opacity stroke stroke-opacity stroke-width"
  "circle" => "cx cy r fill stroke stroke-width"
  "path"   => "d transform fill"
  "text"   => "x y font-size font-weight fill text-anchor"
  "tspan"  => "fill"
  else     => ""
}

fn number(tag: Tag, name: Str) -> F64 {
  (tag.get(name) else "0").to_float() else panic("not a number")
}

fn fill(tag: Tag) -> Text { tag.get("fill") else panic("a mark has no color") }

// The page as a viewer with this font shows it.
pub fn page_of(svg: Str, font: Font = :times) -> Page {
  var page = Page { area: Frame {}.area(0.0, 0.0, 0.0, 0.0), title: "", marks: [] }
  var open = List<(Tag, Frame)>(), text = ""
  for token in html.tokens(svg) {
    match token {
      :start(tag) => {
        known = known_attributes(tag.name).words().list()
        if not tag.attributes.all(((name, _)) => known.has(name)) { panic("an unknown attribute") }
        frame = (open.last()?.1 else Frame {}).moved_by(tag)
        match tag.name {
          "svg" => page.area = visible_area(tag)
          "title" | "style" | "text" => text = ""
          "g" | "tspan" => {}
          else => page.marks.push(shape_mark(tag, frame))
        }

        if not tag.is_self_closing { open.push((tag, frame)) }
      }
      :text(piece) => text += piece
      :end(name) => {
        (tag, frame) = open.pop() else panic("nothing is open")
        if tag.name != name { panic("the wrong element is closed") }
        if name == "title" { page.title = text }
        if name == "style" {
          if text != fit_to_paper { panic("an unknown style") }
          page.fits_paper = true
        }

        if name == "text" { page.marks.push(text_mark(tag, frame, text, font)) }
      }
      :comment(_) => panic("a comment could hide the answer")
    }
  }

  if not open.is_empty() { panic("an element is left open") }
  page
}

fn visible_area(svg: Tag) -> Area {
  (width, height) = (number(svg, "width"), number(svg, "height"))
  if svg.get("viewbox") != "0 0 {width} {height}" { panic("the view isn't the whole page") }
  Frame {}.area(0.0, 0.0, width, height)
}

// These outlines were checked by eye. If one is redrawn, look at it, and then copy it here.
table outline_shape(outline: Str) -> Shape? {
  "M0-50C12-28 46-12 46 12C46 34 18 40 5 22C6 36 10 44 18 50H-18C-10 44-6 36-5 22C-18 40-46 34-46 12C-46-12-12-28 0-50Z" => :pip(:spades)
  "M0 48C-12 26-47 4-47-21C-47-50-8-55 0-24C8-55 47-50 47-21C47 4 12 26 0 48Z" => :pip(:hearts)
  "M0-50Q17-22 40 0Q17 22 0 50Q-17 22-40 0Q-17-22 0-50Z" => :pip(:diamonds)
  "M-12-8A23 23 0 1 1 12-8A23 23 0 1 1 5 21C6 36 10 44 18 50H-18C-10 44-6 36-5 21A23 23 0 1 1-12-8Z" => :pip(:clubs)
  "M0-4L6 0L0 4Z" => :arrow
  else            => none
}

fn shape_mark(tag: Tag, frame: Frame) -> Mark {
  color = fill(tag)
  match tag.name {
    "rect" => {
      area =
        frame.area(number(tag, "x"), number(tag, "y"), number(tag, "width"), number(tag, "height"))
      is_trim = color == "none" or (tag.get("opacity") is not none and number(tag, "opacity") < 0.3)
      Mark { shape: if is_trim { :trim } else { :panel }, area, color }
    }
    "circle" => {
      r = number(tag, "r")
      area = frame.area(number(tag, "cx") - r, number(tag, "cy") - r, 2.0 * r, 2.0 * r)
      Mark { shape: :disc, area, color }
    }
    "path" => {
      shape = outline_shape(tag.get("d") else "") else panic("an unknown outline")
      area = if shape is :arrow {
        frame.area(0.0, -4.0, 6.0, 8.0)
      } else {
        frame.area(-50.0, -50.0, 100.0, 100.0)
      }

      Mark { shape, area, color }
    }
    else => panic("an unknown element")
  }
}

fn text_mark(tag: Tag, frame: Frame, text: Str, font: Font) -> Mark {
  thousandth = number(tag, "font-size") / 1000.0
  width = thousandth * F64(font.width(text, tag.get("font-weight") == "bold"))
  share_before = match tag.get("text-anchor") else "start" {
    "start" => 0.0
    "middle" => 0.5
    "end" => 1.0
    else => panic("an unknown anchor")
  }

  left = number(tag, "x") - share_before * width
  top = number(tag, "y") - thousandth * F64(font.ascent)
  height = thousandth * F64(font.ascent + font.descent)
  Mark { shape: :words(text), area: frame.area(left, top, width, height), color: fill(tag) }
}

// A color's red, green and blue, from 0 to 255.
pub fn channels(color: Str) -> List<Int> {
  digits = color.trim_prefix("#")
  pairs = if digits.size == 3 {
    digits.bytes.map(digit => [digit, digit])
  } else {
    digits.bytes.chunks(2).map(pair => [pair[0], pair[1]])
  }

  pairs.map(pair => Int(pair.parse_digits(16) else panic("not a color")))
}

// The labels that a screen reader would give, under the class of the group that they follow.
pub fn hidden_labels(svg: Str) -> List<(Text, List<Text>)> {
  var groups = List<(Text, List<Text>)>()
  for token in html.tokens(svg) {
    :start(tag) = token else continue
    if tag.get("class") is some(class) { groups.push((class, [])) }
    if tag.get("aria-label") is some(label) { groups[groups.size - 1].1.push(label) }
  }

  groups
}
