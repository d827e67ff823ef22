// Judges whether all that a picture paints can be made out.
import ./fonts { Font }
import ./helpers { random_deal }
import ./page { Area, Page, channels, page_of }
import ./sheets { problem_sheet }

// Says what a reader couldn't make out, in which font, and why.
pub fn blemishes_in(svg: Str) -> List<Text> {
  Font.all.flat_map(font => faults_on(page_of(svg, font)).map(fault => "in {font.title}, {fault}"))
}

// A printer can't reach the very edge of its paper.
const unprintable = 16.0

fn faults_on(drawn: Page) -> List<Text> {
  printable = Area {
    left: unprintable,
    top: unprintable,
    right: drawn.area.right - unprintable,
    bottom: drawn.area.bottom - unprintable,
  }

  var found = List<Text>()
  if not drawn.fits_paper { found.push("the page may run onto a second sheet") }
  for at, mark in drawn.marks {
    if not drawn.area.holds(mark.area) { found.push("{mark.shape} is off the page") }
    if mark.shape is not :words(_) | :pip(_) | :arrow { continue }
    if not printable.holds(mark.area) { found.push("{mark.shape} is too near the edge") }
    if mark.area.height() < 6.0 { found.push("{mark.shape} is too small") }
    for later in drawn.marks[at + 1..] {
      if later.area.overlaps(mark.area) and later.shape is not :trim {
        found.push("{mark.shape} is under {later.shape}")
      }
    }

    under = drawn.marks[..at].last_where(
      each => each.area.overlaps(mark.area) and each.shape is :panel | :disc
    ) else panic("there's no paper")
    if not under.area.holds(mark.area) { found.push("{mark.shape} crosses an edge") }
    if (brightness(under.color) - brightness(mark.color)).abs() < 80 {
      found.push("{mark.shape} is too faint")
    }
  }

  found
}

fn brightness(color: Str) -> Int { channels(color).sum() / 3 }

test "a mark that can't be read is noticed" {
  svg = problem_sheet(1, random_deal(1, 4, none), 3)
  (from, to, blemish) = each(
    (`y="1146"`, `y="1190"`, "is off the page"),
    (`y="1146"`, `y="1184"`, "is too near the edge"),
    (`y="1146"`, `y="1125"`, "is under"),
    (`y="922"`, `y="870"`, "crosses an edge"),
    (`font-size="16"`, `font-size="5"`, "is too small"),
    (`fill="#fff"`, `fill="#222"`, "is too faint"),
    (`font-size="16"`, `font-size="19"`, "in DejaVu Serif"),
  )
  expect blemishes_in(svg.replace(from, to)).any(found => found.contains(blemish))
}
