// Lays out the other defenses on as many pages of A4 as they need.
import markup
import ./drawing { placed }
import ./lines { Line }
import ./page_layout {
  beside_diagram, columns, diagram, diagram_height, grid_row, grid_row_height, gutter,
  running_heading, section_title,
}
import ./paper { margin, page_height, page_width }
import ./problem { Problem }
import ./trick_grid
import ./typesetting { Style, label, wrapped }
import ./variations { Variations }
import ./wording

const diagram_top = 72
const title_baseline = diagram_top + diagram_height + 34
const blocks_top = title_baseline + 12
const legend_top = page_height - margin - trick_grid.legend_height

// The height that a page has for its blocks, each of which ends with a gap.
const room = legend_top - blocks_top + gutter / 2

const list_pitch = 22
const max_list_rows = (room - gutter) / list_pitch - 1

// Something that's never split between pages, drawn at the origin.
data Block { piece: Html, height: Int }

pub fn pages(number: Int, posed: Problem, found: Variations) -> List<Text> {
  blocks = found.different.chunks(columns).map(some_lines => row_of_variations(posed, some_lines))
    + found.indifferent.chunks(max_list_rows).map(some_lines => closing_list(some_lines))
  var bodies: List<List<Html>> = [[]], used = 0
  for block in blocks {
    if used + block.height > room {
      bodies.push([])
      used = 0
    }

    bodies[bodies.size - 1].push(placed(block.piece, margin, blocks_top + used))
    used += block.height
  }

  heading = "{wording.title}, No. {number}: the variations"
  List.filled_by(bodies.size, at => {
    count = "page {at + 1} of {bodies.size}"
    paper.sheet("{heading}, {count}", wording.made_with(number, posed.start), page_height, [
      running_heading(heading, count),
      deal_and_lead(posed),
      section_title(wording.variations_title(found), title_baseline),
      "{bodies[at]}",
      placed(trick_grid.legend(has_frame: true), margin, legend_top),
    ])
  })
}

// The table, with the winning lead, the trumps and the task beside it.
fn deal_and_lead(posed: Problem) -> Html {
  var parts: List<Html> = [diagram(posed, diagram_top)]
  var y = diagram_top
  for (sentence, style) in [
    (wording.answer(posed), Style { size: 27, is_bold: true }),
    (wording.trumps(posed.start), Style { size: 18 }),
    (wording.task(posed.start, posed.goal), Style { size: 18 }),
  ] {
    words = sentence.words().map(word => "{word}")
    for row in wrapped(words, style.size, page_width - margin - beside_diagram) {
      y += style.size + 6
      parts.push(label(row, beside_diagram, y, style))
    }

    y += 12
  }

  "{parts}"
}

fn row_of_variations(posed: Problem, variations: [Line]) -> Block {
  top = variations.map(line => trick_grid.headroom(line)).max() else panic("a row has a grid")
  grids = variations.map(line => trick_grid.variation_grid(line))
  Block { piece: grid_row(grids, 0, top), height: top + grid_row_height(posed) }
}

fn closing_list(defenses: [Line]) -> Block {
  var rows: List<Html> = [label(wording.no_difference, 0, 16, Style { size: 17, is_bold: true })]
  for line in defenses {
    y = 16 + list_pitch * rows.size
    rows.push(label(wording.other_defense(line), gutter, y, Style { size: 17 }))
  }

  Block { piece: "{rows}", height: list_pitch * rows.size + gutter }
}
