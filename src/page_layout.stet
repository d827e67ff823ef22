// The layout that the solution and the pages of variations share: a running heading, a small
// diagram with room beside it, and a section whose grids go in columns.
import markup
import ./card_table { table_height }
import ./drawing { faint_ink, felt, placed }
import ./paper { content_width, margin, page_width }
import ./problem { Problem }
import ./trick_grid
import ./typesetting { Style, label }

pub const columns = 3
pub const gutter = 20

// The diagram is the card table, scaled down.
const diagram_percent = 55
pub const diagram_height = table_height * diagram_percent / 100

// Where the room to the right of the diagram starts.
pub const beside_diagram = 480

// The top row of a page. A `count`, such as "page 1 of 3", goes at its right end.
pub fn running_heading(heading: Str, count: Str = "") -> Html {
  baseline = 58
  style = Style { size: 20, color: faint_ink }.fitting(heading + count, content_width - gutter)
  left = label(heading, margin, baseline, style)
  if count.is_empty() { return left }
  "{left}{label(count, page_width - margin, baseline, Style { ..style, anchor: :right })}"
}

// The deal, with its winning lead raised.
pub fn diagram(posed: Problem, top: Int) -> Html {
  placed(card_table.draw(posed.start, posed.key), margin, top, F64(diagram_percent) / 100.0)
}

pub fn section_title(title: Str, baseline: Int) -> Html {
  label(title, margin, baseline, Style { size: 24, color: felt, is_bold: true })
}

// Puts each grid in a column of its own.
pub fn grid_row(grids: [Html], left: Int, top: Int) -> Html {
  pitch = trick_grid.width + gutter
  "{List.filled_by(grids.size, at => placed(grids[at], left + pitch * at, top))}"
}

// This counts the gap under the row.
pub fn grid_row_height(posed: Problem) -> Int {
  trick_grid.height(posed.start.tricks_left) + gutter
}
