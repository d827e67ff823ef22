// Draws a line of play as a grid, with a row for each trick and a column for each seat.
import markup
import ./cards { Seat, rank_text }
import ./drawing { faint_ink, ink, pip, placed, suit_color }
import ./lines { Line, Play, PlayedTrick }
import ./typesetting { Style, label, text_width, wrapped }
import ./wording

pub const width = 240
const number_width = 16
const column_width = (width - number_width) / 4
const heading_height = 44
const row_height = 24
const heading_pitch = 20
const heading_style = Style { size: 17, is_bold: true }

const won_color = "#cbe8d3"
const lost_color = "#f6d9d2"

pub fn height(tricks: Int) -> Int { heading_height + row_height * tricks }

// The grid, with its top left corner at the origin.
pub fn grid(heading: Str, line: Line) -> Html { grid_under([heading], line) }

// The grid of a variation, with a frame around the defender's changed card.
pub fn variation_grid(line: Line) -> Html {
  top = heading_height + row_height * (line.trial_at / 4)
  changed_card = frame(column_left(line.trial().seat()), top, column_width)
  "{grid_under(heading_rows(line), line)}{changed_card}"
}

// How far a variation's heading reaches above the origin.
pub fn headroom(line: Line) -> Int { heading_pitch * (heading_rows(line).size - 1) }

fn heading_rows(line: Line) -> List<Text> {
  wrapped(wording.variation_heading_pieces(line), heading_style.size, width)
}

// A heading of several rows grows upward from the origin, so that grids side by side are level.
fn grid_under(heading: [Text], line: Line) -> Html {
  last = heading.size - 1
  labels = List.filled_by(heading.size, at => {
    // A long run of equals needs smaller type.
    style = heading_style.fitting(heading[at], width)
    label(heading[at], 0, 16 - heading_pitch * (last - at), style)
  })

  seat_style = Style { size: 12, color: faint_ink, anchor: :center }
  seats =
    Seat.all.map(seat => label(seat.title, column_left(seat) + column_width / 2, 38, seat_style))
  var rows = List<Html>()
  for at, trick in line.tricks_played() { rows.push(row(at, trick)) }

  """
    {labels[..last]}<g class="line">
    {labels[last]}
    <rect y="23" width="{width}" height="1" fill="{ink}"/>
    {seats}{rows}</g>

    """
}

fn column_left(seat: Seat) -> Int { number_width + column_width * Int(seat) }

fn row(at: Int, trick: PlayedTrick) -> Html {
  top = heading_height + row_height * at
  shade = if trick.winner.is_defender() { lost_color } else { won_color }
  parts: List<Html> = [
    label("{at + 1}", 2, top + 16, Style { size: 12, color: faint_ink }),
    winner_patch(column_left(trick.winner), top, column_width, shade),
    lead_arrow(column_left(trick.plays[0].seat()) + 2, top + 11),
  ]
  "{parts}{trick.plays.map(each => cell(each, top))}"
}

fn cell(each: Play, top: Int) -> Html {
  left = column_left(each.seat())
  rank = rank_text(each.card.rank) + if each.is_find { "!" } else { "" }
  style = Style { size: 16, color: suit_color(each.card.suit), is_bold: each.is_find }
  words = label(rank, left + 28, top + 16, style.fitting(rank, column_width - 28))
  """
    <g aria-label="{each.seat().title} {each.card.text()}">
    {pip(each.card.suit, left + 19, top + 11, 13)}{words}</g>

    """
}

fn winner_patch(left: Int, top: Int, patch_width: Int, color: Str) -> Html {
  """
    <rect x="{left}" y="{top}" width="{patch_width}" height="{row_height - 2}" rx="5" fill="{color}"/>

    """
}

fn frame(left: Int, top: Int, frame_width: Int) -> Html {
  """
    <rect x="{left}" y="{top}" width="{frame_width}" height="{row_height - 2}" rx="5" fill="none" stroke="{ink}" stroke-width="1.5"/>

    """
}

fn lead_arrow(x: Int, y: Int) -> Html {
  """
    <path d="M0-4L6 0L0 4Z" transform="translate({x} {y})" fill="{faint_ink}"/>

    """
}

pub const legend_height = 2 * row_height
const legend_style = Style { size: 13, color: faint_ink }
const sample_width = 22

// A sample of a mark, drawn at the origin, and what it means. The words start at `indent`.
data Entry { sample: Html, words: Text, indent: Int = sample_width + 6 }

// What the grids' marks mean, in two rows that start at the origin.
pub fn legend(has_frame: Bool = false) -> Html {
  var entries: List<Entry> = [
    Entry { sample: lead_arrow(0, 11), words: "led", indent: 11 },
    Entry { sample: winner_patch(0, 0, sample_width, won_color), words: "won by North or South" },
    Entry { sample: winner_patch(0, 0, sample_width, lost_color), words: "won by East or West" },
  ]
  if has_frame {
    entries.push(Entry { sample: frame(0, 0, sample_width), words: "the defender's changed card" })
  }

  mark = label("!", 0, 16, Style { size: 16, is_bold: true })
  find = Entry { sample: mark, words: wording.find_legend, indent: 11 }
  "{legend_row(entries, 0)}{legend_row([find], row_height)}"
}

fn legend_row(entries: [Entry], top: Int) -> List<Html> {
  var parts = List<Html>(), left = 0
  for entry in entries {
    parts.push(placed(entry.sample, left, top))
    parts.push(label(entry.words, left + entry.indent, top + 15, legend_style))
    left += entry.indent + text_width(entry.words, legend_style.size) + 16
  }

  parts
}
