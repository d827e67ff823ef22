// Lays out the pages that go on the notice board.
import markup
import ./card_table
import ./cards { Cards, Suit }
import ./drawing { faint_ink, felt, placed }
import ./page_layout {
  beside_diagram, columns, diagram, diagram_height, grid_row, grid_row_height, gutter,
  running_heading, section_title,
}
import ./paper { content_width, margin, page_height, page_width }
import ./play { Position }
import ./problem { Problem }
import ./trick_grid
import ./typesetting { Style, label }
import ./wording

// This is given the deal and not the Problem, so that it has no answer to give away.
pub fn problem_sheet(number: Int, start: Position, goal: Int, hint: Suit? = none) -> Text {
  middle = page_width / 2
  plain = Style { size: 20, anchor: :center }
  small = Style { ..plain, size: 16, color: faint_ink }
  hint_label: Html = if hint is some(suit) {
    label(wording.hint(suit), middle, 1067, Style { ..plain, size: 24 })
  } else {
    ""
  }

  paper.sheet("{wording.title}, No. {number}", wording.made_with(number, start), page_height, [
    label(wording.title, middle, 106, Style { ..plain, size: 56, color: felt, is_bold: true }),
    label("Problem No. {number}", middle, 148, Style { ..plain, color: faint_ink }),
    placed(card_table.draw(start, Cards.empty()), margin, 180),
    label(wording.trumps(start), middle, 922, Style { ..plain, size: 28 }),
    label(wording.task(start, goal), middle, 964, plain),
    label(wording.question, middle, 1030, Style { ..plain, size: 36, color: felt, is_bold: true }),
    hint_label,
    label(
      "Play goes clockwise, and everyone sees all the cards. Follow suit if you can.",
      middle,
      1100,
      small,
    ),
    label(
      "The highest trump wins, or else the highest card of the suit led. The winner leads next.",
      middle,
      1123,
      small,
    ),
    label(
      "Neighboring cards in one hand, such as a king and queen, count as one lead.",
      middle,
      1146,
      small,
    ),
  ])
}

const main_line_scale = 1.33

// The page is as long as the problem's, or longer if the refutations need more room.
pub fn solution_sheet(number: Int, posed: Problem) -> Text {
  heading = "{wording.title}, No. {number}: the solution"
  answer = wording.answer(posed)
  var parts: List<Html> = [
    running_heading(heading),
    label(answer, margin, 108, Style { size: 42, is_bold: true }.fitting(answer, content_width)),
  ]
  var y = 118
  for sentence in wording.explanation(posed) {
    y += 24
    parts.push(label(sentence, margin, y, Style { size: 18 }))
  }

  y += 24
  main_line = trick_grid.grid(wording.main_line_heading(posed), posed.main_line)
  parts.push(diagram(posed, y))
  parts.push(placed(main_line, beside_diagram, y, main_line_scale))

  y += diagram_height + 24
  task = "{wording.trumps(posed.start)} {wording.task(posed.start, posed.goal)}"
  parts.push(label(task, margin, y, Style { size: 15, color: faint_ink }))

  y += 46
  parts.push(section_title("The defense to each wrong lead", y))

  y += gutter
  for row in posed.refutations.chunks(columns) {
    grids = row.map(line => trick_grid.grid(wording.refutation_heading(line), line))
    parts.push(grid_row(grids, margin, y))
    y += grid_row_height(posed)
  }

  parts.push(placed(trick_grid.legend(), margin, y))
  height = max(page_height, y + trick_grid.legend_height + margin)
  paper.sheet(heading, wording.made_with(number, posed.start), height, parts)
}
