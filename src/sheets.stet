// Lays out the pages that go on the notice board.
import markup
import ./card_table
import ./cards { Cards, Suit }
import ./drawing { faint_ink, felt, placed }
import ./paper { content_width, margin, page_height, page_width }
import ./play { Position }
import ./problem { Problem }
import ./trick_grid
import ./typesetting { Style, label }
import ./wording

// This is given the deal and not the Problem, so that it has no answer to give away.
pub fn problem_sheet(number: Int, start: Position, goal: Int, hint: Suit? = none) -> Text {
  middle = page_width / 2
  plain = Style { size: 20, anchor: :center }
  small = Style { ..plain, size: 16, color: faint_ink }
  hint_label: Html = if hint is some(suit) {
    label(wording.hint(suit), middle, 1067, Style { ..plain, size: 24 })
  } else {
    ""
  }

  paper.sheet("{wording.title}, No. {number}", wording.made_with(number, start), page_height, [
    label(wording.title, middle, 106, Style { ..plain, size: 56, color: felt, is_bold: true }),
    label("Problem No. {number}", middle, 148, Style { ..plain, color: faint_ink }),
    placed(card_table.draw(start, Cards.empty()), margin, 180),
    label(wording.trumps(start), middle, 922, Style { ..plain, size: 28 }),
    label(wording.task(start, goal), middle, 964, plain),
    label(wording.question, middle, 1030, Style { ..plain, size: 36, color: felt, is_bold: true }),
    hint_label,
    label(
      "Play goes clockwise, and everyone sees all the cards. Follow suit if you can.",
      middle,
      1100,
      small,
    ),
    label(
      "The highest trump wins, or else the highest card of the suit led. The winner leads next.",
      middle,
      1123,
      small,
    ),
    label(
      "Neighboring cards in one hand, such as a king and queen, count as one lead.",
      middle,
      1146,
      small,
    ),
  ])
}

pub const columns = 3
pub const gutter = 20
pub const diagram_scale = 0.55
pub const diagram_height = 374
const main_line_scale = 1.33

// The page is as long as the problem's, or longer if the defenses need more room.
pub fn solution_sheet(number: Int, posed: Problem) -> Text {
  heading = "{wording.title}, No. {number}: the solution"
  answer = wording.answer(posed)
  var parts: List<Html> = [
    label(heading, margin, 58, Style { size: 20, color: faint_ink }),
    label(answer, margin, 108, Style { size: 42, is_bold: true }.fitting(answer, content_width)),
  ]
  var y = 118
  for sentence in wording.explanation(posed) {
    y += 24
    parts.push(label(sentence, margin, y, Style { size: 18 }))
  }

  y += 24
  main_line = trick_grid.grid(wording.main_line_heading(posed), posed.main_line)
  parts.push(placed(card_table.draw(posed.start, posed.key), margin, y, diagram_scale))
  parts.push(placed(main_line, 480, y, main_line_scale))

  y += diagram_height + 24
  task = "{wording.trumps(posed.start)} {wording.task(posed.start, posed.goal)}"
  parts.push(label(task, margin, y, Style { size: 15, color: faint_ink }))

  y += 46
  parts.push(label("The defense to each wrong lead", margin, y, Style {
    size: 24,
    color: felt,
    is_bold: true,
  }))

  y += gutter
  row_pitch = trick_grid.height(posed.start.tricks_left) + gutter
  for at, defense in posed.defenses {
    left = margin + (trick_grid.width + gutter) * (at % columns)
    grid = trick_grid.grid(wording.defense_heading(defense), defense)
    parts.push(placed(grid, left, y + row_pitch * (at / columns)))
  }

  y += row_pitch * posed.defenses.size.ceil_div(columns)
  parts.push(placed(trick_grid.legend(), margin, y))
  height = max(page_height, y + trick_grid.legend_height + margin)
  paper.sheet(heading, wording.made_with(number, posed.start), height, parts)
}
