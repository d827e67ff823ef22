// Lays out the pages that go on the notice board.
import markup
import ./cards { Cards }
import ./drawing { Style, card_table, faint_ink, felt, label, margin, page_height, page_width }
import ./play { Position }
import ./wording

// This is given the deal and not the Problem, so that it has no answer to give away.
pub fn problem_sheet(number: Int, start: Position, goal: Int) -> Text {
  middle = page_width / 2
  plain = Style { size: 20, anchor: :center }
  small = Style { ..plain, size: 16, color: faint_ink }
  diagram: Html = """
    <g transform="translate({margin} 180)">
    {card_table(start, Cards.empty())}</g>

    """
  drawing.sheet("{wording.title}, No. {number}", page_height, [
    label(wording.title, middle, 106, Style { ..plain, size: 56, color: felt, is_bold: true }),
    label("Problem No. {number}", middle, 148, Style { ..plain, color: faint_ink }),
    diagram,
    label(wording.trumps(start), middle, 922, Style { ..plain, size: 28 }),
    label(wording.task(start, goal), middle, 964, plain),
    label(wording.question, middle, 1030, Style { ..plain, size: 36, color: felt, is_bold: true }),
    label(
      "Play goes clockwise, and everyone sees all the cards. Follow suit if you can.",
      middle,
      1100,
      small,
    ),
    label(
      "The highest trump wins, or else the highest card of the suit led. The winner leads next.",
      middle,
      1123,
      small,
    ),
    label(
      "Neighboring cards in one hand, such as a king and queen, count as one lead.",
      middle,
      1146,
      small,
    ),
  ])
}
