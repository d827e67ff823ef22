// A problem and its solution as plain text.
import ./cards { Cards, Suit, rank_text }
import ./lines { Line, Play }
import ./play { Position }
import ./problem { Problem }
import ./variations { Variations }
import ./wording

pub fn problem_text(number: Int, start: Position, goal: Int, hint: Suit? = none) -> Text {
  text = """
    {wording.title}, No. {number}
    {wording.made_with(number, start)}

    {diagram(start)}
    {wording.trumps(start)}
    {wording.task(start, goal)}
    {wording.question}

    """
  if hint is some(suit) { "{text}{wording.hint(suit)}\n" } else { text }
}

pub fn solution_text(posed: Problem, variations: Variations? = none) -> Text {
  var text = "Solution: {wording.answer(posed)}\n"
  for sentence in wording.explanation(posed) { text += "{sentence}\n" }
  text += "\n{wording.main_line_heading(posed)}\n{line_text(posed.main_line)}"
  for line in posed.refutations {
    text += "\n{wording.refutation_heading(line)}\n{line_text(line)}"
  }

  if variations is some(found) { text += "\n{variations_text(found)}" }
  text + "\n! marks {wording.find_legend}.\n"
}

fn variations_text(found: Variations) -> Text {
  var text = "{wording.variations_title(found)}\n"
  for line in found.different {
    text += "\n{wording.variation_heading(line)}\n{line_text(line)}"
  }

  if not found.indifferent.is_empty() { text += "\n{wording.no_difference}\n" }
  for line in found.indifferent { text += "  {wording.other_defense(line)}\n" }
  text
}

fn diagram(start: Position) -> Text {
  indent = " ".repeat(14)
  west = hand_rows("West", start.hand(:west))
  east = hand_rows("East", start.hand(:east))
  var text = ""
  for row in hand_rows("North", start.hand(:north)) { text += "{indent}{row}\n" }
  for at, row in west { text += "{row.pad_end(28)}{east[at]}\n" }
  for row in hand_rows("South", start.hand(:south)) { text += "{indent}{row}\n" }
  text
}

fn hand_rows(name: Str, hand: Cards) -> List<Text> {
  var rows: List<Text> = [name]
  for suit in Suit.all {
    ranks = hand.in_suit(suit).list().map(card => rank_text(card.rank)).join(" ")
    rows.push("{suit.symbol} {if ranks.is_empty() { "-" } else { ranks }}")
  }

  rows
}

// A row for each trick, with its cards in the order of play.
fn line_text(line: Line) -> Text {
  var text = ""
  for at, trick in line.tricks_played() {
    cells = trick.plays.map(each => play_text(each).pad_end(9)).join("")
    text += "  {at + 1}. {cells}{trick.winner.title} wins\n"
  }

  text
}

fn play_text(each: Play) -> Text {
  "{each.seat().title.first_bytes(1)} {each.card}{if each.is_find { "!" } else { "" }}"
}
