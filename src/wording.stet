// The sentences that the printed text and the pictures share.
import ./cards { Card, Cards, Suit }
import ./equals { equals_of }
import ./lines { Line }
import ./play { Position }
import ./problem { Problem }
import ./surprise { Twist }
import ./variations { Variations }

pub const title = "Win the Last Tricks"
pub const question = "Only one lead succeeds. Which?"
pub const find_legend = "a play that isn't obvious, where any other would cost its side a trick"
pub const no_difference = "It makes no difference if:"

// The options that make this deal again. They're read off the deal, so it doesn't matter which of
// them were typed.
pub fn made_with(number: Int, start: Position) -> Text {
  trump = start.trump?.name else "notrump"
  "Made with --number {number} --cards {start.tricks_left} --trumps {trump}"
}

pub fn trumps(start: Position) -> Text {
  suit = start.trump else return "There are no trumps."
  "{suit.title} are trumps."
}

pub fn task(start: Position, goal: Int) -> Text {
  size = start.tricks_left
  tricks = if goal == size { "all {size} tricks" } else { "{goal} of the {size} tricks" }
  "South leads. North and South must win {tricks} against any defense."
}

pub table hint(crossed_off: Suit) -> Str {
  :spades   => "Hint: don't lead a spade."
  :hearts   => "Hint: don't lead a heart."
  :diamonds => "Hint: don't lead a diamond."
  :clubs    => "Hint: don't lead a club."
}

// Names a set of equals, as in "♠K or ♠Q".
fn any_of(alike: Cards) -> Text {
  var names = alike.list().map(card => "{card}")
  last = names.pop() else panic("a play has a card")
  if names.is_empty() { last } else { "{names.join(", ")} or {last}" }
}

pub fn answer(posed: Problem) -> Text { "Lead the {any_of(posed.key)}!" }

// What makes the main line surprising, a sentence at a time.
pub fn explanation(posed: Problem) -> List<Text> {
  lead = posed.main_line.opening().card
  surprise.twists_of(posed.main_line).map(twist => describe(twist, lead))
}

fn describe(twist: Twist, lead: Card) -> Text {
  match twist {
    :underlead(winner) => "South leads away from the {winner}, a top winner."
    :sacrifice(lower) => "South gives up the {lead} and keeps the {lower}."
    :duck(winner) => "North holds back the {winner}."
    :lost_lead(seat) => "{seat.title} is handed the lead before South has cashed a winner."
    :jettison(seat, winner) => "{seat.title} has to throw away the {winner}, a top winner."
    :underplay(seat, card, opponent, higher) =>
      "{seat.title} has to play the {card} under {opponent.title}'s {higher}."
  }
}

pub fn main_line_heading(posed: Problem) -> Text { "Main line: {posed.goal.with_noun("trick")}" }

pub fn refutation_heading(refutation: Line) -> Text {
  opening = refutation.opening()
  leads = any_of(equals_of(opening.position, opening.card))
  result = if refutation.tricks == 0 {
    "No tricks"
  } else {
    "Only {refutation.tricks.with_noun("trick")}"
  }

  "{leads}? {result}"
}

// The card that a line tries in place of the main line's, as in "West leads the ♦Q".
fn changed_play(line: Line) -> Text {
  trial = line.trial()
  verb = if trial.position.trick is none { "leads" } else { "plays" }
  "{trial.seat().title} {verb} the {any_of(equals_of(trial.position, trial.card))}"
}

fn changed_trick(line: Line) -> Text { "to trick {line.trial_at / 4 + 1}" }

pub fn other_defense(line: Line) -> Text { "{changed_play(line)} {changed_trick(line)}" }

// A variation's heading, cut wherever a new row may start. The trick and the result stay together.
pub fn variation_heading_pieces(line: Line) -> List<Text> {
  opening = "If {changed_play(line)}"
  ending = "{changed_trick(line)}: {line.tricks.with_noun("trick")}"
  opening.words().map(word => "{word}") + [ending]
}

pub fn variation_heading(line: Line) -> Text { variation_heading_pieces(line).join(" ") }

// The heading of the section on variations, or all of it if there are none.
pub fn variations_title(found: Variations) -> Str {
  if found.different.is_empty() and found.indifferent.is_empty() {
    "There are no other defenses to the winning lead."
  } else {
    "Other defenses to the winning lead"
  }
}
