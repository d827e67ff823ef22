// The command: makes a problem, and prints it with its solution.
import cli
import io
import random
import ./cards { Suit }
import ./maker { HandSize }
import ./printout
import ./problem { Problem }
import ./sheets

// Makes a card-play ending in which only one lead wins, and prints it with its solution.
data Options {
  number: Number?,      // which problem to make (default: one at random)
  cards: HandSize = 5,  // cards in each hand, from 4 to 8
  trumps: Trumps?,      // the trumps, if the number is not to choose them
  out: cli.File?,       // also save the pictures in this folder, as SVG
}

Options is cli.Cli {
  number as "-n --number N",
  cards as "-c --cards N",
  trumps as "-t --trumps",
  out as "-o --out FOLDER"
}

type Number = Int where it >= 1, "has to be 1 or more"

table Trumps | suit: Suit? {
  notrump    | none
  spades     | :spades
  hearts     | :hearts
  diamonds   | :diamonds
  clubs      | :clubs
}

// A number that's chosen at random is short enough to copy from the notice board.
const max_random_number = 999_999

// Half of all problems have no trumps.
fn usual_trump(number: Number) -> Suit? {
  var rng = random.stream(number, 1)
  if rng.chance(0.5) { none } else { rng.choice(Suit.all) }
}

// The names have the number in them, so that this week's files don't replace last week's. The
// solution is saved first, so that a failed run doesn't leave a new problem without one.
fn save_sheets(folder: Path, number: Number, posed: Problem) {
  io.make_folders(folder)
  io.save("{folder}/solution-{number}.svg", sheets.solution_sheet(number, posed))
  io.save("{folder}/problem-{number}.svg", sheets.problem_sheet(number, posed.start, posed.goal))
}

fn main() -> u8 {
  options = cli.read<Options>("lasttricks") catch e { return cli.report(e) }
  number = options.number else (1 + Random.below(max_random_number))
  trump = if options.trumps is some(chosen) { chosen.suit } else { usual_trump(number) }
  posed = maker.make(number, options.cards, trump)
  if options.out is some(folder) {
    save_sheets(folder.path(), number, posed) catch e { return io.report(1, "lasttricks: {e}") }
  }

  question = printout.problem_text(number, posed.start, posed.goal)
  io.with_stdout(add => add("{question}\n{printout.solution_text(posed)}")) catch e {
    return io.report(1, "lasttricks: the output is incomplete: {e}")
  }

  0
}
