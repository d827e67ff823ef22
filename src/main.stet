// The command: makes a problem, and prints it with its solution.
import cli
import file_changes
import io
import random
import ./cards { Suit }
import ./maker { HandSize }
import ./printout
import ./problem { Problem }
import ./sheets
import ./variations { Variations, variations_of }

// Makes a card-play ending in which only one lead wins, and prints it with its solution.
data Options {
  number: Number?,      // which problem to make (default: one at random)
  cards: HandSize = 5,  // cards in each hand, from 4 to 8
  trumps: Trumps?,      // the trumps, if the number is not to choose them
  variations: Bool,     // also answer the other defenses to the winning lead
  out: cli.File?,       // also save the pictures in this folder, as SVG
}

Options is cli.Cli {
  number as "-n --number N",
  cards as "-c --cards N",
  trumps as "-t --trumps",
  out as "-o --out FOLDER"
}

type Number = Int where it >= 1, "has to be 1 or more"

table Trumps | suit: Suit? {
  notrump    | none
  spades     | :spades
  hearts     | :hearts
  diamonds   | :diamonds
  clubs      | :clubs
}

// A number that's chosen at random is short enough to copy from the notice board.
const max_random_number = 999_999

// Half of all problems have no trumps.
fn usual_trump(number: Number) -> Suit? {
  var rng = random.stream(number, 1)
  if rng.chance(0.5) { none } else { rng.choice(Suit.all) }
}

// Anyone may read the pictures, as far as the user's umask allows.
const picture_options = file_changes.SaveOptions { mode: 0o666 }

// The names have the number in them, so that this week's files don't replace last week's. Wherever
// this stops, a problem in the folder has its own solution beside it.
fn save_sheets(path: Path, number: Number, posed: Problem) {
  (problem_name, solution_name) = ("problem-{number}.svg", "solution-{number}.svg")
  problem_svg = sheets.problem_sheet(number, posed.start, posed.goal)
  solution_svg = sheets.solution_sheet(number, posed)
  folder = io.Folder.open_or_create(path)
  _lock = folder.lock()

  // Both are written before anything changes. Then the old problem goes, and each picture takes its
  // name as its batch ends: the solution first, and the problem last.
  file_changes.save_many((edit last) => {
    last.stage(folder, problem_name, picture_options, add => add(problem_svg))
    file_changes.save_many((edit first) => {
      first.stage(folder, solution_name, picture_options, add => add(solution_svg))
      folder.remove(problem_name)
    })
  })
}

fn main() -> u8 {
  options = cli.read<Options>("lasttricks") catch e { return cli.report(e) }
  number = options.number else (1 + Random.below(max_random_number))
  trump = if options.trumps is some(chosen) { chosen.suit } else { usual_trump(number) }
  posed = maker.make(number, options.cards, trump)
  others: Variations? = if options.variations { variations_of(posed) } else { none }
  if options.out is some(folder) {
    save_sheets(folder.path(), number, posed) catch e { return io.report(1, "lasttricks: {e}") }
  }

  question = printout.problem_text(number, posed.start, posed.goal)
  io.with_stdout(add => add("{question}\n{printout.solution_text(posed, others)}")) catch e {
    return io.report(1, "lasttricks: the output is incomplete: {e}")
  }

  0
}
