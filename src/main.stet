// The command: makes a problem, and prints it with its solution.
import cli
import io
import random
import ./cards { Suit }
import ./hint { hint_for }
import ./maker { HandSize }
import ./printout
import ./problem { Problem }
import ./saving { Pictures }
import ./sheets
import ./variation_pages
import ./variations { Variations, variations_of }

// Makes a card-play ending in which only one lead wins, and prints it with its solution.
data Options {
  number: Number?,      // which problem to make (default: one at random)
  cards: HandSize = 5,  // cards in each hand, from 4 to 8
  trumps: Trumps?,      // the trumps, if the number is not to choose them
  hint: Bool,           // cross off a suit that the winning lead isn't in
  variations: Bool,     // also answer the other defenses to the winning lead
  out: cli.File?,       // also save the pictures in this folder, as SVG
}

Options is cli.Cli {
  number as "-n --number N",
  cards as "-c --cards N",
  trumps as "-t --trumps",
  out as "-o --out FOLDER"
}

type Number = Int where it >= 1, "has to be 1 or more"

table Trumps | suit: Suit? {
  notrump    | none
  spades     | :spades
  hearts     | :hearts
  diamonds   | :diamonds
  clubs      | :clubs
}

// A number that's chosen at random is short enough to copy from the notice board.
const max_random_number = 999_999

// A number's trumps are drawn from a random stream of their own, apart from its deal's. Both of
// these are frozen: a change gives numbers new trumps, and so new deals.
const trump_stream = 1
const notrump_chance = 0.5

fn usual_trump(number: Number) -> Suit? {
  var rng = random.stream(number, trump_stream)
  if rng.chance(notrump_chance) { none } else { rng.choice(Suit.all) }
}

fn pictures_of(number: Number, posed: Problem, hint: Suit?, variations: Variations?) -> Pictures {
  Pictures {
    problem: sheets.problem_sheet(number, posed.start, posed.goal, hint),
    solution: sheets.solution_sheet(number, posed),
    pages: if variations is some(found) { variation_pages.pages(number, posed, found) } else { [] },
  }
}

fn main() -> u8 {
  options = cli.read<Options>("lasttricks") catch e { return cli.report(e) }
  number = options.number else (1 + Random.below(max_random_number))
  trump = if options.trumps is some(chosen) { chosen.suit } else { usual_trump(number) }
  posed = maker.make(number, options.cards, trump)
  hint: Suit? = if options.hint { hint_for(posed) } else { none }
  variations: Variations? = if options.variations { variations_of(posed) } else { none }
  if options.out is some(folder) {
    pictures = pictures_of(number, posed, hint, variations)
    saving.save(folder.path(), number, pictures) catch e { return io.report(1, "lasttricks: {e}") }
  }

  question = printout.problem_text(number, posed.start, posed.goal, hint)
  io.with_stdout(add => add("{question}\n{printout.solution_text(posed, variations)}")) catch e {
    return io.report(1, "lasttricks: the output is incomplete: {e}")
  }

  if options.hint and hint is none {
    Log.line("lasttricks: no hint fits this problem, so try another number if you want one")
  }

  0
}
