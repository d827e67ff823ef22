// Answers the other defenses to the winning lead.
import ./equals { equals_of }
import ./lines { Line }
import ./problem { Problem }
import ./solver { Solver }

// The other defenses, split by whether they make a difference. Each one's card is its line's trial.
pub data Variations { different: List<Line>, indifferent: List<Line> }

pub fn variations_of(posed: Problem) -> Variations {
  main_line = posed.main_line
  all = other_defenses(main_line)
  Variations {
    different: all.filter(line => not makes_no_difference(line, main_line)),
    indifferent: all.filter(line => makes_no_difference(line, main_line)),
  }
}

fn other_defenses(main_line: Line) -> List<Line> {
  var solver = Solver.new(), found = List<Line>()
  for at, played in main_line.plays {
    if not played.seat().is_defender() { continue }
    position = played.position
    var left = position.legal_cards().without(equals_of(position, played.card))
    while left.first() is some(card) {
      found.push(main_line.branch(edit solver, at, card))
      left = left.without(equals_of(position, card))
    }
  }

  found
}

// While the same players win the tricks, the same players have each turn.
fn makes_no_difference(line: Line, main_line: Line) -> Bool {
  for at, usual in main_line.plays {
    each = line.plays[at]
    if each.outcome().turn != usual.outcome().turn { return false }
    if not usual.seat().is_defender() and each.card != usual.card { return false }
  }

  true
}
