// Answers the other defenses to the winning lead. A defense is a card that West or East could play
// in place of the main line's, and a variation is the line that answers it.
import ./cards { Card }
import ./equals { are_equals, equals_of }
import ./lines { Line }
import ./play { is_legal }
import ./problem { Problem }
import ./solver { Solver, can_make, lower_goal_makes }

// The other defenses, split by whether they make a difference. Each one's card is its line's trial.
pub data Variations { different: List<Line>, indifferent: List<Line> }

// Whether a defender could play this card in place of the main line's play `at`, and isn't just
// playing one of that card's equals.
spec fn is_other_defense(main_line: Line, at: Int, card: Card) -> Bool {
  usual = main_line.plays.get(at) else return false
  usual.position.turn is :west | :east
    and is_legal(usual.position, card)
    and not are_equals(usual.position, usual.position.turn, usual.card, card)
}

// Whether this line tries that card, or one of its equals, as its play `at`.
spec fn answers(line: Line, at: Int, card: Card) -> Bool {
  position = line.trial().position
  line.trial_at == at and are_equals(position, position.turn, line.trial().card, card)
}

// The line is the main line, "!"s and all, as far as another defense, and tries the lowest of that
// defense's equals. It wins at least as many tricks.
spec fn is_variation(line: Line, main_line: Line) -> Bool {
  (at, trial) = (line.trial_at, line.trial())
  is_other_defense(main_line, at, trial.card)
    and line.plays[..at] == main_line.plays[..at]
    and trial.position == main_line.plays[at].position
    and line.tricks >= main_line.tricks
    and every card: Card {
      if is_legal(trial.position, card) and answers(line, at, card) { card.rank >= trial.card.rank }
    }
}

// By place in the main line, then by suit, and then from low to high.
spec fn comes_before(line: Line, at: Int, card: Card) -> Bool {
  tried = line.trial().card
  if line.trial_at != at { return line.trial_at < at }
  if tried.suit != card.suit { Int(tried.suit) < Int(card.suit) } else { tried.rank < card.rank }
}

spec fn are_in_order(found: [Line]) -> Bool {
  every later in 0..found.size {
    every earlier in 0..later {
      comes_before(found[earlier], found[later].trial_at, found[later].trial().card)
    }
  }
}

pub fn variations_of(posed: Problem) -> Variations {
  // Every other defense is answered exactly once.
  claim every at: Int, card: Card {
    if is_other_defense(posed.main_line, at, card) {
      result.different.count(line => answers(line, at, card))
          + result.indifferent.count(line => answers(line, at, card))
        == 1
    }
  }

  // There's nothing else, and no answer falls short of the promise.
  claim every line in result.different + result.indifferent {
    is_variation(line, posed.main_line) and line.tricks >= posed.goal
  }

  claim are_in_order(result.different) and are_in_order(result.indifferent)

  all = other_defenses(posed.main_line)
  var different = List<Line>(), indifferent = List<Line>()
  for done, next in all {
    invariant every at: Int, card: Card {
      different.count(line => answers(line, at, card))
          + indifferent.count(line => answers(line, at, card))
        == all[..done].count(line => answers(line, at, card))
    }

    invariant every line in different { all[..done].has(line) }
    invariant every line in indifferent { all[..done].has(line) }
    invariant are_in_order(different) and are_in_order(indifferent)

    if makes_no_difference(next, posed.main_line) {
      indifferent.push(next)
    } else {
      different.push(next)
    }
  }

  Variations { different, indifferent }
}

fn other_defenses(main_line: Line) -> List<Line> {
  proved require main_line.trial_at == 0
  claim every at: Int, card: Card {
    if is_other_defense(main_line, at, card) { result.count(line => answers(line, at, card)) == 1 }
  }

  claim every line in result { is_variation(line, main_line) }
  claim are_in_order(result)

  var solver = Solver.new(), found = List<Line>()
  for at in 0..main_line.plays.size {
    invariant every line in found { is_variation(line, main_line) and line.trial_at < at }
    invariant are_in_order(found)
    invariant every place: Int, card: Card {
      if is_other_defense(main_line, place, card) {
        found.count(line => answers(line, place, card)) == Int(place < at)
      }
    }

    if main_line.plays[at].seat().is_defender() {
      found.append(defenses_at(edit solver, main_line, at))
    }
  }

  found
}

// Plays out each card that could take the place of one play, or the lowest of those that are
// equals.
fn defenses_at(edit solver: Solver, main_line: Line, at: Int) -> List<Line> {
  proved require main_line.trial_at == 0, 0 <= at < main_line.plays.size
  proved require main_line.plays[at].seat().is_defender()
  claim every card: Card {
    if is_other_defense(main_line, at, card) { result.count(line => answers(line, at, card)) == 1 }
  }

  claim every line in result { is_variation(line, main_line) and line.trial_at == at }
  claim are_in_order(result)

  usual = main_line.plays[at]
  position = usual.position
  var found = List<Line>(), left = position.legal_cards().without(equals_of(position, usual.card))
  while left.first() is some(card) {
    invariant every each: Card {
      if left.has(each) { is_other_defense(main_line, at, each) }
    }

    invariant every each: Card, other: Card {
      if left.has(each)
          and is_legal(position, other)
          and are_equals(position, position.turn, each, other) {
        left.has(other)
      }
    }

    invariant every each: Card {
      if is_other_defense(main_line, at, each) {
        found.count(line => answers(line, at, each)) == Int(not left.has(each))
      }
    }

    invariant every line in found {
      every each: Card {
        if left.has(each) { comes_before(line, at, each) }
      }
    }

    answer = main_line.branch(edit solver, at, card)
    prove at > 0 and position == main_line.plays[at - 1].outcome()
    prove can_make(position, main_line.tricks)
    proof lower_goal_makes(position.after(card), answer.tricks + 1, main_line.tricks)
    prove is_variation(answer, main_line)
    found.push(answer)
    left = left.without(equals_of(position, card))
  }

  found
}

// While the same players win the tricks, the same players have each turn.
fn makes_no_difference(line: Line, main_line: Line) -> Bool {
  for at, usual in main_line.plays {
    each = line.plays[at]
    if each.outcome().turn != usual.outcome().turn { return false }
    if not usual.seat().is_defender() and each.card != usual.card { return false }
  }

  true
}
