// Solves a position with all four hands showing.
part proofs/solver

import ./cards { Card, Cards, Seat }
import ./equals { are_equals, equals_of }
import ./instinct
import ./play { Position, Trick, Tricks, is_legal }

// Whether North and South can end with at least `goal` tricks, whatever the defenders do. That
// takes one good card on their own turns, and an answer to every card on a defender's.
pub spec fn can_make(position: Position, goal: Int) -> Bool {
  decreases position.cards_left()

  if position.tricks_left == 0 { return position.won >= goal }
  if position.turn.is_defender() {
    every card: Card {
      if is_legal(position, card) { can_make(position.after(card), goal) }
    }
  } else {
    any card: Card {
      is_legal(position, card) and can_make(position.after(card), goal)
    }
  }
}

// With best play on both sides, North and South end with exactly this many tricks.
pub spec fn is_worth(position: Position, tricks: Int) -> Bool {
  can_make(position, tricks) and not can_make(position, tricks + 1)
}

// Remembers its answers for positions between tricks, which many orders of play lead to.
pub type Solver { known: Map<(Position, Int), Bool> }
  claim every question, answer in @known { answer == can_make(question.0, question.1) }

pub fn Solver.new() -> Solver { Solver { known: Map() } }

pub fn Solver.makes(edit self, position: Position, goal: Int) -> Bool {
  claim result == can_make(position, goal)

  proof within_reach(position, goal)
  if position.won >= goal { return true }
  if position.won + position.tricks_left < goal { return false }
  if position.trick is not none { return @search(position, goal) }
  if @known.get((position, goal)) is some(answer) { return answer }

  answer = @search(position, goal)
  @known[(position, goal)] = answer
  answer
}

// Tries the likeliest cards first, and stops at one that gives the player on turn what they want.
fn Solver.search(edit self, position: Position, goal: Int) -> Bool {
  require position.tricks_left > 0
  claim result == can_make(position, goal)

  wanted = not position.turn.is_defender()
  options = position.legal_cards()
  var untried = options
  while instinct.natural_card(position, untried) is some(card) {
    invariant every each: Card {
      if untried.has(each) { options.has(each) }
    }

    invariant every each: Card {
      if options.has(each) and not untried.has(each) {
        can_make(position.after(each), goal) != wanted
      }
    }

    if @makes(position.after(card), goal) == wanted { return wanted }
    alike = equals_of(position, card)
    prove every each: Card {
      if alike.has(each) { can_make(position.after(each), goal) != wanted }
    } by {
      equals_play_alike(position, card, each, goal)
    }

    untried = untried.without(alike)
  }

  not wanted
}

// The cards of the player on turn after which North and South can still make the goal.
pub fn Solver.cards_that_make(edit self, position: Position, goal: Int) -> Cards {
  claim every card: Card {
    result.has(card) == (is_legal(position, card) and can_make(position.after(card), goal))
  }

  var making = Cards.empty(), untried = position.legal_cards()
  while untried.first() is some(card) {
    invariant every each: Card {
      if untried.has(each) { is_legal(position, each) }
    }

    invariant every each: Card {
      making.has(each)
        == (is_legal(position, each)
          and not untried.has(each)
          and can_make(position.after(each), goal))
    }

    alike = equals_of(position, card)
    prove every each: Card {
      if alike.has(each) {
        is_legal(position, each)
          and can_make(position.after(each), goal) == can_make(position.after(card), goal)
      }
    } by {
      equals_play_alike(position, card, each, goal)
    }

    if @makes(position.after(card), goal) { making = making.union(alike) }
    untried = untried.without(alike)
  }

  making
}

// The tricks that North and South end with, given best play on both sides.
pub fn Solver.worth(edit self, position: Position) -> Tricks {
  claim is_worth(position, result)

  var tricks = position.won + position.tricks_left
  proof within_reach(position, tricks + 1)
  while not @makes(position, tricks) { tricks -= 1 }

  tricks
}
