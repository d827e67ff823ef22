// Plays an ending out to its last trick, with best play on both sides.
part proofs/lines

import ./cards { Card, Cards, Seat, Suit }
import ./equals { are_equals, equals_of }
import ./instinct { natural_card }
import ./play { Position, Tricks, is_legal, trick_goes_to_its_winner, wins_trick }
import ./solver { Solver, can_make, equals_play_alike, is_worth }

// A card and the position that it was played in. A find is shown with a "!".
pub type Play {
  pub readonly position: Position,
  pub readonly card: Card,
  pub readonly is_find: Bool,
}
  claim is_legal(@position, @card)

pub fn Play.seat(self) -> Seat { @position.turn }

pub fn Play.outcome(self) -> Position { @position.after(@card) }

// The play from an opening lead to the end, where North and South have `tricks` tricks. A line
// shows what comes of one card, its trial: either the opening lead, or a card that leaves another
// line.
pub type Line {
  pub readonly plays: List<Play>,
  pub readonly tricks: Tricks,
  pub readonly trial_at: Int,
}
  claim 0 <= @trial_at < @plays.size and @plays[0].position.is_start()
  // Each play starts where the one before left off, and the last one ends the deal.
  claim every at in 1..@plays.size { @plays[at].position == @plays[at - 1].outcome() }
  claim @plays[@plays.size - 1].outcome().tricks_left == 0
  claim @plays[@plays.size - 1].outcome().won == @tricks
  // After the trial, neither side could have done better at any point.
  claim every at in @trial_at..@plays.size { is_worth(@plays[at].outcome(), @tricks) }
  // The trial is never marked, and a later play is marked exactly when it deserves to be.
  claim not @plays[@trial_at].is_find
  claim every at in @trial_at + 1..@plays.size { is_marked_rightly(@plays[at], @tricks) }

// A "!" tells the reader that this play isn't obvious, and that any other would cost a trick. So
// every card but its equals has to cost one, and the card that instinct picks has to be among
// those.
spec fn is_marked_rightly(shown: Play, tricks: Int) -> Bool {
  position = shown.position
  is_only_card = every other: Card {
    if is_legal(position, other) and not are_equals(position, position.turn, shown.card, other) {
      costs_a_trick(position, other, tricks)
    }
  }

  instinct_fails = natural_card(position, position.legal_cards()) is some(obvious)
    and costs_a_trick(position, obvious, tricks)
  shown.is_find == (is_only_card and instinct_fails)
}

// Whether this card leaves its own side worse off than if North and South ended with `tricks`.
spec fn costs_a_trick(position: Position, card: Card, tricks: Int) -> Bool {
  is_legal(position, card)
    and if position.turn is :north | :south {
      not can_make(position.after(card), tricks)
    } else {
      can_make(position.after(card), tricks + 1)
    }
}

pub fn Line.opening(self) -> Play { @plays[0] }

pub fn Line.trial(self) -> Play { @plays[@trial_at] }

// Four plays, beginning with the leader's.
pub data PlayedTrick { plays: List<Play>, winner: Seat }

pub fn Line.tricks_played(self) -> List<PlayedTrick> {
  // Every play is there, in order, and each trick begins with the card that was led to it.
  claim result.size == @opening().position.tricks_left and @plays.size == 4 * result.size
  claim every at, trick in result {
    trick.plays == @plays[4 * at..4 * at + 4] and trick.plays[0].position.trick is none
  }

  claim every trick in result { names_its_winner(trick, @opening().position.trump) }

  // A reader who counts North's and South's tricks gets the number in the line's heading.
  claim result.count(trick => trick.winner is :north | :south) == @tricks

  proof has_a_play_for_each_card(self)
  var tricks = List<PlayedTrick>()
  for at in 0..@plays.size / 4 {
    invariant position_after(self, 4 * at).trump == @opening().position.trump
    invariant position_after(self, 4 * at).won
      == tricks.count(trick => trick.winner is :north | :south)

    plays = @plays[4 * at..4 * at + 4]
    proof four_plays_make_a_trick(plays[0], plays[1], plays[2], plays[3])
    tricks.push(PlayedTrick { plays, winner: plays[3].outcome().turn })
  }

  tricks
}

// The winner is the player of the card that wins by the rules, and leads next.
spec fn names_its_winner(trick: PlayedTrick, trump: Suit?) -> Bool {
  [a, b, c, d] = trick.plays else return false
  trick.winner == d.outcome().turn and any each in trick.plays {
    each.seat() == trick.winner and wins_trick(each.card, [a.card, b.card, c.card, d.card], trump)
  }
}

pub fn play_out(edit solver: Solver, start: Position, lead: Card) -> Line {
  proved require start.is_start(), is_legal(start, lead)
  claim result.opening().position == start and result.opening().card == lead
  claim result.trial_at == 0

  play_on(edit solver, [], start, lead)
}

// Follows this line up to the play `at`, and tries `card` in its place.
pub fn Line.branch(self, edit solver: Solver, at: Int, card: Card) -> Line {
  proved require 0 <= at < @plays.size, is_legal(@plays[at].position, card)
  claim result.trial_at == at and result.plays[..at] == @plays[..at]
  claim result.trial().position == @plays[at].position and result.trial().card == card

  play_on(edit solver, @plays[..at], @plays[at].position, card)
}

// Tries `card` in the position that the `earlier` plays have `reached`, and plays on to the end.
fn play_on(edit solver: Solver, earlier: [Play], reached: Position, card: Card) -> Line {
  proved require is_legal(reached, card)
  proved require every at in 1..earlier.size { earlier[at].position == earlier[at - 1].outcome() }
  proved require if earlier.is_empty() {
    reached.is_start()
  } else {
    earlier[0].position.is_start() and earlier[earlier.size - 1].outcome() == reached
  }

  claim result.trial_at == earlier.size and result.plays[..earlier.size] == earlier
  claim result.trial().position == reached and result.trial().card == card

  trial_at = earlier.size
  var position = reached.after(card)
  tricks = solver.worth(position)
  var plays = copy earlier
  plays.push(Play { position: reached, card, is_find: false })
  while position.tricks_left > 0 {
    invariant position == plays[plays.size - 1].outcome()
    invariant every at in 1..plays.size { plays[at].position == plays[at - 1].outcome() }
    invariant every at in trial_at..plays.size { is_worth(plays[at].outcome(), tricks) }
    invariant every at in trial_at + 1..plays.size { is_marked_rightly(plays[at], tricks) }

    next = best_play(edit solver, position, tricks)
    position = next.outcome()
    plays.push(next)
  }

  Line { plays, tricks, trial_at }
}

// The most natural of the cards that give nothing away.
fn best_play(edit solver: Solver, position: Position, tricks: Tricks) -> Play {
  proved require is_worth(position, tricks), position.tricks_left > 0
  claim result.position == position and is_worth(result.outcome(), tricks)
  claim is_marked_rightly(result, tricks)

  enough = solver.cards_that_make(position, tricks)
  best = enough.without(solver.cards_that_make(position, tricks + 1))
  card = natural_card(position, best) else panic("some card keeps a position's worth")
  prove every each: Card {
    best.has(each) == (is_legal(position, each) and not costs_a_trick(position, each, tricks))
  }

  alike = equals_of(position, card)
  prove every each: Card {
    if alike.has(each) { best.has(each) }
  } by {
    equals_play_alike(position, card, each, tricks)
    equals_play_alike(position, card, each, tricks + 1)
  }

  is_find = best.without(alike).is_empty()
    and natural_card(position, position.legal_cards()) is some(obvious)
    and not best.has(obvious)
  Play { position, card, is_find }
}
