// The lemmas that split a line into tricks.
part of lines

spec fn position_after(line: Line, count: Int) -> Position {
  if 0 < count <= line.plays.size {
    line.plays[count - 1].outcome()
  } else {
    line.plays[0].position
  }
}

proof fn has_a_play_for_each_card(line: Line) {
  claim line.plays.size == 4 * line.opening().position.tricks_left

  each_play_uses_a_card(line, line.plays.size - 1)
}

proof fn each_play_uses_a_card(line: Line, at: Int) {
  require 0 <= at < line.plays.size
  claim line.plays[at].position.cards_left() == line.opening().position.cards_left() - at

  if at > 0 { each_play_uses_a_card(line, at - 1) }
}

proof fn four_plays_make_a_trick(a: Play, b: Play, c: Play, d: Play) {
  require a.position.trick is none
  require b.position == a.outcome(), c.position == b.outcome(), d.position == c.outcome()

  spec end = d.outcome()
  claim names_its_winner(PlayedTrick { plays: [a, b, c, d], winner: end.turn }, a.position.trump)
  claim end.won == a.position.won + if end.turn is :north | :south { 1 } else { 0 }
  claim end.trick is none and end.trump == a.position.trump

  trick_goes_to_its_winner(a.position, a.card, b.card, c.card, d.card)
}
