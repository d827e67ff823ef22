// The lemmas that let the search stop early and skip cards.
part of solver

// Equals lead to the same result, so the search only has to try one of them.
pub proof fn equals_play_alike(position: Position, a: Card, b: Card, goal: Int) {
  require is_legal(position, a), position.hand(position.turn).has(b)
  require are_equals(position, position.turn, a, b)
  claim is_legal(position, b)
  claim can_make(position.after(a), goal) == can_make(position.after(b), goal)

  // Both cards are in one hand, so exchanging them changes nothing until one is played.
  prove mirrors(position, position, position.turn, a, b)

  play_keeps_mirror(position, position, position.turn, a, b, a)
  mirrors_play_alike(position.after(a), position.after(b), position.turn, a, b, goal)
}

spec fn swapped(card: Card, a: Card, b: Card) -> Card {
  if card == a { b } else if card == b { a } else { card }
}

// The two positions differ only in that `owner`'s equals `a` and `b` have changed places.
spec fn mirrors(one: Position, other: Position, owner: Seat, a: Card, b: Card) -> Bool {
  hands_match = every seat: Seat, card: Card {
    other.hand(seat).has(swapped(card, a, b)) == one.hand(seat).has(card)
  }

  tricks_match = if one.trick is some(trick) {
    other.trick == Trick { ..trick, best: swapped(trick.best, a, b) }
  } else {
    other.trick is none
  }

  are_equals(one, owner, a, b)
    and hands_match
    and tricks_match
    and one.trump == other.trump
    and one.turn == other.turn
    and one.won == other.won
    and one.tricks_left == other.tricks_left
}

proof fn mirror_is_mutual(one: Position, other: Position, owner: Seat, a: Card, b: Card) {
  require mirrors(one, other, owner, a, b)
  claim mirrors(other, one, owner, a, b)

  prove every seat: Seat, card: Card {
    one.hand(seat).has(swapped(card, a, b)) == other.hand(seat).has(card)
  }
}

proof fn play_keeps_mirror(
  one: Position,
  other: Position,
  owner: Seat,
  a: Card,
  b: Card,
  card: Card,
) {
  require mirrors(one, other, owner, a, b), is_legal(one, card)
  claim is_legal(other, swapped(card, a, b))
  claim mirrors(one.after(card), other.after(swapped(card, a, b)), owner, a, b)

  mirror_is_mutual(one, other, owner, a, b)
  spec trick = one.trick_with(card)
  prove other.trick_with(swapped(card, a, b)) == Trick { ..trick, best: swapped(trick.best, a, b) }
}

proof fn mirrors_play_alike(
  one: Position,
  other: Position,
  owner: Seat,
  a: Card,
  b: Card,
  goal: Int,
) {
  decreases one.cards_left()
  require mirrors(one, other, owner, a, b)
  claim can_make(one, goal) == can_make(other, goal)

  mirror_is_mutual(one, other, owner, a, b)
  prove every card: Card {
    if is_legal(one, card) {
      is_legal(other, swapped(card, a, b))
        and can_make(one.after(card), goal) == can_make(other.after(swapped(card, a, b)), goal)
    }
  } by {
    play_keeps_mirror(one, other, owner, a, b, card)
    mirrors_play_alike(one.after(card), other.after(swapped(card, a, b)), owner, a, b, goal)
  }

  prove every card: Card {
    if is_legal(other, card) {
      is_legal(one, swapped(card, a, b))
        and can_make(other.after(card), goal) == can_make(one.after(swapped(card, a, b)), goal)
    }
  } by {
    play_keeps_mirror(other, one, owner, a, b, card)
    mirrors_play_alike(other.after(card), one.after(swapped(card, a, b)), owner, a, b, goal)
  }
}

// Tricks that are won stay won, and there are no more to win than are left.
pub proof fn within_reach(position: Position, goal: Int) {
  decreases position.cards_left()
  claim if position.won >= goal { can_make(position, goal) }
  claim if position.won + position.tricks_left < goal { not can_make(position, goal) }

  prove every card: Card {
    if is_legal(position, card) {
      (position.won < goal or can_make(position.after(card), goal))
        and (position.won + position.tricks_left >= goal
          or not can_make(position.after(card), goal))
    }
  } by {
    within_reach(position.after(card), goal)
  }

  prove if position.legal_cards().first() is some(card) {
    is_legal(position, card)
  } else {
    position.tricks_left == 0
  }
}

// Whoever can make a goal can make a lower one.
pub proof fn lower_goal_makes(position: Position, low: Int, high: Int) {
  decreases position.cards_left()
  claim if low <= high and can_make(position, high) { can_make(position, low) }

  prove every card: Card {
    if is_legal(position, card) and low <= high and can_make(position.after(card), high) {
      can_make(position.after(card), low)
    }
  } by {
    lower_goal_makes(position.after(card), low, high)
  }
}

// A card of North's or South's that makes all that a position is worth makes no more than that.
pub proof fn worth_is_kept(position: Position, card: Card, before: Int, after: Int) {
  require not position.turn.is_defender(), is_legal(position, card), is_worth(position, before)
  require can_make(position.after(card), before), is_worth(position.after(card), after)
  claim after == before

  lower_goal_makes(position.after(card), after + 1, before)
  lower_goal_makes(position.after(card), before + 1, after)
}
