// The lemmas that show why looking at the first trick rules out every run of top winners.
part of problem

proof fn cashing_starts_with_a_top_winner(start: Position, goal: Int) {
  require start.is_start()
  require any lead: Card {
    is_legal(start, lead) and not can_make(start.after(lead), goal)
  }

  claim if can_cash_out(start, start, goal) {
    any lead: Card { wins_with_top_winner(start, goal, lead) }
  }

  // No lead could fail if the goal were no tricks.
  prove every lead: Card {
    if is_legal(start, lead) and goal <= 0 { can_make(start.after(lead), goal) }
  } by {
    within_reach(start.after(lead), goal)
  }

  prove every lead: Card {
    if is_legal(start, lead) and can_cash_out(start, start.after(lead), goal) {
      wins_with_top_winner(start, goal, lead)
    }
  } by {
    cashing_makes(start, start.after(lead), goal)
    prove every second: Card {
      if not is_top_winner(start, :south, lead) and is_legal(start.after(lead), second) {
        north_cashes(start, goal, lead, start.after(lead).after(second))
      }
    } by {
      north_has_to_cash(start, goal, lead, second)
    }
  }
}

proof fn north_has_to_cash(start: Position, goal: Int, lead: Card, second: Card) {
  require start.is_start(), goal > 0, is_legal(start, lead), is_legal(start.after(lead), second)
  require not is_top_winner(start, :south, lead), can_cash_out(start, start.after(lead), goal)

  spec position = start.after(lead).after(second)
  claim north_cashes(start, goal, lead, position)

  prove can_cash_out(start, position, goal)
  prove every third: Card {
    if is_legal(position, third) and can_cash_out(start, position.after(third), goal) {
      is_top_winner(start, :north, third)
        and (third.suit == lead.suit or third.suit == start.trump)
        and can_make(position.after(third), goal)
    }
  } by {
    cashing_makes(start, position.after(third), goal)
    prove position.after(third).legal_cards().first() is some(fourth)
      and is_legal(position.after(third), fourth)
      and not ends_the_run(start, position.after(third), fourth)
  }
}

// Cashing is one way to make a goal.
proof fn cashing_makes(earlier: Position, position: Position, goal: Int) {
  decreases position.cards_left()
  claim if can_cash_out(earlier, position, goal) { can_make(position, goal) }

  within_reach(position, goal)
  spec began = if position.trick is none { position } else { earlier }
  prove every card: Card {
    if is_legal(position, card) and can_cash_out(began, position.after(card), goal) {
      can_make(position.after(card), goal)
    }
  } by {
    cashing_makes(began, position.after(card), goal)
  }
}

// A `can_cash_out` that was never true would make the claim on Problem say nothing. This shows that
// without trumps, a top winner in South's hand does cash for a trick.
pub proof fn a_top_winner_cashes(start: Position, lead: Card) {
  require start.is_start(), start.trump is none
  require is_legal(start, lead), is_top_winner(start, :south, lead)
  claim can_cash_out(start, start, 1)

  prove every second: Card {
    if is_legal(start.after(lead), second) {
      can_cash_out(start, start.after(lead).after(second), 1)
    }
  } by {
    spec position = start.after(lead).after(second)
    prove every third: Card {
      if is_legal(position, third) { can_cash_out(start, position.after(third), 1) }
    } by {
      spec last = position.after(third)
      prove every fourth: Card {
        if is_legal(last, fourth) {
          not ends_the_run(start, last, fourth) and last.after(fourth).won == 1
        }
      }
    }

    prove position.legal_cards().first() is some(card) and is_legal(position, card)
  }

  prove can_cash_out(start, start.after(lead), 1)
}
