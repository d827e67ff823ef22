// Decides whether a deal is a problem, and works out its solution.
part proofs/problem

import ./cards { Card, Cards }
import ./equals { are_equals, equals_of }
import ./instinct { is_top_winner }
import ./lines { Line, play_out }
import ./play { Position, Tricks, is_legal }
import ./solver { Solver, can_make, is_worth, lower_goal_makes, within_reach, worth_is_kept }

// A deal that keeps all of the spec's promises. The key is the winning lead, with its equals. A
// refutation is the line that shows how a wrong lead is beaten.
pub type Problem {
  pub readonly start: Position,
  pub readonly goal: Tricks,
  pub readonly key: Cards,
  pub readonly main_line: Line,
  pub readonly refutations: List<Line>,
}
  // The goal can be made against any defense, and the defenders can prevent a trick more.
  claim @start.is_start() and is_worth(@start, @goal)
  // The key makes the goal, and no other lead does.
  claim every lead: Card { @key.has(lead) == is_winning_lead(@start, @goal, lead) }
  claim every a: Card, b: Card {
    if @key.has(a) and @key.has(b) { are_equals(@start, :south, a, b) }
  }
  // Top winners don't solve it, and the solution doesn't even start with one.
  claim not can_cash_out(@start, @start, @goal)
  claim every lead: Card {
    if @key.has(lead) { not wins_with_top_winner(@start, @goal, lead) }
  }
  claim @main_line.opening().position == @start and @key.has(@main_line.opening().card)
  // It leads the lowest of the key, so a lower card that South is said to keep is never an equal.
  claim every lead: Card {
    if @key.has(lead) { lead.rank >= @main_line.opening().card.rank }
  }
  claim @main_line.tricks == @goal
  // Every line has the best play for both sides from its opening lead on.
  claim @main_line.trial_at == 0 and every line in @refutations { line.trial_at == 0 }
  // There's a way to go wrong, and each way has a refutation that beats the goal.
  claim @refutations.size > 0
  claim every line in @refutations { line.opening().position == @start and line.tricks < @goal }
  claim every lead: Card {
    if @start.hand(:south).has(lead) and not @key.has(lead) {
      is_answered(@start, @refutations, lead)
    }
  }

spec fn is_winning_lead(start: Position, goal: Int, lead: Card) -> Bool {
  is_legal(start, lead) and can_make(start.after(lead), goal)
}

spec fn is_answered(start: Position, refutations: [Line], lead: Card) -> Bool {
  any line in refutations { are_equals(start, :south, line.opening().card, lead) }
}

// Whether the goal can be made by playing a top winner to the first trick: either this lead is one,
// or North can play one whatever West does.
spec fn wins_with_top_winner(start: Position, goal: Int, lead: Card) -> Bool {
  is_winning_lead(start, goal, lead)
    and (is_top_winner(start, :south, lead) or every second: Card {
      if is_legal(start.after(lead), second) {
        north_cashes(start, goal, lead, start.after(lead).after(second))
      }
    })
}

// A discard doesn't count as playing a winner, but a ruff does.
spec fn north_cashes(start: Position, goal: Int, lead: Card, position: Position) -> Bool {
  any third: Card {
    is_legal(position, third)
      and is_top_winner(start, :north, third)
      and (third.suit == lead.suit or third.suit == start.trump)
      and can_make(position.after(third), goal)
  }
}

// Whether North and South can be sure of the goal by just playing top winners: that is, by taking
// one trick after another with a card that was a top winner as that trick began. If a trick is
// under way, `earlier` is where it began.
spec fn can_cash_out(earlier: Position, position: Position, goal: Int) -> Bool {
  decreases position.cards_left()

  if position.won >= goal { return true }
  if position.tricks_left == 0 { return false }
  began = if position.trick is none { position } else { earlier }
  if position.turn.is_defender() {
    every card: Card {
      if is_legal(position, card) {
        not ends_the_run(began, position, card) and can_cash_out(began, position.after(card), goal)
      }
    }
  } else {
    any card: Card {
      is_legal(position, card)
        and not ends_the_run(began, position, card)
        and can_cash_out(began, position.after(card), goal)
    }
  }
}

// Whether this card completes a trick that North and South don't take with a top winner.
spec fn ends_the_run(began: Position, position: Position, card: Card) -> Bool {
  trick = position.trick_with(card)
  is_legal(position, card)
    and position.after(card).trick is none
    and (trick.winner.is_defender() or not is_top_winner(began, trick.winner, trick.best))
}

// Why a deal isn't a problem. `several_leads` has the number of cards that win.
pub type Flaw = every_lead_wins | several_leads(Int) | top_winners

// Sets the goal at the most tricks that North and South can be sure of.
pub fn pose(start: Position) -> Problem {
  proved require start.is_start()
  claim if succeeds { result.start == start }

  var solver = Solver.new()
  goal = solver.worth(start)
  key = solver.cards_that_make(start, goal)
  wrong_leads = start.hand(:south).without(key)
  if wrong_leads.is_empty() { fail Flaw.every_lead_wins }

  lead = key.first() else panic("some lead keeps a deal's worth")
  if not are_one_lead(start, key, lead) { fail Flaw.several_leads(key.count()) }
  if any_starts_with_top_winner(edit solver, start, goal, key) { fail Flaw.top_winners }

  prove wrong_leads.first() is some(wrong) and not is_winning_lead(start, goal, wrong)
  proof cashing_starts_with_a_top_winner(start, goal)
  main_line = play_out(edit solver, start, lead)
  proof worth_is_kept(start, lead, goal, main_line.tricks)
  refutations = refute(edit solver, start, goal, wrong_leads)
  Problem { start, goal, key, main_line, refutations }
}

fn are_one_lead(start: Position, leads: Cards, lead: Card) -> Bool {
  proved require start.is_start(), is_legal(start, lead)
  claim if result {
    every a: Card, b: Card {
      if leads.has(a) and leads.has(b) { are_equals(start, :south, a, b) }
    }
  }

  leads == equals_of(start, lead)
}

fn any_starts_with_top_winner(edit solver: Solver, start: Position, goal: Int, key: Cards) -> Bool {
  proved require every lead: Card {
    if key.has(lead) { is_winning_lead(start, goal, lead) }
  }

  claim result == any lead: Card { key.has(lead) and wins_with_top_winner(start, goal, lead) }

  leads = key.list()
  for at, lead in leads {
    invariant every earlier in leads[..at] { not wins_with_top_winner(start, goal, earlier) }

    if starts_with_top_winner(edit solver, start, goal, lead) { return true }
  }

  false
}

fn starts_with_top_winner(edit solver: Solver, start: Position, goal: Int, lead: Card) -> Bool {
  proved require is_winning_lead(start, goal, lead)
  claim result == wins_with_top_winner(start, goal, lead)

  if is_top_winner(start, :south, lead) { return true }
  led = start.after(lead)
  replies = led.legal_cards().list()
  for at, second in replies {
    invariant every earlier in replies[..at] { north_cashes(start, goal, lead, led.after(earlier)) }

    can_cash = solver.cards_that_make(led.after(second), goal)
      .list()
      .any(
        third => is_top_winner(start, :north, third)
          and (third.suit == lead.suit or third.suit == start.trump)
      )
    prove can_cash == north_cashes(start, goal, lead, led.after(second))
    if not can_cash { return false }
  }

  true
}

// Plays out each wrong lead, or the lowest of those that are equals.
fn refute(edit solver: Solver, start: Position, goal: Int, leads: Cards) -> List<Line> {
  proved require start.is_start()
  proved require every lead: Card {
    if leads.has(lead) {
      is_legal(start, lead) and not can_make(start.after(lead), goal)
    }
  }

  claim every line in result { line.opening().position == start and line.tricks < goal }
  claim every line in result { line.trial_at == 0 }
  claim every lead: Card {
    if leads.has(lead) { is_answered(start, result, lead) }
  }

  var refutations = List<Line>(), left = leads
  while left.first() is some(lead) {
    invariant every each: Card {
      if left.has(each) { leads.has(each) }
    }

    invariant every each: Card {
      if leads.has(each) and not left.has(each) { is_answered(start, refutations, each) }
    }

    refutation = play_out(edit solver, start, lead)
    proof lower_goal_makes(start.after(lead), goal, refutation.tricks)
    refutations.push(refutation)
    left = left.without(equals_of(start, lead))
  }

  refutations
}
