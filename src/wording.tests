import ./cards { Seat, Suit }
import ./helpers { card_of, cards_named, deal_of, random_problem, replay }
import ./model { Table, seat_names }
import ./printout
import ./reader { legend_in }
import ./sheets
import ./variation_pages
import ./variations { variations_of }

fn trumps_sentence(trump: Suit?) -> Text { trumps(deal_of("S2 / S3 / S4 / S5", trump)) }

test trumps_sentence {
  none      => "There are no trumps."
  :spades   => "Spades are trumps."
  :hearts   => "Hearts are trumps."
  :diamonds => "Diamonds are trumps."
  :clubs    => "Clubs are trumps."
}

test "the task is some of the tricks, or all of them" {
  start = deal_of("S2 H2 D2 / S3 H3 D3 / S4 H4 D4 / S5 H5 D5")
  expect task(start, 2).contains(" must win 2 of the 3 tricks against ")
  expect task(start, 3).contains(" must win all 3 tricks against ")
}

fn after_the_king(twist: Twist) -> Text { describe(twist, card_of("SK")) }

test after_the_king {
  :underlead(card_of("SA"))        => "South leads away from the ♠A, a top winner."
  :sacrifice(card_of("S4"))        => "South gives up the ♠K and keeps the ♠4."
  :duck(card_of("SA"))             => "North holds back the ♠A."
  :lost_lead(:east)                => "East is handed the lead before South has cashed a winner."
  :jettison(:north, card_of("CQ")) => "North has to throw away the ♣Q, a top winner."
}

table result_in_words(tricks: Int) -> Str {
  0    => "? No tricks"
  1    => "? Only 1 trick"
  else => "? Only 2 tricks"
}

test "each of South's cards is named once, with the result that the model gives it" (
  seed: u32,
  trump: Suit?,
) {
  posed = random_problem(seed, 3, trump)
  table = model.table_of(posed.start)
  var named = cards_named(answer(posed))
  expect named.all(lead => table.after(lead).best_result() == posed.goal)
  expect main_line_heading(posed).starts_with("Main line: {table.best_result()} trick")
  for line in posed.refutations {
    heading = refutation_heading(line)
    expect cards_named(heading).last() == line.opening().card
    for lead in cards_named(heading) {
      expect heading.ends_with(result_in_words(table.after(lead).best_result()))
      named.push(lead)
    }
  }

  expect named.size == 3 and Set.of(named) == Set.of(table.choices())
}

// Every sentence about the first trick that the model finds to be true.
fn truths_about_opening(posed: Problem) -> List<Text> {
  start = model.table_of(posed.start)
  [lead, second, third, fourth, ..] =
    posed.main_line.plays.map(each => each.card) else panic("a line has a trick")
  next_leader = start.after(lead).after(second).after(third).after(fourth).leader
  is_lost = next_leader % 2 == 1
  var truths = List<Text>()
  for kept in start.hands[0] {
    is_winner = start.outranks_defenders(kept)
    if kept.suit == lead.suit and kept.rank > lead.rank and is_winner {
      truths.push("South leads away from the {kept}, a top winner.")
    }

    if kept.suit == lead.suit and kept.rank < lead.rank and is_lost {
      truths.push("South gives up the {lead} and keeps the {kept}.")
    }

    if kept.suit != lead.suit and is_winner and is_lost {
      truths.push("{seat_names[next_leader]} is handed the lead before South has cashed a winner.")
    }
  }

  for kept in start.hands[2] {
    if kept.suit == lead.suit and kept != third and start.outranks_defenders(kept) and is_lost {
      truths.push("North holds back the {kept}.")
    }
  }

  truths
}

// The ways in which North's or South's card can fail to take the lead in a trick.
type Loss = under_opponent | under_opposing_trump | under_partner | after_ruff | discard

fn loss_of(table: Table, card: Card) -> Loss? {
  if (Table { ..table, trick: table.trick + [card] }).winning().1 == card { return none }
  (seat, best) = table.winning()
  if card.suit != best.suit {
    if card.suit == table.trick[0].suit { :after_ruff } else { :discard }
  } else if seat % 2 == 0 {
    :under_partner
  } else {
    if card.suit == table.trump { :under_opposing_trump } else { :under_opponent }
  }
}

// The sentence that's due for each high card that North or South has to part with, in order.
fn forced_losses(posed: Problem) -> List<(Loss, Text)> {
  var losses = List<(Loss, Text)>()
  for step in replay(posed.start, posed.main_line) {
    (table, card) = (step.before, step.play.card)
    if step.play.is_find
        and table.turn() % 2 == 0
        and table.outranks_defenders(card)
        and loss_of(table, card) is some(loss) {
      (seat, best) = table.winning()
      deed = if loss is :under_opponent | :under_opposing_trump {
        "play the {card} under {seat_names[seat]}'s {best}"
      } else {
        "throw away the {card}, a top winner"
      }

      losses.push((loss, "{seat_names[table.turn()]} has to {deed}."))
    }
  }

  losses
}

// An explanation has truths about the first trick, then the forced losses, and nothing else.
fn check_explanation(posed: Problem) {
  sentences = explanation(posed)
  truths = truths_about_opening(posed)
  opening = sentences.filter(sentence => truths.has(sentence))
  expect sentences == opening + forced_losses(posed).map(((_, sentence)) => sentence)
}

test "each sentence of an explanation is true of its main line" (seed: u32, trump: Suit?) {
  check_explanation(random_problem(seed, 4, trump))
}

// Few random problems force a loss other than a discard, so here's one for each kind.
table deal_with(loss: Loss) -> (Str, Suit?) {
  :under_opponent       => ("DJ D3 CK CQ C3 / DA DK D4 D2 CJ / SA HA H2 DQ C2 / SK SQ HK CA C4", none)
  :under_opposing_trump => ("SK SQ S2 HQ HJ / S3 HA HK DQ C2 / H2 DA DK D2 CA / SA S4 DJ DT D9", :spades)
  :under_partner        => ("SA SJ S2 H3 H2 / SK HK D2 CA CK / SQ S4 S3 DK CQ / HA DA D3 C3 C2", :hearts)
  :after_ruff           => ("S3 HK H2 CK C3 / SK S2 D2 CQ CJ / SA HA HQ DK C2 / H3 DA DQ DJ CA", :spades)
  :discard              => ("SA SJ S3 D3 C2 / HA DA CA CK CQ / S4 HK H3 DK D2 / SK SQ S2 HQ H2", :spades)
}

// Every problem that's made by having two players exchange a card.
fn problems_near(start: Position) -> List<Problem> {
  dealt = Seat.all.flat_map(seat => start.hand(seat).list().map(card => (Int(seat), card)))
  var problems = List<Problem>()
  for (giver, given) in dealt {
    for (taker, returned) in dealt {
      if giver >= taker { continue }
      var hands = [start.hand(:south), start.hand(:west), start.hand(:north), start.hand(:east)]
      hands[giver] = hands[giver].minus(given).plus(returned)
      hands[taker] = hands[taker].minus(returned).plus(given)
      swapped = play.deal(hands, start.trump) else panic("not a deal")
      problems.push(problem.pose(swapped) catch _ { continue })
    }
  }

  problems
}

test "each sentence is true however a card is lost, and in every problem that's a swap away" {
  loss = each(Loss.all)
  (hands, trump) = deal_with(loss)
  start = deal_of(hands, trump)
  problems = [problem.pose(start)] + problems_near(start)
  expect problems.count(posed => forced_losses(posed).any(((kind, _)) => kind == loss)) > 1
  for posed in problems { check_explanation(posed) }
}

test "a ruff that's too low is played under the opponent's trump" {
  start = deal_of(
    "SA S5 HK DK CK C4 C2 / SK SQ ST S4 S2 DA D5 / SJ HQ HJ DQ DJ D4 D3 / S3 HA H2 D2 CA CQ C3",
    :hearts,
  )
  expect explanation(problem.pose(start)) == [
    "West is handed the lead before South has cashed a winner.",
    "South has to play the ♥K under East's ♥A.",
  ]
}

// Whether every card but this one and its equivalents would cost the player's side a trick.
fn others_cost_a_trick(table: Table, card: Card) -> Bool {
  tricks = table.after(card).best_result()
  others = table.runs().filter(run => not run.has(card))
  not others.is_empty() and others.all(run => {
    instead = table.after(run[0]).best_result()
    if table.turn() % 2 == 0 { instead < tricks } else { instead > tricks }
  })
}

test "every legend says of a \"!\" what the model finds true of each one" (
  seed: u32,
  trump: Suit?,
) {
  posed = random_problem(seed, 4, trump)
  found = variations_of(posed)
  for line in [posed.main_line] + posed.refutations + found.different {
    for step in replay(posed.start, line) {
      expect not step.play.is_find or others_cost_a_trick(step.before, step.play.card)
    }
  }

  meaning = "a play that isn't obvious, where any other would cost its side a trick"
  expect printout.solution_text(posed, found).ends_with("\n! marks {meaning}.\n")
  for svg in [sheets.solution_sheet(1, posed)] + variation_pages.pages(1, posed, found) {
    expect legend_in(svg).has((:words("!"), meaning))
  }
}
