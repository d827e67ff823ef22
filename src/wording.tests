import ./cards { Suit }
import ./helpers { card_of, cards_named, deal_of, random_problem }
import ./model

fn trumps_sentence(trump: Suit?) -> Text { trumps(deal_of("S2 / S3 / S4 / S5", trump)) }

test trumps_sentence {
  none      => "There are no trumps."
  :spades   => "Spades are trumps."
  :hearts   => "Hearts are trumps."
  :diamonds => "Diamonds are trumps."
  :clubs    => "Clubs are trumps."
}

test "the task is some of the tricks, or all of them" {
  start = deal_of("S2 H2 D2 / S3 H3 D3 / S4 H4 D4 / S5 H5 D5")
  expect task(start, 2).contains(" must win 2 of the 3 tricks against ")
  expect task(start, 3).contains(" must win all 3 tricks against ")
}

fn after_the_king(twist: Twist) -> Text { describe(twist, card_of("SK")) }

test after_the_king {
  :underlead(card_of("SA"))        => "South leads away from the ♠A, a top winner."
  :sacrifice(card_of("S4"))        => "South gives up the ♠K and keeps the ♠4."
  :duck(card_of("SA"))             => "North holds back the ♠A."
  :lost_lead(:east)                => "East is handed the lead before South has cashed a winner."
  :jettison(:north, card_of("CQ")) => "North has to throw away the ♣Q, a top winner."
}

table result_in_words(tricks: Int) -> Str {
  0    => "? No tricks"
  1    => "? Only 1 trick"
  else => "? Only 2 tricks"
}

test "each of South's cards is named once, with the result that the model gives it" (
  seed: u32,
  trump: Suit?,
) {
  posed = random_problem(seed, 3, trump)
  table = model.table_of(posed.start)
  var named = cards_named(answer(posed))
  expect named.all(lead => table.after(lead).best_result() == posed.goal)
  expect main_line_heading(posed).starts_with("Main line: {table.best_result()} trick")
  for defense in posed.defenses {
    heading = defense_heading(defense)
    expect cards_named(heading).last() == defense.opening().card
    for lead in cards_named(heading) {
      expect heading.ends_with(result_in_words(table.after(lead).best_result()))
      named.push(lead)
    }
  }

  expect named.size == 3 and Set.of(named) == Set.of(table.choices())
}
