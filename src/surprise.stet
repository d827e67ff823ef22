// Judges how surprising a problem's winning lead is.
//
// The score steers the search, so what counts as a twist, the points and the least scores are all
// frozen: a change gives numbers new deals, which test/numbers.sh notices.
import ./cards { Card, Seat }
import ./instinct { is_top_winner, natural_card }
import ./lines { Line, Play }
import ./play { Position }
import ./problem { Problem }

// Something in the main line that goes against a player's habits.
pub type Twist =
  | underlead(winner: Card)  // South leads low, holding a top winner in the suit.
  | sacrifice(lower: Card)  // South leads a card for the defenders to take, and keeps a lower one.
  | duck(winner: Card)  // North could play a top winner, but lets the defenders have the trick.
  | lost_lead(to: Seat)  // South gives up the first trick, with a top winner in another suit.
  | jettison(seat: Seat, winner: Card)  // A top winner has to be thrown away.
  // A card that would be a top winner after this trick has to go under an opponent's higher one.
  | underplay(seat: Seat, card: Card, opponent: Seat, higher: Card)

// What the solution's sentence about a twist tells the reader.
spec fn really_happens(twist: Twist, line: Line) -> Bool {
  [first, _, third, fourth, ..] = line.plays else return false
  (start, lead) = (first.position, first.card)
  next_leader = fourth.outcome().turn
  is_lost = next_leader is :west | :east
  match twist {
    :underlead(winner) =>
      holds_winner(start, :south, winner) and winner.suit == lead.suit and winner.rank > lead.rank
    :sacrifice(lower) => is_lost
      and start.hand(:south).has(lower)
      and lower.suit == lead.suit
      and lower.rank < lead.rank
    :duck(winner) => is_lost
      and holds_winner(start, :north, winner)
      and winner.suit == lead.suit
      and winner != third.card
    :lost_lead(seat) => is_lost
      and seat == next_leader
      and any kept: Card { holds_winner(start, :south, kept) and kept.suit != lead.suit }
    :jettison(seat, winner) => seat is :north | :south and any each in line.plays {
      each.seat() == seat
        and each.card == winner
        and each.is_find
        and holds_winner(each.position, seat, winner)
        and each.position.trick_with(winner).winner != seat
    }
    :underplay(seat, card, opponent, higher) => seat is :north | :south
      and opponent is :west | :east
      and higher.suit == card.suit
      and higher.rank > card.rank
      and any each in line.plays {
        each.seat() == seat
          and each.card == card
          and each.is_find
          and each.position.trick is some(trick)
          and trick.winner == opponent
          and trick.best == higher
      }
  }
}

// A reader won't take a card for a winner if an opponent has a higher one of its suit, either in
// hand or winning the trick.
spec fn holds_winner(position: Position, seat: Seat, card: Card) -> Bool {
  is_beaten = position.trick is some(trick)
    and trick.winner.is_defender() != seat.is_defender()
    and trick.best.suit == card.suit
    and trick.best.rank > card.rank
  position.hand(seat).has(card) and is_top_winner(position, seat, card) and not is_beaten
}

// These are frozen: a change gives numbers new deals.
table twist_points(twist: Twist) -> Int {
  :underlead(_)          => 3
  :sacrifice(_)          => 3
  :duck(_)               => 2
  :lost_lead(_)          => 1
  :jettison(_, _)        => 3
  :underplay(_, _, _, _) => 3
}

fn twist_score(line: Line) -> Int { twists_of(line).sum(twist => twist_points(twist)) }

// What's odd about the first trick.
fn opening_twists(line: Line) -> List<Twist> {
  claim every twist in result { really_happens(twist, line) }

  start = line.opening().position
  lead = line.opening().card
  south = start.hand(:south)
  winners = south.list().filter(card => is_top_winner(start, :south, card))
  var twists = List<Twist>()
  if winners.first_where(card => card.suit == lead.suit and card.rank > lead.rank) is some(winner) {
    twists.push(:underlead(winner))
  }

  trick = line.tricks_played()[0]
  if not trick.winner.is_defender() { return twists }

  if south.in_suit(lead.suit).first() is some(lowest) and lowest != lead {
    twists.push(:sacrifice(lowest))
  }

  third = trick.plays[2]
  prove line.plays[1].position == start.after(lead) and line.plays[1].seat() == :west
  prove third.position == line.plays[1].outcome()
  prove third.position.hand(:north) == start.hand(:north)
  if third.position.hand(:north).in_suit(lead.suit).last() is some(highest)
      and not is_top_winner(start, :north, third.card)
      and is_top_winner(start, :north, highest)
      and third.position.trick_with(highest).winner == :north {
    twists.push(:duck(highest))
  }

  if winners.any(card => card.suit != lead.suit) { twists.push(:lost_lead(trick.winner)) }
  twists
}

// The first trick's twists, and then each high card that North or South has to part with.
pub fn twists_of(line: Line) -> List<Twist> {
  claim every twist in result { really_happens(twist, line) }

  var twists = opening_twists(line)
  for each in line.plays {
    invariant every twist in twists { really_happens(twist, line) }

    if forced_loss(each) is some(twist) { twists.push(twist) }
  }

  twists
}

// The twist, if North or South has to waste a card that nothing in the defenders' hands outranks.
fn forced_loss(thrown: Play) -> Twist? {
  (position, seat, card) = (thrown.position, thrown.seat(), thrown.card)
  if not thrown.is_find or seat.is_defender() or not is_top_winner(position, seat, card) {
    return none
  }

  trick = position.trick_with(card)
  if trick.winner == seat { return none }
  if trick.winner.is_defender() and trick.best.suit == card.suit {
    :underplay(seat, card, trick.winner, trick.best)
  } else {
    :jettison(seat, card)
  }
}

// The rest of the score's points, which are frozen too.
const find_points = 2
const wrong_lead_points = 1
const trap_points = 1
const missing_trick_cost = 4

// Twists count most, then North's and South's finds, then wrong leads. A wrong lead counts double
// if it takes a find to beat it. Missing the goal that an ending deserves costs more than any of
// them.
pub fn score(posed: Problem) -> Int {
  finds = posed.main_line.plays.count(each => each.is_find and not each.seat().is_defender())
  traps = posed.refutations.count(
    line => line.plays.any(each => each.is_find and each.seat().is_defender())
  )
  shortfall = max(least_goal(posed.start.tricks_left) - posed.goal, 0)
  twist_score(posed.main_line)
    + find_points * finds
    + wrong_lead_points * posed.refutations.size
    + trap_points * traps
    - missing_trick_cost * shortfall
}

// An ending is about winning most of the tricks.
fn least_goal(size: Int) -> Int { size / 2 + 1 }

// Just giving up the lead is too common to be a surprise.
const least_twist_score = 3

fn least_score(size: Int) -> Int { 2 * size + 3 }

pub fn is_surprising(posed: Problem) -> Bool {
  start = posed.start
  is_obvious = natural_card(start, start.legal_cards()) is some(card) and posed.key.has(card)
  not is_obvious
    and not opening_twists(posed.main_line).is_empty()
    and twist_score(posed.main_line) >= least_twist_score
    and posed.goal >= least_goal(start.tricks_left)
    and score(posed) >= least_score(start.tricks_left)
}
