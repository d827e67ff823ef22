// Deals small endings, and swaps their cards until one is a surprising problem.
//
// A number has to keep its deal, so the whole search is frozen: its constants, which swaps it
// keeps, and the order in which it draws random numbers. test/numbers.sh notices a change.
import random { Rng }
import ./cards { Card, Cards, Seat, Suit, ace }
import ./instinct { natural_card }
import ./play { Position }
import ./problem { Problem, pose }
import ./solver { can_make }
import ./surprise

pub type HandSize = Int where 4 <= it <= 8, "has to be from 4 to 8"

// A climb that has gone this many swaps without getting better is given up for a fresh deal.
const patience = 300

// Only the order of a suit's cards matters to the play, so a layout leaves their ranks open. It
// lists each suit's cards from the highest down.
type Layout { slots: List<Slot>, trump: Suit? }
  claim every suit: Suit { 2 <= suit_length(@slots, suit) <= 13 }

type Slot { suit: Suit, holder: Seat }

spec fn suit_length(slots: [Slot], suit: Suit) -> Int { slots.count(slot => slot.suit == suit) }

// Takes cards from a shuffled pack, and gives the same number to each seat.
fn Layout.dealt(edit rng: Rng, size: HandSize, trump: Suit?) -> Layout {
  claim result.slots.size == 4 * size and result.trump == trump

  pack = List.filled_by(52, at => Suit.all[at % 4])
  loop {
    suits = rng.sample(pack, 4 * size)

    // A suit with fewer cards would hardly be in play, least of all as trumps. The pack has no
    // more than 13, but `sample` doesn't claim that.
    if Suit.all.all(suit => 2 <= suits.count(each => each == suit) <= 13) {
      var slots =
        List.filled_by(suits.size, at => Slot { suit: suits[at], holder: Seat.all[at % 4] })
      rng.shuffle(edit slots)
      return Layout { slots, trump }
    }
  }
}

// Has two players exchange a card.
fn Layout.swapped(self, edit rng: Rng) -> Layout {
  claim result.slots.size == @slots.size and result.trump == @trump

  var slots = @slots
  loop {
    a = rng.below(slots.size)
    b = rng.below(slots.size)
    if slots[a].holder != slots[b].holder {
      slots[a].holder = @slots[b].holder
      slots[b].holder = @slots[a].holder
      return Layout { ..self, slots }
    }
  }
}

// Ranks a suit as composers do, with the high cards running down from the ace and the rest down to
// the two. The gap never falls inside one player's run, so equals look like equals.
fn ranks_for(holders: [Seat]) -> List<Int> {
  proved require holders.size <= 13
  claim result.size == holders.size and every rank in result { 2 <= rank <= ace }
  claim every later in 0..result.size {
    every at in 0..later { result[at] > result[later] }
  }

  claim every at in 1..holders.size {
    if holders[at] == holders[at - 1] { result[at] == result[at - 1] - 1 }
  }

  var high = holders.size.ceil_div(2)
  while high < holders.size and holders[high] == holders[high - 1] { high += 1 }
  List.filled_by(holders.size, at => if at < high { ace - at } else { holders.size - at + 1 })
}

fn Layout.position(self) -> Position {
  claim result.is_start() and result.trump == @trump
  claim 4 * result.tricks_left == @slots.size

  var hands = [Cards.empty(); 4]
  for done, suit in Suit.all {
    invariant cards_in(hands) == @slots.count(slot => Int(slot.suit) < done)
    invariant every seat: Seat, card: Card {
      if hands[Int(seat)].has(card) { Int(card.suit) < done }
    }

    prove @slots.count(slot => Int(slot.suit) < done + 1)
      == @slots.count(slot => Int(slot.suit) < done) + suit_length(@slots, suit)
    hand_out(edit hands, suit, @slots.filter(slot => slot.suit == suit).map(slot => slot.holder))
  }

  play.deal(hands, @trump) else panic("a layout gives each seat the same number of cards")
}

spec fn cards_in(hands: [Cards; 4]) -> Int {
  hands[0].count() + hands[1].count() + hands[2].count() + hands[3].count()
}

// Gives each holder a card of a suit that nobody has yet, from the highest down.
fn hand_out(edit hands: [Cards; 4], suit: Suit, holders: [Seat]) {
  proved require holders.size <= 13
  proved require every seat: Seat, card: Card {
    if hands[Int(seat)].has(card) { card.suit != suit }
  }

  claim cards_in(hands) == cards_in(old hands) + holders.size
  claim every seat: Seat, card: Card {
    if card.suit != suit {
      hands[Int(seat)].has(card) == (old hands)[Int(seat)].has(card)
    }
  }

  ranks = ranks_for(holders)
  for at, rank in ranks {
    invariant cards_in(hands) == cards_in(old hands) + at
    invariant every seat: Seat, card: Card {
      if card.suit == suit and hands[Int(seat)].has(card) { at > 0 and card.rank >= ranks[at - 1] }
    }

    edit hand = hands[Int(holders[at])]
    hand = hand.plus(Card { suit, rank })
  }
}

type Verdict = done(Problem) | unfinished(score: Int)

// Flawed deals score below any problem, but in an order that leads toward one. These are frozen: a
// change gives numbers new deals.
const flawed_score = -100
const hopeless_score = -200

fn judge(start: Position) -> Verdict {
  proved require start.is_start()
  claim if result is :done(posed) { posed.start == start and surprise.is_surprising(posed) }

  posed = pose(start) catch flaw {
    return :unfinished(match flaw {
      :top_winners => flawed_score
      :several_leads(count) => flawed_score - count
      :every_lead_wins => hopeless_score
    })
  }

  if surprise.is_surprising(posed) { :done(posed) } else { :unfinished(surprise.score(posed)) }
}

// The same arguments always give the same problem.
pub fn make(seed: Int, size: HandSize, trump: Suit?) -> Problem {
  claim surprise.is_surprising(result) and result.start.trump == trump
  claim every seat: Seat { result.start.hand(seat).count() == size }

  // The goal is most of the tricks, and a player who leads on instinct doesn't make it.
  claim 2 * result.goal > size
  claim natural_card(result.start, result.start.legal_cards()) is some(obvious)
    and not can_make(result.start.after(obvious), result.goal)

  var rng = random.new(seed)
  loop {
    if climb(edit rng, size, trump) is some(posed) { return posed }
  }
}

// Keeps each swap that's no worse, so that the climb can wander across level ground.
fn climb(edit rng: Rng, size: HandSize, trump: Suit?) -> Problem? {
  claim if result is some(posed) { surprise.is_surprising(posed) and posed.start.trump == trump }
  claim if result is some(posed) { posed.start.tricks_left == size }

  var best = Layout.dealt(edit rng, size, trump), best_score = Int.min_value(), stale = 0
  while stale < patience {
    invariant best.trump == trump and best.slots.size == 4 * size

    stale += 1
    layout = best.swapped(edit rng)
    match judge(layout.position()) {
      :done(posed) => return posed
      :unfinished(score) => {
        if score > best_score { stale = 0 }
        if score >= best_score {
          best = layout
          best_score = score
        }
      }
    }
  }

  none
}
