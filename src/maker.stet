// Deals small endings, and swaps their cards until one is a surprising problem.
import random { Rng }
import ./cards { Card, Cards, Seat, Suit, ace }
import ./play { Position }
import ./problem { Problem, pose }
import ./surprise

pub type HandSize = Int where 4 <= it <= 8, "has to be from 4 to 8"

// A climb that has gone this many swaps without getting better is given up for a fresh deal.
const patience = 300

// Only the order of a suit's cards matters to the play, so a layout leaves their ranks open. It
// lists each suit's cards from the highest down.
type Layout { slots: List<Slot>, trump: Suit? }
type Slot { suit: Suit, holder: Seat }

// Takes cards from a shuffled pack, and gives the same number to each seat.
fn Layout.dealt(edit rng: Rng, size: HandSize, trump: Suit?) -> Layout {
  pack = List.filled_by(52, at => Suit.all[at % 4])
  loop {
    suits = rng.sample(pack, 4 * size)

    // A suit with fewer cards would hardly be in play, least of all as trumps.
    if Suit.all.all(suit => suits.count(each => each == suit) >= 2) {
      var slots =
        List.filled_by(suits.size, at => Slot { suit: suits[at], holder: Seat.all[at % 4] })
      rng.shuffle(edit slots)
      return Layout { slots, trump }
    }
  }
}

// Has two players exchange a card.
fn Layout.swapped(self, edit rng: Rng) -> Layout {
  var slots = @slots
  loop {
    a = rng.below(slots.size)
    b = rng.below(slots.size)
    if slots[a].holder != slots[b].holder {
      slots[a].holder = @slots[b].holder
      slots[b].holder = @slots[a].holder
      return Layout { ..self, slots }
    }
  }
}

// Ranks a suit as composers do, with the high cards running down from the ace and the rest down to
// the two. The gap never falls inside one player's run, so equals look like equals.
fn ranks_for(holders: [Seat]) -> List<Int> {
  var high = holders.size.ceil_div(2)
  while high < holders.size and holders[high] == holders[high - 1] { high += 1 }
  List.filled_by(holders.size, at => if at < high { ace - at } else { holders.size - at + 1 })
}

fn Layout.position(self) -> Position {
  claim result.is_start() and result.trump == @trump

  var hands = [Cards.empty(); 4]
  for suit in Suit.all {
    holders = @slots.filter(slot => slot.suit == suit).map(slot => slot.holder)
    for at, rank in ranks_for(holders) {
      edit hand = hands[Int(holders[at])]
      hand = hand.plus(Card { suit, rank })
    }
  }

  play.deal(hands, @trump) else panic("a layout gives each seat the same number of cards")
}

type Verdict = done(Problem) | unfinished(score: Int)

// Flawed deals score below any problem, but in an order that leads toward one.
fn judge(start: Position) -> Verdict {
  proved require start.is_start()
  claim if result is :done(posed) { posed.start == start and surprise.is_surprising(posed) }

  posed = pose(start) catch flaw {
    return :unfinished(match flaw {
      :top_winners => -100
      :several_leads(count) => -100 - count
      :every_lead_wins => -200
    })
  }

  if surprise.is_surprising(posed) { :done(posed) } else { :unfinished(surprise.score(posed)) }
}

// The same arguments always give the same problem.
pub fn make(seed: Int, size: HandSize, trump: Suit?) -> Problem {
  claim surprise.is_surprising(result) and result.start.trump == trump

  var rng = random.new(seed)
  loop {
    if climb(edit rng, size, trump) is some(posed) { return posed }
  }
}

// Keeps each swap that's no worse, so that the climb can wander across level ground.
fn climb(edit rng: Rng, size: HandSize, trump: Suit?) -> Problem? {
  claim if result is some(posed) { surprise.is_surprising(posed) and posed.start.trump == trump }

  var best = Layout.dealt(edit rng, size, trump), best_score = Int.min_value(), stale = 0
  while stale < patience {
    invariant best.trump == trump

    stale += 1
    layout = best.swapped(edit rng)
    match judge(layout.position()) {
      :done(posed) => return posed
      :unfinished(score) => {
        if score > best_score { stale = 0 }
        if score >= best_score {
          best = layout
          best_score = score
        }
      }
    }
  }

  none
}
