// A slow, plain player of cards, written from the spec. It shares no rules with the program.
import ./cards { Card, Seat, Suit }
import ./play { Position }

// Seats are numbered in the order of play, from South's 0.
pub data Table { hands: List<List<Card>>, trump: Suit?, leader: Int, trick: List<Card>, won: Int }

pub fn table_of(start: Position) -> Table {
  hands = Seat.all.map(seat => start.hand(seat).list())
  Table { hands, trump: start.trump, leader: 0, trick: [], won: 0 }
}

pub fn Table.turn(self) -> Int { (@leader + @trick.size) % 4 }

pub fn Table.choices(self) -> List<Card> {
  hand = @hands[@turn()]
  following = hand.filter(card => @trick.first()?.suit == card.suit)
  if following.is_empty() { hand } else { following }
}

pub fn Table.after(self, card: Card) -> Table {
  var next = self
  next.hands[@turn()].retain(held => held != card)
  next.trick.push(card)
  if next.trick.size < 4 { return next }

  next.leader = next.winning().0
  if next.leader % 2 == 0 { next.won += 1 }
  next.trick.clear()
  next
}

// The seat and the card that are winning the trick so far.
pub fn Table.winning(self) -> (Int, Card) {
  led = @trick[0].suit
  place = @trick.find_max_by(each => (each.suit == @trump, each.suit == led, each.rank))
    else panic("a trick has cards")
  ((@leader + place) % 4, @trick[place])
}

// Whether East and West hold no higher card of this one's suit.
pub fn Table.outranks_defenders(self, card: Card) -> Bool {
  (@hands[1] + @hands[3]).all(held => held.suit != card.suit or held.rank < card.rank)
}

// Tries every order of play.
pub fn Table.best_result(self) -> Int {
  results = @choices().map(card => @after(card).best_result())
  (if @turn() % 2 == 0 { results.max() } else { results.min() }) else @won
}

// The most tricks that North and South can be sure of by playing a top winner to each, until they
// run out of those or lose the lead. The table has to be between tricks.
pub fn Table.top_tricks(self) -> Int {
  if @leader % 2 == 1 or @choices().is_empty() { return @won }
  @cash_trick(self)
}

fn Table.cash_trick(self, before: Table) -> Int {
  results = @choices().map(card => {
    next = @after(card)
    if not next.trick.is_empty() { return next.cash_trick(before) }
    winning_card = (@trick + [card])[(next.leader - @leader + 4) % 4]
    is_top = before.outranks_defenders(winning_card)
    if next.won > @won and is_top { next.top_tricks() } else { @won }
  })

  (if @turn() % 2 == 0 { results.max() } else { results.min() }) else panic("a trick is under way")
}
