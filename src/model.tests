// A slow, plain player of cards, written from the spec. It shares no rules with the program.
import ./cards { Card, Seat, Suit }
import ./play { Position }

// Seats are numbered in the order of play, from South's 0.
pub data Table { hands: List<List<Card>>, trump: Suit?, leader: Int, trick: List<Card>, won: Int }

pub const seat_names = ["South", "West", "North", "East"]

pub fn table_of(start: Position) -> Table {
  hands = Seat.all.map(seat => start.hand(seat).list())
  Table { hands, trump: start.trump, leader: 0, trick: [], won: 0 }
}

pub fn Table.turn(self) -> Int { (@leader + @trick.size) % 4 }

pub fn Table.choices(self) -> List<Card> {
  hand = @hands[@turn()]
  following = hand.filter(card => @trick.first()?.suit == card.suit)
  if following.is_empty() { hand } else { following }
}

pub fn Table.after(self, card: Card) -> Table {
  var next = self
  next.hands[@turn()].retain(held => held != card)
  next.trick.push(card)
  if next.trick.size < 4 { return next }

  next.leader = next.winning().0
  if next.leader % 2 == 0 { next.won += 1 }
  next.trick.clear()
  next
}

// The seat and the card that are winning the trick so far.
pub fn Table.winning(self) -> (Int, Card) {
  led = @trick[0].suit
  place = @trick.find_max_by(each => (each.suit == @trump, each.suit == led, each.rank))
    else panic("a trick has cards")
  ((@leader + place) % 4, @trick[place])
}

// Whether East and West hold no higher card of this one's suit.
pub fn Table.outranks_defenders(self, card: Card) -> Bool {
  (@hands[1] + @hands[3]).all(held => held.suit != card.suit or held.rank < card.rank)
}

// Tries every order of play.
pub fn Table.best_result(self) -> Int {
  results = @choices().map(card => @after(card).best_result())
  (if @turn() % 2 == 0 { results.max() } else { results.min() }) else @won
}

// The most tricks that North and South can be sure of by playing a top winner to each, until they
// run out of those or lose the lead. The table has to be between tricks.
pub fn Table.top_tricks(self) -> Int {
  if @leader % 2 == 1 or @choices().is_empty() { return @won }
  @cash_trick(self)
}

fn Table.cash_trick(self, before: Table) -> Int {
  results = @choices().map(card => {
    next = @after(card)
    if not next.trick.is_empty() { return next.cash_trick(before) }
    winning_card = (@trick + [card])[(next.leader - @leader + 4) % 4]
    is_top = before.outranks_defenders(winning_card)
    if next.won > @won and is_top { next.top_tricks() } else { @won }
  })

  (if @turn() % 2 == 0 { results.max() } else { results.min() }) else panic("a trick is under way")
}

// The cards that the player on turn could play, in runs of equivalent ones. They go by suit, and
// then from low to high.
pub fn Table.runs(self) -> List<List<Card>> {
  var others = List<Card>(), runs = List<List<Card>>()
  for seat, hand in @hands {
    if seat != @turn() { others.extend(hand) }
  }

  if not @trick.is_empty() { others.push(@winning().1) }
  for card in @choices().sorted_by(each => (Int(each.suit), each.rank)) {
    is_next = runs.last()?.last() is some(below)
      and below.suit == card.suit
      and not others.any(each => each.suit == card.suit and below.rank < each.rank < card.rank)
    if is_next { runs[runs.size - 1].push(card) } else { runs.push([card]) }
  }

  runs
}

// A defender's equivalent cards, which could have been played `at` some place in a line.
pub data Defense { at: Int, seat: Int, cards: List<Card> }

pub fn Table.other_defenses(self, line: [Card]) -> List<Defense> {
  var table = self, found = List<Defense>()
  for at, card in line {
    seat = table.turn()
    for cards in table.runs() {
      if seat % 2 == 1 and not cards.has(card) { found.push(Defense { at, seat, cards }) }
    }

    table = table.after(card)
  }

  found
}

// South's cards, North's cards and the tricks' winners, in the order of play.
pub fn Table.story(self, line: [Card]) -> (List<Card>, List<Card>, List<Int>) {
  var table = self, south = List<Card>(), north = List<Card>(), winners = List<Int>()
  for card in line {
    if table.turn() == 0 { south.push(card) }
    if table.turn() == 2 { north.push(card) }
    table = table.after(card)
    if table.trick.is_empty() { winners.push(table.leader) }
  }

  (south, north, winners)
}

// The suit that South is told not to lead, unless that would leave no way to go wrong.
pub fn Table.hint(self) -> Suit? {
  (leads, goal) = (@choices(), @best_result())
  winning = leads.filter(lead => @after(lead).best_result() == goal)
  var named: Suit? = none, most = 0
  for suit in [Suit.spades, Suit.hearts, Suit.diamonds, Suit.clubs] {
    held = leads.count(lead => lead.suit == suit)
    if held > most and winning.all(lead => lead.suit != suit) {
      named = suit
      most = held
    }
  }

  if leads.filter(lead => lead.suit != named) == winning { none } else { named }
}
