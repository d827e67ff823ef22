// Seats, cards and sets of cards.

// The seats, in the order of play.
pub table Seat | title: Str {
  south        | "South"
  west         | "West"
  north        | "North"
  east         | "East"
}

// The player who plays after this one.
pub table next_seat(seat: Seat) -> Seat {
  :south => :west
  :west  => :north
  :north => :east
  :east  => :south
}

pub fn partner(seat: Seat) -> Seat { next_seat(next_seat(seat)) }

// North and South try for the goal, and East and West defend.
pub fn Seat.is_defender(self) -> Bool { self is :west | :east }

pub table Suit | symbol: Str | title: Str {
  spades       | "♠"         | "Spades"
  hearts       | "♥"         | "Hearts"
  diamonds     | "♦"         | "Diamonds"
  clubs        | "♣"         | "Clubs"
}

pub type Rank = Int where 2 <= it <= 14
pub const ace = 14

pub data Card { suit: Suit, rank: Rank }

pub fn rank_text(rank: Rank) -> Text {
  match rank {
    14 => "A"
    13 => "K"
    12 => "Q"
    11 => "J"
    else => "{rank}"
  }
}

Card is Shown {
  fn text(self) -> Text { "{@suit.symbol}{rank_text(@rank)}" }
}

// A set of cards. Each suit has 16 bits, in which a card's bit is its rank.
pub type Cards { bits: u64 }
  claim (@bits & ~whole_pack) == 0

const whole_pack: u64 = 0x7ffc_7ffc_7ffc_7ffc

fn bit_of(card: Card) -> u64 { u64(1) << (16 * Int(card.suit) + card.rank) }

fn card_at(bit: Int) -> Card { Card { suit: Suit.all[bit / 16], rank: bit % 16 } }

pub fn Cards.empty() -> Cards {
  claim every card: Card { not result.has(card) }
  claim result.count() == 0

  Cards { bits: 0 }
}

pub fn Cards.has(self, card: Card) -> Bool { (@bits & bit_of(card)) != 0 }

pub fn Cards.count(self) -> Int { @bits.count_ones() }

pub fn Cards.is_empty(self) -> Bool {
  claim result == every card: Card { not @has(card) }
  claim result == (@count() == 0)

  prove if @bits != 0 { @first() is some(card) and @has(card) }
  @bits == 0
}

// The lowest card of the first suit that has any.
pub fn Cards.first(self) -> Card? {
  claim if result is some(card) {
    @has(card)
  } else {
    every card: Card { not @has(card) }
  }

  claim if result is some(lowest) {
    every card: Card {
      not (@has(card) and card.suit == lowest.suit and card.rank < lowest.rank)
    }
  }

  claim if result is some(lowest) {
    every card: Card { not (@has(card) and Int(card.suit) < Int(lowest.suit)) }
  }

  if @bits == 0 { none } else { card_at(@bits.trailing_zeros()) }
}

// The highest card of the last suit that has any.
pub fn Cards.last(self) -> Card? {
  claim if result is some(card) {
    @has(card)
  } else {
    every card: Card { not @has(card) }
  }

  claim if result is some(highest) {
    every card: Card {
      not (@has(card) and card.suit == highest.suit and card.rank > highest.rank)
    }
  }

  if @bits == 0 { none } else { card_at(63 - @bits.leading_zeros()) }
}

pub fn Cards.plus(self, added: Card) -> Cards {
  claim every card: Card { result.has(card) == (@has(card) or card == added) }
  claim if not @has(added) { result.count() == @count() + 1 }

  Cards { bits: @bits | bit_of(added) }
}

pub fn Cards.minus(self, removed: Card) -> Cards {
  claim every card: Card { result.has(card) == (@has(card) and card != removed) }
  claim if @has(removed) { result.count() == @count() - 1 }

  Cards { bits: @bits & ~bit_of(removed) }
}

pub fn Cards.union(self, other: Cards) -> Cards {
  claim every card: Card { result.has(card) == (@has(card) or other.has(card)) }

  Cards { bits: @bits | other.bits }
}

pub fn Cards.without(self, other: Cards) -> Cards {
  claim every card: Card { result.has(card) == (@has(card) and not other.has(card)) }

  Cards { bits: @bits & ~other.bits }
}

pub fn Cards.overlaps(self, other: Cards) -> Bool {
  claim if not result {
    every card: Card { not (@has(card) and other.has(card)) }
  }

  (@bits & other.bits) != 0
}

// The cards of one suit whose ranks are from `low` to `high`.
pub fn Cards.in_suit(self, suit: Suit, low: Rank = 2, high: Rank = ace) -> Cards {
  claim every card: Card {
    result.has(card) == (@has(card) and card.suit == suit and low <= card.rank <= high)
  }

  ranks = ((u64(2) << high) - 1) & ~((u64(1) << low) - 1)
  Cards { bits: @bits & (ranks << (16 * Int(suit))) }
}

// The cards as a player sorts them: by suit, and then from the highest down.
pub fn Cards.list(self) -> List<Card> {
  claim every card: Card { result.has(card) == @has(card) }

  var listed = List<Card>(), left = self
  while left.first() is some(card) {
    invariant every each: Card { @has(each) == (listed.has(each) or left.has(each)) }

    listed.push(card)
    left = left.minus(card)
  }

  listed.sorted_by(card => (Int(card.suit), -card.rank))
}
