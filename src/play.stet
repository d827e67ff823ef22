// The rules of card play.
import ./cards { Card, Cards, Seat, Suit, next_seat }

pub type Tricks = Int where 0 <= it <= 13

// A trick that has been led to. `best` is the card that's winning it so far, played by `winner`.
pub data Trick { leader: Seat, led: Suit, best: Card, winner: Seat }

// A moment in the play. The only ways to get one are to deal it and to play a legal card.
pub type Position {
  hands: [Cards; 4],
  pub readonly trump: Suit?,
  pub readonly turn: Seat,
  pub readonly trick: Trick?,
  pub readonly tricks_left: Tricks,  // This counts a trick that's under way.
  pub readonly won: Tricks,          // The tricks that North and South have won.
}
  claim @won + @tricks_left <= 13
  // Everyone has a card for each trick that they haven't played to.
  claim every seat: Seat {
    @hands[Int(seat)].count() == @tricks_left - Int(has_played(@trick, @turn, seat))
  }
  // No card is in two hands.
  claim every a: Seat, b: Seat, card: Card {
    a == b or not (@hands[Int(a)].has(card) and @hands[Int(b)].has(card))
  }
  // The card that's winning the trick has been played.
  claim if @trick is some(trick) {
    has_played(@trick, @turn, trick.winner)
      and every seat: Seat { not @hands[Int(seat)].has(trick.best) }
  }

// How many players come between the leader's turn and this seat's.
fn place_in_trick(leader: Seat, seat: Seat) -> Int { (Int(seat) - Int(leader) + 4) % 4 }

fn has_played(trick: Trick?, turn: Seat, seat: Seat) -> Bool {
  trick is some(open) and place_in_trick(open.leader, seat) < place_in_trick(open.leader, turn)
}

// Starts an ending, with South to lead. The hands are South's, West's, North's and East's. Returns
// none if they differ in size or share a card.
pub fn deal(hands: [Cards; 4], trump: Suit?) -> Position? {
  claim if result is some(start) {
    start.is_start()
      and start.trump == trump
      and every seat: Seat { start.hand(seat) == hands[Int(seat)] }
  }

  [south, west, north, east] = hands
  size = try Tricks.of(south.count())
  if west.count() != size or north.count() != size or east.count() != size { return none }
  if south.overlaps(west) or north.overlaps(east) or south.union(west).overlaps(north.union(east)) {
    return none
  }

  Position { hands, trump, turn: :south, trick: none, tricks_left: size, won: 0 }
}

pub fn Position.is_start(self) -> Bool { @turn == :south and @trick is none and @won == 0 }

pub fn Position.hand(self, seat: Seat) -> Cards { @hands[Int(seat)] }

pub fn Position.has_played(self, seat: Seat) -> Bool { has_played(@trick, @turn, seat) }

// The number of cards that are still to be played.
pub fn Position.cards_left(self) -> Int {
  4 * @tricks_left - if @trick is some(trick) { place_in_trick(trick.leader, @turn) } else { 0 }
}

// A player may play any card that they hold, but has to follow suit if they can.
pub spec fn is_legal(position: Position, card: Card) -> Bool {
  hand = position.hand(position.turn)
  hand.has(card)
    and if position.trick is some(trick) {
      card.suit == trick.led or every held: Card { not (hand.has(held) and held.suit == trick.led) }
    } else {
      true
    }
}

pub fn Position.legal_cards(self) -> Cards {
  claim every card: Card { result.has(card) == is_legal(self, card) }

  // Nobody is left without a card to play.
  claim result.is_empty() == (@tricks_left == 0)

  hand = @hand(@turn)
  trick = @trick else return hand
  following = hand.in_suit(trick.led)
  if following.is_empty() { hand } else { following }
}

// Whether `card` takes the trick from `best`, which is a trump or of the suit led.
pub fn beats(card: Card, best: Card, trump: Suit?) -> Bool {
  if card.suit == best.suit { card.rank > best.rank } else { card.suit == trump }
}

// The position after the player on turn plays this card.
pub fn Position.after(self, card: Card) -> Position {
  proved require is_legal(self, card)
  claim result.cards_left() == @cards_left() - 1
  claim every seat: Seat {
    result.hand(seat) == if seat == @turn { @hand(seat).minus(card) } else { @hand(seat) }
  }

  // Within a trick, play goes round in order, and the suit to follow is that of its first card.
  claim if result.trick is some(trick) {
    result.turn == next_seat(@turn) and trick.led == (@trick?.led else card.suit)
  }

  var hands = @hands
  hands[Int(@turn)] = @hand(@turn).minus(card)
  trick = @trick_with(card)
  if next_seat(@turn) != trick.leader {
    return Position { ..self, hands, turn: next_seat(@turn), trick }
  }

  won = @won + Int(not trick.winner.is_defender())
  Position { ..self, hands, turn: trick.winner, trick: none, tricks_left: @tricks_left - 1, won }
}

// The trick once the player on turn has added this card.
pub fn Position.trick_with(self, card: Card) -> Trick {
  trick = @trick else return Trick { leader: @turn, led: card.suit, best: card, winner: @turn }
  if beats(card, trick.best, @trump) { Trick { ..trick, best: card, winner: @turn } } else { trick }
}

// The highest trump wins, or if there's none, the highest card of the suit led.
pub spec fn wins_trick(card: Card, trick: [Card; 4], trump: Suit?) -> Bool {
  is_trumped = any each in trick { each.suit == trump }
  (if is_trumped { card.suit == trump } else { card.suit == trick[0].suit })
    and every each in trick { each.suit != card.suit or each.rank <= card.rank }
}

// Four cards make a trick, whose winner leads next, and scores it for their side.
pub proof fn trick_goes_to_its_winner(start: Position, a: Card, b: Card, c: Card, d: Card) {
  require start.trick is none, is_legal(start, a), is_legal(start.after(a), b)
  require is_legal(start.after(a).after(b), c), is_legal(start.after(a).after(b).after(c), d)

  spec end = start.after(a).after(b).after(c).after(d)
  claim wins_trick([a, b, c, d][place_in_trick(start.turn, end.turn)], [a, b, c, d], start.trump)
  claim end.won == start.won + if end.turn is :north | :south { 1 } else { 0 }
  claim end.trick is none and end.tricks_left == start.tricks_left - 1 and end.trump == start.trump
}
