import ./helpers { card_of, cards_of }

test "cards are listed by suit, from the highest down" {
  listed = cards_of("C2 SJ HT SA DQ CK").list()
  expect listed.map(card => "{card}").join(" ") == "♠A ♠J ♥10 ♦Q ♣K ♣2"
}

test "a suit can be cut down to some ranks" {
  hand = cards_of("SA SQ S9 S2 HQ")
  expect hand.in_suit(:spades, 9, 12) == cards_of("SQ S9")
  expect hand.in_suit(:clubs).is_empty()
  expect hand.minus(card_of("SQ")).in_suit(:spades) == cards_of("SA S9 S2")
}

test "a card counts once, however often it's added" (added: List<Card>) {
  var hand = Cards.empty()
  for card in added { hand = hand.plus(card) }
  expect hand.count() == Set.of(added).size
  expect hand.list().size == hand.count()
}
