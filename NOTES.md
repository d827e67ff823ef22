# Notes

## Open questions
- **How small is a small ending?** The spec doesn't say. Each hand has 4 to 8 cards, and 5 unless
  you ask.
- **What is "just playing top winners"?** It's read strictly: a deal is rejected if the goal can be
  made by so much as starting with a top winner, whether South leads it or North plays it to the
  first trick.
- **What is surprising?** The spec doesn't say, so it's a score that a deal has to reach.

## Rules that must always hold
1. Every hand has the same number of cards, and no card is in two hands.
2. Every play shown is a card that the player holds, and follows suit when it can. The highest
   trump wins the trick, or else the highest card of the suit led, and its player leads next.
3. The promised tricks can be won against any defense.
4. Exactly one lead succeeds, counting equivalent neighboring cards as one.
5. Just playing top winners doesn't solve the problem.
6. The main line wins the promised tricks, and every wrong lead comes with a defense that beats it,
   whatever North and South try.
7. The sheet for the notice board shows the deal that was solved, and doesn't give the answer away.
