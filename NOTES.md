# Notes

## Rules that must always hold
1. Every hand has the same number of cards, and no card is in two hands.
2. Every play shown is a card that the player holds, and follows suit when it can. The highest
   trump wins the trick, or else the highest card of the suit led, and its player leads next.
3. The promised tricks can be won against any defense, and the main line wins them.
4. Exactly one lead succeeds, counting equivalent neighboring cards as one. Every wrong lead comes
   with a defense that beats it, whatever North and South try.
5. Just playing top winners doesn't solve the problem.
6. With `--variations`, every other card that a defender could play in the main line is answered
   exactly once, by legal play that wins at least the promised tricks.
7. The sheet for the notice board shows the deal that was solved, and doesn't give the answer away.
8. The solution and the pages of variations show every line in full, as the text has it, with each
   card under its player and each trick's real leader and winner.
9. Every sentence that explains a solution is true of its main line, and names the right cards and
   players. So a card that's played under an opponent's higher card of its suit, which is winning
   the trick, is never called a top winner.
10. A hint never steers a member away from the winning lead, and the text and the problem's picture
    give the same one.
11. The number, cards and trumps that a sheet gives always make the same deal, lines and "!"s,
    whatever the other options, and from one version to the next.
12. However a run ends, a saved problem has its own solution beside it, all the pages of variations
    that were saved with it, and no other pages of that number.
13. Every picture prints on one sheet, with nothing cut off or covered.

## Other rules

### The deal
- Every suit has at least two cards in the deal. Its high cards run down from the ace, and the rest
  run down to the two.
- An ending is rejected if the goal can be made by so much as starting with a top winner, whether
  South leads it, or North can follow suit or ruff with one on the first trick whatever West plays.
  One card of West's that stops that is enough, even if the main line shows another, as in No. 502.
- The winning lead's first trick has a twist: leading away from a winner, giving up a high card,
  holding back North's winner, or losing the lead with a winner uncashed. Each of the last two needs
  another twist, in that trick or a later one. A winner counts even if a defender would ruff it, as
  in Nos. 24 and 140.
- The score for surprise counts the twists, hard plays by North and South, and wrong leads, most of
  all those that are hard to beat. A longer ending needs a higher score.
- Two numbers can give the same problem, or the same but for the suits. That's common with four cards,
  as in Nos. 1 and 127, and rare with more.

### The solution
- It names all of a lead's equivalents, and its line leads the lowest.
- A line shows one of the best defenses. Among plays that are equally good, each side makes the most
  natural one.
- A "!" is judged against its own line's result, so another card may still make or beat the goal. A
  line's opening lead never has one, since the heading judges it.
- After the first trick's twists, the solution has a sentence for each card of North's or South's
  that gets a "!", that no card left in a defender's hand outranks, and that doesn't beat the cards
  already played to its trick. They come in the order of play, and both kinds count alike as twists.
  - If an opponent's higher card of its suit, trumps included, is winning the trick as it's played,
    the sentence names that card and its player, whoever wins in the end: "South has to play the ♣3
    under East's ♣4."
  - Otherwise it's "South has to throw away the ♣3, a top winner." That covers a discard, a card
    under partner's winning card, and a card that follows suit after a ruff.

### The variations
- A defender's equivalent cards are one defense, and equivalents of the card played aren't another.
  The defenses come in order of their place in the main line, then of suit (♠ ♥ ♦ ♣), and then from
  low to high.
- Another defense's line is the main line up to that point, with the main line's "!"s. Then comes the
  lowest of the equivalent cards, with no "!", and then the best play for both sides. Its heading
  counts all of North's and South's tricks, which may be more than the goal.
- Each page shows the problem's number, its own number, the deal with its winning lead and trumps,
  and the legend. There's at least one page. A line's grid is as large as a wrong lead's, is never
  split between pages, and has a frame around the defender's changed card.

### The hint
- It may cross off trumps. Every card counts toward a suit's length, equivalent or not, and a tie
  goes to the first of ♠ ♥ ♦ ♣.
- It comes straight after the question, and nowhere else. In the picture it's smaller than the
  question, and marks no card.
- If no hint fits, the text and pictures are as without the option. Once the run has saved and
  printed everything, it writes "lasttricks: no hint fits this problem, so try another number if you
  want one" to standard error. No other run does, not even one that has no hint and fails.

### The pictures
- The "Made with" line always gives `--number`, `--cards` and `--trumps`, in that form and order,
  whether they were typed or not, and no other option. It comes straight after the text's title, and
  in small print at the foot of every picture.
- A picture is 840 pixels wide on screen, and has A4's proportions, except that a solution with many
  long lines is longer. In print it keeps its proportions, and is centered.
- Words are given the room that they take in DejaVu Serif, whichever font shows them. To fit, a
  variation's heading and the notes beside its deal take more rows. A long answer or other heading,
  a "10!" and a 10 in a hand of eight get smaller type.
- A legend has two rows, and the second says what a "!" marks, in the same words as the text.

### Saving
- A save replaces or removes only its own number's pictures, and runs that save in one folder take
  turns. A page is a file with just the name that a save gives it, so variations-8-02.svg and a
  folder named variations-8-2.svg are left alone.
- If any picture can't be written, or one that's to go is read-only or a link, all are left as they
  were. A run that stops or meets a disk error later, as it puts them in place, may leave a solution
  or pages with no problem. Saving that number again mends that, and removes any drafts that were
  left, which are named like .lasttricks-8.draft-0.
