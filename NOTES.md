# Notes

## Open questions
None.

## Rules that must always hold
1. Every hand has the same number of cards, and no card is in two hands.
2. Every play shown is a card that the player holds, and follows suit when it can. The highest
   trump wins the trick, or else the highest card of the suit led, and its player leads next.
3. The promised tricks can be won against any defense.
4. Exactly one lead succeeds, counting equivalent neighboring cards as one.
5. Just playing top winners doesn't solve the problem.
6. The main line wins the promised tricks, and every wrong lead comes with a defense that beats it,
   whatever North and South try.
7. The sheet for the notice board shows the deal that was solved, and doesn't give the answer away.
8. The solution shows every line in full, with each card under its player and each trick's real
   leader and winner.
9. A solution never calls a card a top winner when it's played under an opponent's higher card of its
   suit that is winning the trick.
10. Every sentence that explains a solution is true of its main line, and names the right cards and
    players.
11. The same number and options give the same deal, lines and "!"s from one version to the next.
12. However a run ends, a saved problem has its own solution beside it, all the pages of variations
    that were saved with it, and no other pages of that number.
13. With `--variations`, every other card that a defender could play in the main line is answered
    exactly once, by legal play that wins at least the promised tricks.
14. The pages of variations show every answer in full, as the text has it.
15. A hint never steers a member away from the winning lead.
16. The text and the problem's picture give the same hint.
17. A number has the same deal, solution and variations with a hint as without.
18. The options on a sheet make that same problem again.
19. Every picture prints on one sheet, with nothing cut off or covered.

## Other rules
- Each hand has 4 to 8 cards, and 5 unless you ask.
- South always leads, and plays with North. The goal is the most tricks that they can be sure of, and
  is always more than half of those left.
- Two cards in one hand are equivalent if no other hand, even partner's, has a card between them.
  During a trick, the card that's winning it separates them too. The solution names all of a lead's
  equivalents, and its line leads the lowest.
- A top winner is a card that neither opponent can outrank in its suit.
- An ending is rejected if the goal can be made by so much as starting with a top winner, whether
  South leads it, or North can follow suit or ruff with one on the first trick whatever West plays.
  It's kept if West has some card that stops that, even if North does play a top winner to the main
  line's first trick, as in No. 502.
- The score decides what is surprising: a deal has to reach it to be accepted.
- The winning lead is never the one that a player would reach for first. Its first trick has a twist:
  leading away from a winner, giving up a high card, holding back North's winner, or losing the lead
  with a winner uncashed. Each of the last two needs another twist, in that trick or a later one.
- Keeping back a top winner is a twist even if a defender would ruff it, as in Nos. 24 and 140.
- After the first trick's twists, the solution has a sentence for each card of North's or South's
  that gets a "!", that no card left in a defender's hand outranks, and that doesn't beat the cards
  already played to its trick. They come in the order of play, in the text and in the picture.
  - If an opponent's higher card of its suit, trumps included, is winning the trick as it's played,
    the sentence names that card and its player, whoever wins in the end: "South has to play the ♣3
    under East's ♣4."
  - Otherwise it's "South has to throw away the ♣3, a top winner." That covers a discard, a card
    under partner's winning card, and a card that follows suit after a ruff.
- The score counts the first trick's twists, both kinds of card above alike, hard plays by North and
  South, and wrong leads, most of all those that are hard to beat. A longer ending needs a higher
  score.
- A line shows one of the best defenses. Among plays that are equally good, each side makes the most
  natural one.
- A "!" marks a play that's the only one to get the line's result, counting equivalent cards as one,
  and that isn't the natural one. A line's opening lead never has one, since the heading judges it.
  So every legend says that it marks "a play that isn't obvious, where any other would cost its side
  a trick", though another card may still make or beat the goal.
- Wherever West or East plays in the main line, each other legal card is another defense, good or
  bad. Equivalent cards count as one, and equivalents of the card played don't count. They come in
  order of their place in the main line, then of suit (♠ ♥ ♦ ♣), and then from low to high.
- Another defense's line is the main line up to that point, with the main line's "!"s. Then comes the
  lowest of the equivalent cards, with no "!", and then the best play for both sides. Its heading
  counts all of North's and South's tricks, which may be more than the goal.
- A defense makes no difference if North and South play the same card to every trick as in the main
  line, and the same player wins it. It gets just a row, in a list after the other defenses' lines.
- Each page of variations shows the problem's number, its own number, the deal with its winning lead
  and trumps, and the legend. There's at least one page. A line's grid is as large as a wrong lead's,
  is never split between pages, and has a frame around the defender's changed card.
- A hint crosses off the suit in which South has the most cards, of those that the winning lead isn't
  in, even if it's trumps. Every card counts, equivalent or not, and a tie goes to the first of
  ♠ ♥ ♦ ♣.
- There's no hint if South has only one suit, or if it would leave only the winning lead and its
  equivalents. The text and pictures are then as without the option, and the run exits with 0. Once it
  has saved and printed everything, it writes "lasttricks: no hint fits this problem, so try another
  number if you want one" to standard error. No other run does, not even one that has no hint and
  fails.
- The hint comes straight after the question, in the text and in the problem's picture, where it's
  smaller than the question and marks no card. The solution and the variations don't mention it.
- The "Made with" line always gives `--number`, `--cards` and `--trumps`, in that form and order,
  whether they were typed or not, and no other option. It comes straight after the text's title, and
  in small print at the foot of every picture.
- Every suit has at least two cards in the deal. Its high cards run down from the ace, and the rest
  run down to the two.
- Two numbers can give the same problem, or the same but for the suits. That's common with four cards,
  as in Nos. 1 and 127, and rare with more.
- Saving a number again replaces all of that number's pictures, even if the other options differ. The
  pages of an earlier save go, even if this one has fewer or none, and other files are untouched.
- A page is a file with just the name that a save gives it, so variations-8-02.svg and a folder named
  variations-8-2.svg aren't pages.
- If any picture can't be written, all are left as they were. So they are if one that's to be replaced
  or removed is read-only or a link.
- Once all are written, a run that stops or meets a disk error while it's putting them in place may
  leave a solution or pages with no problem. Saving that number again mends that, and removes any
  drafts that were left, which are named like .lasttricks-8.draft-0.
- Runs that save in the same folder take turns.
- Every picture has A4's proportions, but a solution with many long lines gets a longer page. A page
  of variations never does.
- Words are given the room that they take in DejaVu Serif, whichever font shows them. To fit, a
  variation's heading and the notes beside its deal take more rows. A long answer or other heading,
  a "10!" and a 10 in a hand of eight get smaller type.
- A legend has two rows, and the second is for the "!".
- Printed from Chromium, a picture keeps its proportions, and is centered on one sheet and as large as
  fits inside the margins. On screen it's 840 pixels wide.
