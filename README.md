# Win the Last Tricks

Makes a weekly problem for a card club's notice board: an ending with all four hands showing, in
which only one lead wins the required tricks against the best defense. It deals a small ending,
solves it, and swaps cards until the winning lead is surprising.

## Running it

    stet build                              # writes tmp/main
    tmp/main                                # prints a new problem, and its solution
    tmp/main --number 1 --out board         # also saves board/problem-1.svg and board/solution-1.svg
    tmp/main --number 2 --cards 6 --trumps notrump
    tmp/main --number 1 --hint              # adds "Hint: don't lead a club."
    tmp/main --number 1 --variations        # also answers the other defenses to the winning lead

Pin up the problem this week, and the solution next week. The solution has the diagram, the main
line and a defense to each wrong lead. One number gives different problems with different options, so
the text and every picture say what to type to get theirs again:

    Made with --number 8 --cards 6 --trumps notrump

`--hint` helps newer members by crossing off South's longest suit that the winning lead isn't in. The
hint comes under the question, in the text and in the problem's picture. There's none if South has
only one suit, or if it would leave only the winning lead, as in No. 428. The run still
succeeds, and says on standard error that no hint fits.

`--variations` answers every other card that West or East could play in the main line, good or bad.
Only the main line branches: after the changed card, a variation shows just one of the best defenses.
A defense that changes none of North's or South's cards, and no trick's winner, gets just a row in a
closing list. With `--out`, the answers are also saved as variations-1-1.svg, variations-1-2.svg and
so on, on as many pages of A4 as they need. Saving a number replaces all of its pictures, so a save
without `--variations` removes its pages.

| Option | What it sets | Default |
|-|-|-|
| `-n`, `--number` | which problem to make. The same number and options give the same problem | one at random |
| `-c`, `--cards` | the cards in each hand, from 4 to 8 | 5 |
| `-t`, `--trumps` | `spades`, `hearts`, `diamonds`, `clubs` or `notrump` | chosen by the number |
| `--hint` | whether to cross off a suit | there's no hint |
| `--variations` | whether to answer the other defenses | they're left out |
| `-o`, `--out` | a folder to save the pictures in | nothing is saved |

Five cards usually take under a second. Eight usually take several seconds, and now and then over a
minute. It exits with 2 for a wrong option, and with 1 if it can't save the pictures or print.

## Printing

Open a picture in Chromium and print it, with the scale left at its default. It comes out whole on one
upright sheet of A4 or US Letter, with the usual margins or none, and as large as fits, so a long
solution is smaller. Other viewers may need "fit to page".

The pictures ask for Times New Roman or Liberation Serif, and leave room for DejaVu Serif, which often
stands in for them. Wider fonts than that aren't allowed for, and their words may run together.

## What's proved

These rules hold for every problem that it makes. The proofs start after the options are read, and
stop before the problem is put into words or drawn. In the rules:
- The *goal* is the number of tricks that the problem promises North and South.
- A player's cards of one suit are *equivalent* if no card between them is in another hand or is
  winning the trick. They count as one card, and it's proved that they lead to the same result.
- A *top winner* is a card that no card in an opponent's hand outranks in its suit. It may still be
  ruffed.
- The *obvious* card is the program's guess at what a player would try first (src/instinct.stet).

**The problem**
- It has the number of cards and the trumps that were asked for.
- North and South can make the goal against any defense, and can't be sure of one more trick. The goal
  is more than half of the tricks.
- The solution's lead makes the goal, and no other lead does. It isn't the obvious lead.
- The goal can't be forced by taking one trick after another with top winners.
- The winning lead isn't a top winner. West also has a reply to it after which North can't make the
  goal by following suit or ruffing with a top winner on that trick. The main line may show another
  reply, as in No. 502.

**The lines of play**
- Every play is a card that the player holds, and follows suit when it can. The highest trump wins,
  or else the highest card of the suit led, and its player leads next.
- Each trick has its four plays in order and names its real winner. North's and South's tricks add up
  to the line's result.
- The main line starts with the winning lead, the lowest if it has equivalents, and wins exactly the
  goal. Every wrong lead has a line that wins fewer tricks.
- After the opening lead of those lines, both sides play as well as they can. A card then gets a "!"
  exactly when it isn't the obvious one, and any other would cost its side a trick.

**The explanation**
- Each unusual play that it names, such as holding back a winner or throwing one away, happens in the
  main line.
- When it says that a top winner is thrown away, no opponent is winning the trick with a higher card
  of that suit.
- When it says that a card is played under an opponent's, that opponent is winning the trick with the
  card named, which is higher and of the same suit.

**The variations**
- Every other card that a defender could play in the main line is answered exactly once, and nothing
  else is.
- An answer copies the main line, with its "!"s, up to the changed card. That card is the lowest of
  its equivalents, and has no "!".
- After it, both sides play as well as they can, and "!"s follow the rule above. North and South make
  at least the goal.
- The answers with a line are in order of place in the main line, then suit, then rank. So are those
  in the closing list.

**The hint**
- No lead in the suit that it crosses off makes the goal, and South still has a wrong lead in another
  suit.
- It names South's longest suit that the winning lead isn't in, or the first of ♠ ♥ ♦ ♣ in a tie.
- It's left out only if there's no such suit, or if it would leave no wrong lead.

## What's checked on every run

- A problem has to reach the score for surprise before it's accepted.
- The four hands are the same size, and no card is in two of them. A deal that broke this rule would
  stop the program, and not be shown.

## What's only tested

- **The pictures.** The tests work out what each SVG paints and where (src/page.tests), and read it
  as a club member would (src/reader.tests), without its hidden labels. They check:
  - each hand's place, name, ranks and suits, and the trump marker;
  - that the solution raises just the winning lead, and that the problem singles out no card and
    says nothing but the task, the rules and any hint;
  - that a hint lies between the question and the small print, and is between them in size;
  - each grid's heading, columns, arrows, shading and "!"s, and the legend;
  - that the pages of variations, read in order, give exactly the text's section, with the changed
    card framed, and that each is A4 and has its number, the deal, the lead and the legend;
  - that in Times and in DejaVu Serif, nothing is off the page, no word or suit is covered, tiny or
    faint, and the legend's entries have clear space between them.

  They use no browser. The widths of letters are estimates for Times and measurements for DejaVu
  Serif, and the suits' shapes are compared with copies that were checked by eye. test/fonts.py also
  looks for covered words in Chromium, in the pictures of four problems. It's skipped on a machine
  without Chromium and both fonts.
- **Printing.** test/printing.py prints each kind of picture from Chromium, on both papers and with
  both margins, and measures it in the PDF. It's skipped on a machine without Chromium.
- **The text.** Its hands, lines, headings and sentences are read back in the same way. The main line
  is replayed to check that each sentence of the explanation is true, and names the cards and players
  that the line shows.
- That the text and the picture name the hint's suit, that `--hint` changes nothing else in them, and
  that a run says when no hint fits.
- Which defenses make no difference.
- That the search ends. It has no time limit.
- That every suit has two cards or more, and which ranks they get. Equivalent cards in a deal have
  neighboring ranks.
- Which card is the obvious one, the score for surprise, and that no twist goes unnoticed.
- Saving the files. A saved problem has its own solution and pages beside it, and no other pages of
  its number, after a simulated kill, power loss or disk error, and when two runs save at once. If a
  picture can't be written, all stay as they were.
- The options, and that those on the text and on every picture give the same problem again.
  test/numbers.sh pins the deals, lines and "!"s of about 130 problems, so that a new version keeps
  them.

The tests also compare the solver, the lines, the other defenses, the hint, the rule about top winners
and what's printed and drawn with a slow, separate card player (src/model.tests).
