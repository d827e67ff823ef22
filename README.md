# Win the Last Tricks

This program makes a weekly problem for a card club's notice board. A problem is the last few tricks
of a deal, with all four hands showing. South leads and plays with North, and only one lead wins the
promised tricks against the best defense. The program deals a small ending, solves it, and swaps
cards until that lead is surprising. It prints the problem and its solution, and can save each as a
picture to pin up.

## Making a week's problem

Build the program once, and then ask it for a problem by number:

    stet build
    tmp/main --number 48 --out board

It prints the problem, and then the solution:

    Win the Last Tricks, No. 48
    Made with --number 48 --cards 5 --trumps diamonds

                  North
                  ♠ A 3
                  ♥ -
                  ♦ A
                  ♣ 3 2
    West                        East
    ♠ K                         ♠ Q J
    ♥ A Q 3 2                   ♥ -
    ♦ -                         ♦ -
    ♣ -                         ♣ A K 4
                  South
                  ♠ 2
                  ♥ K 4
                  ♦ 2
                  ♣ Q

    Diamonds are trumps.
    South leads. North and South must win 4 of the 5 tricks against any defense.
    Only one lead succeeds. Which?

    Solution: Lead the ♠2!
    North holds back the ♠A.
    West is handed the lead before South has cashed a winner.

    Main line: 4 tricks
      1. S ♠2     W ♠K     N ♠3!    E ♠J     West wins
      2. W ♥2     N ♣2!    E ♣4     S ♥4     South wins
      3. S ♥K!    W ♥3     N ♣3     E ♠Q     South wins
      4. S ♦2     W ♥Q     N ♦A     E ♣K     North wins
      5. N ♠A     E ♣A     S ♣Q     W ♥A     North wins

The solution goes on to show how each wrong lead is beaten. A "!" marks a play that isn't obvious,
where any other would cost its side a trick.

The run also saves two pictures. Pin up board/problem-48.svg this week, and board/solution-48.svg
next week. For a new problem, choose another number, or leave the number out to get one at random.

One number gives different problems with different cards or trumps, so the text and every picture
have a "Made with" line, which says what to type to get theirs again. Saving a number again replaces
all of its pictures, even if the other options differ.

## Printing

Open a picture in Chromium and print it, with the scale left at its default. It comes out whole on one
upright sheet of A4 or US Letter, with the usual margins or none, and as large as fits, so a long
solution is smaller. Other viewers may need "fit to page".

The pictures ask for Times New Roman or Liberation Serif, and leave room for DejaVu Serif, which often
stands in for them. Wider fonts than that aren't allowed for, and their words may run together.

## Options

| Option | What it sets | Default |
|-|-|-|
| `-n`, `--number` | which problem to make | one at random |
| `-c`, `--cards` | the cards in each hand, from 4 to 8 | 5 |
| `-t`, `--trumps` | `spades`, `hearts`, `diamonds`, `clubs` or `notrump` | chosen by the number |
| `--hint` | whether to cross off a suit | there's no hint |
| `--variations` | whether to answer the other defenses | they're left out |
| `-o`, `--out` | a folder to save the pictures in | nothing is saved |

`--hint` helps newer members with a line such as "Hint: don't lead a club." It crosses off South's
longest suit that the winning lead isn't in. No hint fits if South has only one suit, or if it would
leave only the winning lead, as in No. 428. The run then says so, and still succeeds.

`--variations` answers every other card that West or East could play in the main line, good or bad.
A defense gets just a row in a closing list if North and South play the same card to every trick as
before, and the same player wins it. With `--out`, the answers are also saved on as many pages of A4
as they need, as variations-48-1.svg, variations-48-2.svg and so on. Saving that number again without
`--variations` removes them.

Five cards usually take under a second. Eight usually take several seconds, and now and then over a
minute, since the search has no time limit. The program exits with 2 for a wrong option, and with 1
if it can't save the pictures or print.

## What's proved

These rules are proved for every problem. The proofs start after the options are read, and stop
before the problem is put into words or drawn. A player's cards of one suit count as one if no card
between them is in another hand, even partner's, or is winning the trick. A *top winner* is a card
that neither opponent can outrank in its suit, though it may be ruffed. The *obvious* card is the
program's guess at what a player would try first.

- The problem has the cards and trumps that were asked for. It promises the most tricks that North
  and South can be sure of, which is more than half of them.
- Exactly one lead wins those tricks. It isn't the obvious lead or a top winner, and just playing top
  winners doesn't solve the problem.
- Every line of play follows the rules, and gives each trick to its real winner. The main line wins
  the promised tricks, and every wrong lead has a line that wins fewer.
- After the card that a line tries out, both sides play as well as they can, and a card gets a "!"
  exactly when it isn't the obvious one and any other would cost a trick.
- Each unusual play that the solution points out really happens in the main line.
- The variations answer every other defense exactly once, and win at least the promised tricks.
- The hint is the one described above. It never crosses off the winning lead, and always leaves a
  wrong one.

Two more rules are checked on every run. A problem has to reach a score for surprise, and its hands
have to be the same size, with no card in two of them.

## What's only tested

- The text and the pictures are read back as a member would read them, and compared with a slow,
  separate card player. The tests also look for words that are cut off, covered or faint.
- Printing and both fonts are tried in Chromium. Those tests are skipped on a machine that lacks
  Chromium or the fonts.
- Saving is tried with simulated kills, power losses and disk errors, and with two runs at once.
- Tests alone cover the options, the cards' ranks, which card is the obvious one, what counts as
  surprising, which defenses make no difference, and that the search ends.
- About 130 problems are pinned, so that a new version gives each number the deal that it had.

## Changing the program

Start at src/main.stet, and read NOTES.md for the rules that a change has to keep. The guesses in
src/instinct.stet, the score in src/surprise.stet and the search in src/maker.stet are frozen, since
a change to them gives numbers new deals. To check a change, run `stet prove --thorough` and then
`stet test --thorough --scripts`.
