# Win the Last Tricks

Makes a weekly problem for a card club's notice board: an ending with all four hands showing, in
which only one lead wins the required tricks against the best defense. It deals a small ending,
solves it, and swaps cards until the winning lead is surprising.

## Running it

    stet build                              # writes tmp/main
    tmp/main                                # prints a new problem, and its solution
    tmp/main --number 1 --out board         # also saves board/problem-1.svg and board/solution-1.svg
    tmp/main --number 2 --cards 6 --trumps notrump

Pin up the problem this week, and the solution next week. The solution has the diagram, the main
line and a defense to each wrong lead.

| Option | What it sets | Default |
|-|-|-|
| `-n`, `--number` | which problem to make. The same number and options give the same problem | one at random |
| `-c`, `--cards` | the cards in each hand, from 4 to 8 | 5 |
| `-t`, `--trumps` | `spades`, `hearts`, `diamonds`, `clubs` or `notrump` | chosen by the number |
| `-o`, `--out` | a folder to save the two pictures in | nothing is saved |

Five cards usually take under a second, and eight take from a second to a minute. It exits with 2
for a wrong option, and with 1 if it can't save the pictures.

## What's proved

For every problem that it makes:
- The hands are the same size, and no card is in two of them.
- Every play in a line is a card that the player holds, and follows suit when it can. The highest
  trump wins, or else the highest card of the suit led, and its player leads next.
- North and South can win the promised tricks against any defense, and can't be sure of one more.
- The lead in the solution does that, and no other lead does, counting equivalent neighboring cards
  as one. Such cards always lead to the same result.
- The goal can't be made by leading a top winner, or by a lead on which North plays a top winner
  whatever West does. Any run of top winners would have to start in one of those ways.
- The main line ends with exactly the promised tricks. There's a defense to every wrong lead, which
  ends with fewer. After the lead, neither side could have done better at any point of a line.

## What's only tested

- That the text and the pictures show the deal and the lines that were proved, and that the problem's
  picture doesn't single out the answer.
- That the search ends, with hands of the size that was asked for. It has no time limit.
- The score for surprise, the sentences that explain it, and which plays get a "!". Each problem is
  checked against that score before it's accepted.
- The options, and saving the files.

The tests also compare the solver, the lines and the rule about top winners with a slow, separate
card player (src/model.tests).
