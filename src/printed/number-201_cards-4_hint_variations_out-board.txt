Win the Last Tricks, No. 201
Made with --number 201 --cards 4 --trumps notrump

              North
              ♠ J
              ♥ -
              ♦ -
              ♣ A K Q
West                        East
♠ 5                         ♠ K 3 2
♥ A K                       ♥ -
♦ -                         ♦ A
♣ 2                         ♣ -
              South
              ♠ A Q 4
              ♥ -
              ♦ 2
              ♣ -

There are no trumps.
South leads. North and South must win 3 of the 4 tricks against any defense.
Only one lead succeeds. Which?

Solution: Lead the ♦2!
East is handed the lead before South has cashed a winner.
North has to throw away the ♣Q, a top winner.

Main line: 3 tricks
  1. S ♦2     W ♣2     N ♣Q!    E ♦A     East wins
  2. E ♠2     S ♠4!    W ♠5     N ♠J     North wins
  3. N ♣K     E ♠3     S ♠Q     W ♥K     North wins
  4. N ♣A     E ♠K     S ♠A     W ♥A     North wins

♠4? Only 2 tricks
  1. S ♠4     W ♠5     N ♠J     E ♠K     East wins
  2. E ♦A     S ♦2     W ♣2     N ♣Q     East wins
  3. E ♠2     S ♠Q     W ♥K     N ♣K     South wins
  4. S ♠A     W ♥A     N ♣A     E ♠3     South wins

♠Q? Only 2 tricks
  1. S ♠Q     W ♠5     N ♠J     E ♠K     East wins
  2. E ♦A     S ♦2     W ♣2     N ♣Q     East wins
  3. E ♠2     S ♠4     W ♥K     N ♣K     South wins
  4. S ♠A     W ♥A     N ♣A     E ♠3     South wins

♠A? Only 2 tricks
  1. S ♠A     W ♠5     N ♠J     E ♠2     South wins
  2. S ♦2     W ♣2     N ♣Q     E ♦A     East wins
  3. E ♠K     S ♠4     W ♥K     N ♣K     East wins
  4. E ♠3     S ♠Q     W ♥A     N ♣A     South wins

Other defenses to the winning lead

If East leads the ♠K to trick 2: 3 tricks
  1. S ♦2     W ♣2     N ♣Q!    E ♦A     East wins
  2. E ♠K     S ♠A     W ♠5     N ♠J     South wins
  3. S ♠4     W ♥K     N ♣K     E ♠2     South wins
  4. S ♠Q     W ♥A     N ♣A     E ♠3     South wins

It makes no difference if:
  West plays the ♠5 to trick 1
  West plays the ♥A or ♥K to trick 1
  East plays the ♠K to trick 3

! marks a play that isn't obvious, where any other would cost its side a trick.
