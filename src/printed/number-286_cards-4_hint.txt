Win the Last Tricks, No. 286
Made with --number 286 --cards 4 --trumps notrump

              North
              ♠ A K 2
              ♥ K
              ♦ -
              ♣ -
West                        East
♠ -                         ♠ 3
♥ A 2                       ♥ -
♦ A K                       ♦ -
♣ -                         ♣ K Q 3
              South
              ♠ -
              ♥ -
              ♦ -
              ♣ A J 10 2

There are no trumps.
South leads. North and South must win 3 of the 4 tricks against any defense.
Only one lead succeeds. Which?

Solution: Lead the ♣J or ♣10!
South leads away from the ♣A, a top winner.
South gives up the ♣10 and keeps the ♣2.

Main line: 3 tricks
  1. S ♣10    W ♥2     N ♥K!    E ♣Q     East wins
  2. E ♠3     S ♣2     W ♦K     N ♠K     North wins
  3. N ♠2     E ♣3     S ♣J     W ♥A     North wins
  4. N ♠A     E ♣K     S ♣A     W ♦A     North wins

♣2? Only 2 tricks
  1. S ♣2     W ♥2     N ♠2     E ♣3     East wins
  2. E ♠3     S ♣10    W ♦K     N ♠K     North wins
  3. N ♠A     E ♣Q     S ♣J     W ♦A!    North wins
  4. N ♥K     E ♣K     S ♣A     W ♥A     West wins

♣A? Only 2 tricks
  1. S ♣A     W ♥2     N ♠2     E ♣3     South wins
  2. S ♣2     W ♦K     N ♥K     E ♣Q     East wins
  3. E ♣K     S ♣10    W ♥A     N ♠K     East wins
  4. E ♠3     S ♣J     W ♦A     N ♠A     North wins

! marks a play that isn't obvious, where any other would cost its side a trick.
