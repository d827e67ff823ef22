Win the Last Tricks, No. 13
Made with --number 13 --cards 5 --trumps diamonds

              North
              ♠ A J
              ♥ -
              ♦ -
              ♣ A Q 3
West                        East
♠ Q 4                       ♠ 3 2
♥ -                         ♥ A K
♦ A                         ♦ 2
♣ K 4                       ♣ -
              South
              ♠ K
              ♥ 3 2
              ♦ K
              ♣ 2

Diamonds are trumps.
South leads. North and South must win 4 of the 5 tricks against any defense.
Only one lead succeeds. Which?
Hint: don't lead a heart.

Solution: Lead the ♦K!
West is handed the lead before South has cashed a winner.
North has to throw away the ♠A, a top winner.

Main line: 4 tricks
  1. S ♦K     W ♦A     N ♠A!    E ♦2     West wins
  2. W ♠4     N ♠J     E ♠2     S ♠K     South wins
  3. S ♣2!    W ♣4     N ♣Q     E ♠3     North wins
  4. N ♣A     E ♥K     S ♥2     W ♣K     North wins
  5. N ♣3     E ♥A     S ♥3     W ♠Q     North wins

♠K? Only 3 tricks
  1. S ♠K     W ♠4     N ♠J     E ♠2     South wins
  2. S ♦K!    W ♦A     N ♣3     E ♦2     West wins
  3. W ♠Q!    N ♠A     E ♠3     S ♥2     North wins
  4. N ♣A     E ♥K     S ♣2     W ♣4     North wins
  5. N ♣Q     E ♥A     S ♥3     W ♣K     West wins

♥3 or ♥2? Only 1 trick
  1. S ♥2     W ♠4     N ♣3     E ♥K     East wins
  2. E ♥A     S ♥3     W ♠Q!    N ♣Q     East wins
  3. E ♠2     S ♠K     W ♦A     N ♠J     West wins
  4. W ♣4     N ♣A     E ♦2     S ♣2     East wins
  5. E ♠3     S ♦K     W ♣K     N ♠A     South wins

♣2? Only 1 trick
  1. S ♣2     W ♣4     N ♣3     E ♦2!    East wins
  2. E ♥K     S ♥2     W ♠4     N ♠J     East wins
  3. E ♥A     S ♥3     W ♠Q     N ♣Q     East wins
  4. E ♠2     S ♠K     W ♦A     N ♠A     West wins
  5. W ♣K     N ♣A     E ♠3     S ♦K     South wins

! marks a play that isn't obvious, where any other would cost its side a trick.
