Win the Last Tricks, No. 11
Made with --number 11 --cards 5 --trumps spades

              North
              ♠ K Q
              ♥ 2
              ♦ K J
              ♣ -
West                        East
♠ -                         ♠ 2
♥ K                         ♥ A
♦ A                         ♦ 2
♣ A K 4                     ♣ 3 2
              South
              ♠ A
              ♥ -
              ♦ Q 4 3
              ♣ Q

Spades are trumps.
South leads. North and South must win 4 of the 5 tricks against any defense.
Only one lead succeeds. Which?
Hint: don't lead a spade.

Solution: Lead the ♦4 or ♦3!
West is handed the lead before South has cashed a winner.
North has to play the ♦K under West's ♦A.

Main line: 4 tricks
  1. S ♦3     W ♦A     N ♦K!    E ♦2     West wins
  2. W ♣4     N ♠Q     E ♣2     S ♣Q     North wins
  3. N ♠K     E ♠2     S ♠A     W ♥K     South wins
  4. S ♦Q!    W ♣K     N ♦J     E ♣3     South wins
  5. S ♦4     W ♣A     N ♥2     E ♥A     South wins

♠A? Only 3 tricks
  1. S ♠A     W ♣4     N ♠Q     E ♠2     South wins
  2. S ♦3     W ♦A     N ♦J     E ♦2     West wins
  3. W ♥K     N ♥2     E ♥A     S ♣Q     East wins
  4. E ♣2     S ♦4     W ♣K     N ♠K     North wins
  5. N ♦K     E ♣3     S ♦Q     W ♣A     North wins

♦Q? Only 3 tricks
  1. S ♦Q     W ♦A     N ♦J     E ♦2     West wins
  2. W ♣K!    N ♠Q     E ♣2     S ♣Q     North wins
  3. N ♠K     E ♠2     S ♠A     W ♣4     South wins
  4. S ♦3     W ♥K     N ♦K     E ♣3     North wins
  5. N ♥2     E ♥A     S ♦4     W ♣A     East wins

♣Q? Only 3 tricks
  1. S ♣Q     W ♣K!    N ♠Q     E ♣2     North wins
  2. N ♥2     E ♥A     S ♠A     W ♥K     South wins
  3. S ♦3     W ♦A     N ♦J     E ♦2     West wins
  4. W ♣4     N ♠K     E ♣3     S ♦4     North wins
  5. N ♦K     E ♠2     S ♦Q     W ♣A     East wins

! marks a play that isn't obvious, where any other would cost its side a trick.
