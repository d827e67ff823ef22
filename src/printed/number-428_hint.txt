Win the Last Tricks, No. 428
Made with --number 428 --cards 5 --trumps notrump

              North
              ♠ A K
              ♥ -
              ♦ K 3
              ♣ 3
West                        East
♠ -                         ♠ 2
♥ K                         ♥ A 3
♦ A Q 2                     ♦ -
♣ J                         ♣ K 4
              South
              ♠ -
              ♥ 2
              ♦ -
              ♣ A Q 5 2

There are no trumps.
South leads. North and South must win 3 of the 5 tricks against any defense.
Only one lead succeeds. Which?

Solution: Lead the ♥2!
West is handed the lead before South has cashed a winner.
North has to throw away the ♠K, a top winner.

Main line: 3 tricks
  1. S ♥2     W ♥K     N ♠K!    E ♥3     West wins
  2. W ♦A     N ♦3     E ♠2     S ♣2     West wins
  3. W ♦2     N ♦K     E ♣4     S ♣5     North wins
  4. N ♠A     E ♣K     S ♣Q     W ♣J     North wins
  5. N ♣3     E ♥A     S ♣A     W ♦Q     South wins

♣2? Only 1 trick
  1. S ♣2     W ♣J     N ♣3     E ♣4     West wins
  2. W ♥K     N ♠K!    E ♥A!    S ♥2     East wins
  3. E ♥3     S ♣5     W ♦2     N ♦3     East wins
  4. E ♠2     S ♣Q     W ♦Q     N ♠A     North wins
  5. N ♦K     E ♣K     S ♣A     W ♦A     West wins

♣5? Only 1 trick
  1. S ♣5     W ♣J     N ♣3     E ♣4     West wins
  2. W ♥K     N ♠K!    E ♥A!    S ♥2     East wins
  3. E ♥3     S ♣2     W ♦2     N ♦3     East wins
  4. E ♠2     S ♣Q     W ♦Q     N ♠A     North wins
  5. N ♦K     E ♣K     S ♣A     W ♦A     West wins

♣Q? Only 2 tricks
  1. S ♣Q     W ♣J     N ♣3     E ♣K     East wins
  2. E ♥3     S ♥2     W ♥K     N ♠K!    West wins
  3. W ♦A     N ♦3     E ♠2     S ♣2     West wins
  4. W ♦2     N ♦K     E ♣4     S ♣5     North wins
  5. N ♠A     E ♥A     S ♣A     W ♦Q     North wins

♣A? Only 2 tricks
  1. S ♣A     W ♣J     N ♣3     E ♣4     South wins
  2. S ♥2     W ♥K     N ♠K!    E ♥A!    East wins
  3. E ♥3     S ♣2     W ♦2     N ♦3     East wins
  4. E ♣K     S ♣5     W ♦Q     N ♦K     East wins
  5. E ♠2     S ♣Q     W ♦A     N ♠A     North wins

! marks a play that isn't obvious, where any other would cost its side a trick.
