Win the Last Tricks, No. 999999
Made with --number 999999 --cards 5 --trumps notrump

              North
              ♠ 2
              ♥ A
              ♦ A
              ♣ K 4
West                        East
♠ -                         ♠ A K
♥ K Q                       ♥ 2
♦ Q 2                       ♦ 4 3
♣ A                         ♣ -
              South
              ♠ 3
              ♥ -
              ♦ K
              ♣ Q 3 2

There are no trumps.
South leads. North and South must win 4 of the 5 tricks against any defense.
Only one lead succeeds. Which?
Hint: don't lead a spade.

Solution: Lead the ♣3 or ♣2!
West is handed the lead before South has cashed a winner.
North has to play the ♣K under West's ♣A.

Main line: 4 tricks
  1. S ♣2     W ♣A     N ♣K!    E ♥2     West wins
  2. W ♦2     N ♦A     E ♦3     S ♦K     North wins
  3. N ♥A!    E ♦4     S ♠3     W ♥Q     North wins
  4. N ♣4     E ♠K     S ♣Q!    W ♦Q     South wins
  5. S ♣3     W ♥K     N ♠2     E ♠A     South wins

♠3? Only 2 tricks
  1. S ♠3     W ♦2     N ♠2     E ♠K     East wins
  2. E ♠A     S ♣2     W ♥Q     N ♣4     East wins
  3. E ♥2     S ♣3     W ♥K     N ♥A     North wins
  4. N ♦A     E ♦3     S ♦K     W ♦Q     North wins
  5. N ♣K     E ♦4     S ♣Q     W ♣A     West wins

♦K? Only 2 tricks
  1. S ♦K     W ♦Q!    N ♦A     E ♦3     North wins
  2. N ♥A     E ♥2     S ♣2     W ♥Q     North wins
  3. N ♠2     E ♠K     S ♠3     W ♦2     East wins
  4. E ♦4     S ♣3     W ♥K     N ♣4     East wins
  5. E ♠A     S ♣Q     W ♣A     N ♣K     East wins

♣Q? Only 3 tricks
  1. S ♣Q     W ♣A     N ♣4     E ♥2     West wins
  2. W ♦2     N ♦A     E ♦3     S ♦K     North wins
  3. N ♣K     E ♦4     S ♣2     W ♥Q     North wins
  4. N ♥A     E ♠K     S ♠3     W ♥K     North wins
  5. N ♠2     E ♠A     S ♣3     W ♦Q     East wins

! marks a play that isn't obvious, where any other would cost its side a trick.
