Win the Last Tricks, No. 8
Made with --number 8 --cards 4 --trumps clubs

              North
              ♠ A
              ♥ A 4 3
              ♦ -
              ♣ -
West                        East
♠ 2                         ♠ Q
♥ K 2                       ♥ -
♦ -                         ♦ A K
♣ A                         ♣ K
              South
              ♠ K 3
              ♥ Q
              ♦ -
              ♣ 2

Clubs are trumps.
South leads. North and South must win 3 of the 4 tricks against any defense.
Only one lead succeeds. Which?

Solution: Lead the ♣2!
West is handed the lead before South has cashed a winner.
North has to throw away the ♠A, a top winner.

Main line: 3 tricks
  1. S ♣2     W ♣A     N ♠A!    E ♣K     West wins
  2. W ♠2     N ♥3     E ♠Q     S ♠K     South wins
  3. S ♠3     W ♥2     N ♥4     E ♦K     South wins
  4. S ♥Q     W ♥K     N ♥A     E ♦A     North wins

♠3? Only 1 trick
  1. S ♠3     W ♠2     N ♠A     E ♠Q     North wins
  2. N ♥3     E ♦K!    S ♥Q     W ♥K     West wins
  3. W ♥2!    N ♥4     E ♣K     S ♠K     East wins
  4. E ♦A     S ♣2     W ♣A     N ♥A     West wins

♠K? Only 1 trick
  1. S ♠K     W ♠2     N ♠A     E ♠Q     North wins
  2. N ♥3     E ♦K!    S ♥Q     W ♥K     West wins
  3. W ♥2!    N ♥4     E ♣K     S ♠3     East wins
  4. E ♦A     S ♣2     W ♣A     N ♥A     West wins

♥Q? Only 2 tricks
  1. S ♥Q     W ♥2     N ♥3     E ♣K     East wins
  2. E ♠Q     S ♠K     W ♠2     N ♠A     North wins
  3. N ♥A     E ♦K     S ♠3     W ♥K     North wins
  4. N ♥4     E ♦A     S ♣2     W ♣A     West wins

! marks a play that isn't obvious, where any other would cost its side a trick.
