Win the Last Tricks, No. 4
Made with --number 4 --cards 6 --trumps notrump

              North
              ♠ 3 2
              ♥ A K
              ♦ -
              ♣ Q J
West                        East
♠ Q                         ♠ A 5
♥ 2                         ♥ 3
♦ Q                         ♦ K 3 2
♣ A 3 2                     ♣ -
              South
              ♠ K J 4
              ♥ -
              ♦ A 4
              ♣ K

There are no trumps.
South leads. North and South must win 4 of the 6 tricks against any defense.
Only one lead succeeds. Which?
Hint: don't lead a diamond.

Solution: Lead the ♠K!
South gives up the ♠K and keeps the ♠4.
East is handed the lead before South has cashed a winner.
North has to throw away the ♥K, a top winner.
North has to throw away the ♥A, a top winner.

Main line: 4 tricks
  1. S ♠K     W ♠Q     N ♠2     E ♠A     East wins
  2. E ♦2     S ♦A     W ♦Q     N ♠3     South wins
  3. S ♠J     W ♥2     N ♥K!    E ♠5     South wins
  4. S ♠4     W ♣2     N ♥A!    E ♦3     South wins
  5. S ♣K!    W ♣A     N ♣J     E ♥3     West wins
  6. W ♣3     N ♣Q     E ♦K     S ♦4     North wins

♠4? Only 3 tricks
  1. S ♠4     W ♠Q     N ♠2     E ♠5     West wins
  2. W ♣A     N ♣J     E ♦2     S ♣K     West wins
  3. W ♥2     N ♥K     E ♥3     S ♦4     North wins
  4. N ♣Q     E ♦3     S ♠J     W ♣2     North wins
  5. N ♥A     E ♦K     S ♠K     W ♦Q     North wins
  6. N ♠3     E ♠A     S ♦A     W ♣3     East wins

♠J? Only 3 tricks
  1. S ♠J     W ♠Q     N ♠2     E ♠5     West wins
  2. W ♣A     N ♣J     E ♦2     S ♣K     West wins
  3. W ♥2     N ♥K     E ♥3     S ♠4     North wins
  4. N ♣Q     E ♦3     S ♦4     W ♣2     North wins
  5. N ♥A     E ♦K     S ♠K     W ♦Q     North wins
  6. N ♠3     E ♠A     S ♦A     W ♣3     East wins

♦4? Only 3 tricks
  1. S ♦4     W ♦Q     N ♠2     E ♦2     West wins
  2. W ♣A     N ♣J     E ♥3     S ♣K     West wins
  3. W ♥2     N ♥K     E ♦3     S ♠4     North wins
  4. N ♣Q     E ♠5     S ♠J     W ♣2     North wins
  5. N ♥A     E ♦K     S ♠K     W ♣3     North wins
  6. N ♠3     E ♠A     S ♦A     W ♠Q     East wins

♦A? Only 3 tricks
  1. S ♦A     W ♦Q     N ♠2     E ♦2     South wins
  2. S ♦4     W ♥2     N ♠3     E ♦K     East wins
  3. E ♦3     S ♣K!    W ♣2     N ♣J     East wins
  4. E ♠A     S ♠4     W ♠Q     N ♣Q     East wins
  5. E ♥3     S ♠J     W ♣3     N ♥K     North wins
  6. N ♥A     E ♠5     S ♠K     W ♣A     North wins

♣K? Only 3 tricks
  1. S ♣K     W ♣A     N ♣J     E ♦2     West wins
  2. W ♠Q     N ♠2     E ♠A     S ♠4     East wins
  3. E ♦3     S ♦A     W ♦Q     N ♠3     South wins
  4. S ♠J     W ♥2     N ♣Q     E ♠5     South wins
  5. S ♠K     W ♣2     N ♥K     E ♥3     South wins
  6. S ♦4     W ♣3     N ♥A     E ♦K     East wins

! marks a play that isn't obvious, where any other would cost its side a trick.
