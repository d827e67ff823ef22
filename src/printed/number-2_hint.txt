Win the Last Tricks, No. 2
Made with --number 2 --cards 5 --trumps spades

              North
              ♠ -
              ♥ -
              ♦ A 3
              ♣ A 4 3
West                        East
♠ 2                         ♠ A 3
♥ -                         ♥ K 2
♦ -                         ♦ K
♣ K Q J 2                   ♣ -
              South
              ♠ K
              ♥ A 3
              ♦ Q 2
              ♣ -

Spades are trumps.
South leads. North and South must win 3 of the 5 tricks against any defense.
Only one lead succeeds. Which?
Hint: don't lead a heart.

Solution: Lead the ♠K!
East is handed the lead before South has cashed a winner.
North has to throw away the ♣A, a top winner.

Main line: 3 tricks
  1. S ♠K     W ♠2     N ♣3     E ♠A     East wins
  2. E ♠3     S ♦2     W ♣2     N ♣4!    East wins
  3. E ♥2     S ♥3     W ♣J     N ♦3     South wins
  4. S ♥A     W ♣Q     N ♣A!    E ♥K     South wins
  5. S ♦Q     W ♣K     N ♦A     E ♦K     North wins

♥3? Only 2 tricks
  1. S ♥3     W ♠2     N ♦3     E ♥2     West wins
  2. W ♣J!    N ♣3     E ♥K     S ♠K     South wins
  3. S ♦2     W ♣2     N ♦A     E ♦K     North wins
  4. N ♣4     E ♠3     S ♦Q     W ♣Q     East wins
  5. E ♠A     S ♥A     W ♣K     N ♣A     East wins

♥A? Only 2 tricks
  1. S ♥A     W ♠2     N ♦3     E ♥2     West wins
  2. W ♣2     N ♣3     E ♠A     S ♦2     East wins
  3. E ♥K     S ♥3     W ♣J     N ♣4     East wins
  4. E ♦K     S ♦Q     W ♣Q     N ♦A     North wins
  5. N ♣A     E ♠3     S ♠K     W ♣K     South wins

♦2? Only 2 tricks
  1. S ♦2     W ♣2     N ♦A     E ♦K     North wins
  2. N ♣3     E ♥2     S ♠K     W ♣J     South wins
  3. S ♥3     W ♠2     N ♣4     E ♥K     West wins
  4. W ♣Q     N ♣A     E ♠3     S ♦Q     East wins
  5. E ♠A     S ♥A     W ♣K     N ♦3     East wins

♦Q? Only 2 tricks
  1. S ♦Q     W ♠2     N ♦3     E ♦K     West wins
  2. W ♣J!    N ♣3     E ♥2     S ♠K     South wins
  3. S ♥A     W ♣2     N ♣4     E ♥K     South wins
  4. S ♦2     W ♣Q     N ♦A     E ♠3     East wins
  5. E ♠A     S ♥3     W ♣K     N ♣A     East wins

! marks a play that isn't obvious, where any other would cost its side a trick.
