Win the Last Tricks, No. 217
Made with --number 217 --cards 5 --trumps clubs

              North
              ♠ -
              ♥ 2
              ♦ 2
              ♣ Q J 10
West                        East
♠ K 2                       ♠ 3
♥ A K                       ♥ -
♦ -                         ♦ K Q
♣ 4                         ♣ K 2
              South
              ♠ A Q
              ♥ -
              ♦ A
              ♣ A 3

Clubs are trumps.
South leads. North and South must win all 5 tricks against any defense.
Only one lead succeeds. Which?
Hint: don't lead a club.

Solution: Lead the ♠Q!
South leads away from the ♠A, a top winner.

Main line: 5 tricks
  1. S ♠Q     W ♠2     N ♦2     E ♠3     South wins
  2. S ♦A!    W ♠K     N ♣10!   E ♦Q     North wins
  3. N ♣J!    E ♣2     S ♣3     W ♣4     North wins
  4. N ♣Q!    E ♣K     S ♣A     W ♥K     South wins
  5. S ♠A     W ♥A     N ♥2     E ♦K     South wins

♠A? Only 4 tricks
  1. S ♠A     W ♠2     N ♥2     E ♠3     South wins
  2. S ♣A     W ♣4     N ♣10    E ♣2     South wins
  3. S ♦A     W ♠K     N ♦2     E ♦Q     South wins
  4. S ♠Q     W ♥K     N ♣J     E ♣K     East wins
  5. E ♦K     S ♣3     W ♥A     N ♣Q     North wins

♦A? Only 3 tricks
  1. S ♦A     W ♣4     N ♦2     E ♦Q     West wins
  2. W ♥K!    N ♥2     E ♠3     S ♣3     South wins
  3. S ♣A     W ♠2     N ♣10    E ♣2     South wins
  4. S ♠Q     W ♠K     N ♣J     E ♣K     East wins
  5. E ♦K     S ♠A     W ♥A     N ♣Q     North wins

♣3? Only 4 tricks
  1. S ♣3     W ♣4     N ♣10    E ♣K     East wins
  2. E ♠3     S ♠A     W ♠2     N ♥2     South wins
  3. S ♦A     W ♠K     N ♦2     E ♦Q     South wins
  4. S ♣A     W ♥K     N ♣J     E ♣2     South wins
  5. S ♠Q     W ♥A     N ♣Q     E ♦K     North wins

♣A? Only 4 tricks
  1. S ♣A     W ♣4     N ♣10    E ♣2     South wins
  2. S ♠A     W ♠2     N ♥2     E ♠3     South wins
  3. S ♦A     W ♠K     N ♦2     E ♦Q     South wins
  4. S ♠Q     W ♥K     N ♣J     E ♣K     East wins
  5. E ♦K     S ♣3     W ♥A     N ♣Q     North wins

! marks a play that isn't obvious, where any other would cost its side a trick.
