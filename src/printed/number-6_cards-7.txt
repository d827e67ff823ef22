Win the Last Tricks, No. 6
Made with --number 6 --cards 7 --trumps notrump

              North
              ♠ -
              ♥ -
              ♦ Q 2
              ♣ A Q J 10 2
West                        East
♠ K Q J                     ♠ A
♥ A 4                       ♥ J 3 2
♦ -                         ♦ A 4
♣ 4 3                       ♣ K
              South
              ♠ 2
              ♥ K Q 10 9
              ♦ K 3
              ♣ -

There are no trumps.
South leads. North and South must win 4 of the 7 tricks against any defense.
Only one lead succeeds. Which?

Solution: Lead the ♥K or ♥Q!
South gives up the ♥Q and keeps the ♥9.
South has to play the ♦K under East's ♦A.
North has to throw away the ♣A, a top winner.

Main line: 4 tricks
  1. S ♥Q     W ♥A     N ♣2     E ♥2     West wins
  2. W ♠J     N ♣10!   E ♠A     S ♠2     East wins
  3. E ♦A     S ♦K!    W ♣3     N ♦2     East wins
  4. E ♥3     S ♥9     W ♥4     N ♣J     South wins
  5. S ♥K     W ♣4     N ♣Q     E ♥J     South wins
  6. S ♥10    W ♠Q     N ♣A!    E ♦4     South wins
  7. S ♦3     W ♠K     N ♦Q     E ♣K     North wins

♠2? Only 2 tricks
  1. S ♠2     W ♠J     N ♦2     E ♠A     East wins
  2. E ♦A     S ♦3     W ♣3     N ♦Q     East wins
  3. E ♥2     S ♥9     W ♥A     N ♣2     West wins
  4. W ♠Q     N ♣10    E ♥3     S ♥10    West wins
  5. W ♠K     N ♣J     E ♦4     S ♥Q     West wins
  6. W ♥4     N ♣Q     E ♥J     S ♥K     South wins
  7. S ♦K     W ♣4     N ♣A     E ♣K     South wins

♥10 or ♥9? Only 1 trick
  1. S ♥9     W ♥4!    N ♦2     E ♥J     East wins
  2. E ♠A     S ♠2     W ♠J     N ♣2     East wins
  3. E ♦A     S ♦3     W ♣3     N ♦Q     East wins
  4. E ♥2     S ♥10    W ♥A     N ♣10    West wins
  5. W ♠Q     N ♣J     E ♥3     S ♥Q     West wins
  6. W ♠K     N ♣Q     E ♦4     S ♥K     West wins
  7. W ♣4     N ♣A     E ♣K     S ♦K     North wins

♦3? Only 2 tricks
  1. S ♦3     W ♣3     N ♦Q!    E ♦A     East wins
  2. E ♠A     S ♠2     W ♠J     N ♦2     East wins
  3. E ♥2     S ♥9     W ♥A     N ♣2     West wins
  4. W ♠Q     N ♣10    E ♥3     S ♥10    West wins
  5. W ♠K     N ♣J     E ♦4     S ♥Q     West wins
  6. W ♥4     N ♣Q     E ♥J     S ♥K     South wins
  7. S ♦K     W ♣4     N ♣A     E ♣K     South wins

♦K? Only 2 tricks
  1. S ♦K     W ♣3     N ♦2     E ♦A     East wins
  2. E ♠A     S ♠2     W ♠J     N ♣2     East wins
  3. E ♥2     S ♥9     W ♥A     N ♣10    West wins
  4. W ♠Q     N ♣J     E ♥3     S ♦3     West wins
  5. W ♠K     N ♣Q     E ♦4     S ♥10    West wins
  6. W ♥4     N ♦Q     E ♥J     S ♥Q     South wins
  7. S ♥K     W ♣4     N ♣A     E ♣K     South wins

! marks a play that isn't obvious, where any other would cost its side a trick.
