Win the Last Tricks, No. 48
Made with --number 48 --cards 5 --trumps diamonds

              North
              ♠ A 3
              ♥ -
              ♦ A
              ♣ 3 2
West                        East
♠ K                         ♠ Q J
♥ A Q 3 2                   ♥ -
♦ -                         ♦ -
♣ -                         ♣ A K 4
              South
              ♠ 2
              ♥ K 4
              ♦ 2
              ♣ Q

Diamonds are trumps.
South leads. North and South must win 4 of the 5 tricks against any defense.
Only one lead succeeds. Which?

Solution: Lead the ♠2!
North holds back the ♠A.
West is handed the lead before South has cashed a winner.

Main line: 4 tricks
  1. S ♠2     W ♠K     N ♠3!    E ♠J     West wins
  2. W ♥2     N ♣2!    E ♣4     S ♥4     South wins
  3. S ♥K!    W ♥3     N ♣3     E ♠Q     South wins
  4. S ♦2     W ♥Q     N ♦A     E ♣K     North wins
  5. N ♠A     E ♣A     S ♣Q     W ♥A     North wins

♥4? Only 3 tricks
  1. S ♥4     W ♥Q!    N ♦A     E ♣4     North wins
  2. N ♠A     E ♠J     S ♠2     W ♠K     North wins
  3. N ♣2     E ♣K     S ♣Q     W ♥2     East wins
  4. E ♠Q     S ♦2     W ♥3     N ♠3     South wins
  5. S ♥K     W ♥A     N ♣3     E ♣A     West wins

♥K? Only 3 tricks
  1. S ♥K     W ♥A!    N ♦A     E ♣4     North wins
  2. N ♠A     E ♠J     S ♠2     W ♠K     North wins
  3. N ♣2     E ♣K     S ♣Q     W ♥2     East wins
  4. E ♠Q     S ♦2     W ♥3     N ♠3     South wins
  5. S ♥4     W ♥Q     N ♣3     E ♣A     West wins

♦2? Only 2 tricks
  1. S ♦2     W ♥2     N ♦A     E ♣4     North wins
  2. N ♠A     E ♠J     S ♠2     W ♠K     North wins
  3. N ♣2     E ♣K     S ♣Q     W ♥3     East wins
  4. E ♠Q     S ♥4     W ♥Q     N ♠3     East wins
  5. E ♣A     S ♥K     W ♥A     N ♣3     East wins

♣Q? Only 3 tricks
  1. S ♣Q     W ♥2     N ♣2     E ♣K     East wins
  2. E ♠J     S ♠2     W ♠K     N ♠A     North wins
  3. N ♠3     E ♠Q     S ♦2     W ♥3     South wins
  4. S ♥4     W ♥Q     N ♦A     E ♣4     North wins
  5. N ♣3     E ♣A     S ♥K     W ♥A     East wins

! marks a play that isn't obvious, where any other would cost its side a trick.
