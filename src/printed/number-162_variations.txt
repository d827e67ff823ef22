Win the Last Tricks, No. 162
Made with --number 162 --cards 5 --trumps notrump

              North
              ♠ A K 4
              ♥ -
              ♦ K Q
              ♣ -
West                        East
♠ Q J 3 2                   ♠ 5
♥ A                         ♥ K
♦ -                         ♦ -
♣ -                         ♣ A K 4
              South
              ♠ -
              ♥ 2
              ♦ A
              ♣ Q 3 2

There are no trumps.
South leads. North and South must win 4 of the 5 tricks against any defense.
Only one lead succeeds. Which?

Solution: Lead the ♥2!
West is handed the lead before South has cashed a winner.
South has to throw away the ♦A, a top winner.

Main line: 4 tricks
  1. S ♥2     W ♥A     N ♠4     E ♥K     West wins
  2. W ♠2     N ♠K     E ♠5     S ♣2     North wins
  3. N ♠A!    E ♣4     S ♦A!    W ♠3     North wins
  4. N ♦Q     E ♣K     S ♣3     W ♠J     North wins
  5. N ♦K     E ♣A     S ♣Q     W ♠Q     North wins

♦A? Only 2 tricks
  1. S ♦A     W ♥A!    N ♦Q     E ♣4     South wins
  2. S ♥2     W ♠2     N ♠4     E ♥K     East wins
  3. E ♣K     S ♣2     W ♠3     N ♠K     East wins
  4. E ♣A     S ♣3     W ♠J     N ♦K     East wins
  5. E ♠5     S ♣Q     W ♠Q     N ♠A     North wins

♣3 or ♣2? Only 1 trick
  1. S ♣2     W ♠2     N ♠4     E ♣4     East wins
  2. E ♣K!    S ♣3     W ♠3     N ♦Q     East wins
  3. E ♣A!    S ♣Q     W ♠J     N ♠K     East wins
  4. E ♥K     S ♥2     W ♥A     N ♦K     West wins
  5. W ♠Q     N ♠A     E ♠5     S ♦A     North wins

♣Q? Only 1 trick
  1. S ♣Q     W ♠2     N ♠4     E ♣K     East wins
  2. E ♣4     S ♣2     W ♠3     N ♦Q     East wins
  3. E ♣A!    S ♣3     W ♠J     N ♠K     East wins
  4. E ♥K     S ♥2     W ♥A     N ♦K     West wins
  5. W ♠Q     N ♠A     E ♠5     S ♦A     North wins

Other defenses to the winning lead

It makes no difference if:
  West leads the ♠Q or ♠J to trick 2
  East plays the ♣A or ♣K to trick 3

! marks a play that isn't obvious, where any other would cost its side a trick.
