Win the Last Tricks, No. 12
Made with --number 12 --cards 5 --trumps hearts

              North
              ♠ J 10
              ♥ 3
              ♦ A K
              ♣ -
West                        East
♠ A K 2                     ♠ 3
♥ K Q                       ♥ -
♦ -                         ♦ Q J
♣ -                         ♣ A 2
              South
              ♠ Q
              ♥ A 2
              ♦ 2
              ♣ K

Hearts are trumps.
South leads. North and South must win 3 of the 5 tricks against any defense.
Only one lead succeeds. Which?

Solution: Lead the ♣K!
West is handed the lead before South has cashed a winner.
North has to throw away the ♦K, a top winner.

Main line: 3 tricks
  1. S ♣K     W ♥Q     N ♠10    E ♣2     West wins
  2. W ♠K     N ♠J     E ♠3     S ♠Q     West wins
  3. W ♠2     N ♦K!    E ♦J     S ♥2     South wins
  4. S ♥A     W ♥K     N ♥3     E ♦Q     South wins
  5. S ♦2     W ♠A     N ♦A     E ♣A     North wins

♠Q? Only 2 tricks
  1. S ♠Q     W ♠K     N ♠10    E ♠3     West wins
  2. W ♥Q!    N ♥3     E ♣2     S ♥A     South wins
  3. S ♦2     W ♥K     N ♦K     E ♦J     West wins
  4. W ♠A!    N ♠J     E ♦Q     S ♥2     South wins
  5. S ♣K     W ♠2     N ♦A     E ♣A     East wins

♥2? Only 1 trick
  1. S ♥2     W ♥Q     N ♥3     E ♣2     West wins
  2. W ♠K     N ♠10    E ♠3     S ♠Q     West wins
  3. W ♠A!    N ♠J     E ♦J     S ♥A     South wins
  4. S ♦2     W ♥K     N ♦K     E ♦Q     West wins
  5. W ♠2     N ♦A     E ♣A     S ♣K     West wins

♥A? Only 2 tricks
  1. S ♥A     W ♥Q     N ♥3     E ♣2     South wins
  2. S ♦2     W ♥K     N ♦K     E ♦J     West wins
  3. W ♠K     N ♠10    E ♠3     S ♠Q     West wins
  4. W ♠A!    N ♠J     E ♦Q     S ♥2     South wins
  5. S ♣K     W ♠2     N ♦A     E ♣A     East wins

♦2? Only 2 tricks
  1. S ♦2     W ♥Q     N ♦K     E ♦J     West wins
  2. W ♠K     N ♠10    E ♠3     S ♠Q     West wins
  3. W ♠A     N ♠J     E ♣2     S ♥2     South wins
  4. S ♥A     W ♥K     N ♥3     E ♦Q     South wins
  5. S ♣K     W ♠2     N ♦A     E ♣A     East wins

Other defenses to the winning lead

If West plays the ♠2 to trick 1: 3 tricks
  1. S ♣K     W ♠2     N ♥3     E ♣2     North wins
  2. N ♠10    E ♠3     S ♠Q     W ♠K     West wins
  3. W ♠A     N ♠J     E ♦J     S ♥2     South wins
  4. S ♥A     W ♥Q     N ♦K     E ♦Q     South wins
  5. S ♦2     W ♥K     N ♦A     E ♣A     West wins

If West plays the ♠A or ♠K to trick 1: 3 tricks
  1. S ♣K     W ♠K     N ♥3     E ♣2     North wins
  2. N ♠10    E ♠3     S ♠Q     W ♠A     West wins
  3. W ♠2     N ♠J     E ♦J     S ♦2     North wins
  4. N ♦K     E ♦Q     S ♥A     W ♥Q     South wins
  5. S ♥2     W ♥K     N ♦A     E ♣A     West wins

If West leads the ♠2 to trick 2: 4 tricks
  1. S ♣K     W ♥Q     N ♠10    E ♣2     West wins
  2. W ♠2     N ♠J     E ♠3     S ♠Q     South wins
  3. S ♥A     W ♥K     N ♥3     E ♦J     South wins
  4. S ♥2     W ♠K     N ♦K     E ♦Q     South wins
  5. S ♦2     W ♠A     N ♦A     E ♣A     North wins

If West leads the ♥K to trick 2: 4 tricks
  1. S ♣K     W ♥Q     N ♠10    E ♣2     West wins
  2. W ♥K     N ♥3     E ♠3     S ♥A     South wins
  3. S ♥2     W ♠2     N ♠J     E ♦J     South wins
  4. S ♦2     W ♠K     N ♦K     E ♦Q     North wins
  5. N ♦A     E ♣A     S ♠Q     W ♠A     North wins

If West leads the ♥K to trick 3: 3 tricks
  1. S ♣K     W ♥Q     N ♠10    E ♣2     West wins
  2. W ♠K     N ♠J     E ♠3     S ♠Q     West wins
  3. W ♥K     N ♥3     E ♦J     S ♥A     South wins
  4. S ♥2     W ♠2     N ♦K     E ♦Q     South wins
  5. S ♦2     W ♠A     N ♦A     E ♣A     North wins

It makes no difference if:
  East plays the ♣A to trick 3
  East plays the ♣A to trick 4

! marks a play that isn't obvious, where any other would cost its side a trick.
