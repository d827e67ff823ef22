Win the Last Tricks, No. 42
Made with --number 42 --cards 5 --trumps hearts

              North
              ♠ K
              ♥ A
              ♦ K Q J
              ♣ -
West                        East
♠ A Q J                     ♠ -
♥ 3                         ♥ -
♦ 2                         ♦ A 4
♣ -                         ♣ A 3 2
              South
              ♠ 2
              ♥ K 2
              ♦ 3
              ♣ K

Hearts are trumps.
South leads. North and South must win 3 of the 5 tricks against any defense.
Only one lead succeeds. Which?

Solution: Lead the ♦3!
East is handed the lead before South has cashed a winner.
North has to throw away the ♦K, a top winner.

Main line: 3 tricks
  1. S ♦3     W ♦2     N ♦J     E ♦A     East wins
  2. E ♦4     S ♥K     W ♠J     N ♦Q     South wins
  3. S ♠2     W ♠A     N ♠K     E ♣2     West wins
  4. W ♠Q     N ♦K!    E ♣3     S ♥2     South wins
  5. S ♣K     W ♥3     N ♥A     E ♣A     North wins

♠2? Only 2 tricks
  1. S ♠2     W ♠A     N ♠K     E ♣2     West wins
  2. W ♦2     N ♦J     E ♦A     S ♦3     East wins
  3. E ♣A!    S ♣K     W ♠J     N ♥A     North wins
  4. N ♦Q     E ♦4     S ♥K     W ♠Q     South wins
  5. S ♥2     W ♥3     N ♦K     E ♣3     West wins

♥2? Only 2 tricks
  1. S ♥2     W ♥3     N ♥A     E ♣2     North wins
  2. N ♦J     E ♦A     S ♦3     W ♦2     East wins
  3. E ♣A     S ♣K     W ♠J     N ♠K     East wins
  4. E ♣3!    S ♥K     W ♠Q     N ♦Q     South wins
  5. S ♠2     W ♠A     N ♦K     E ♦4     West wins

♥K? Only 2 tricks
  1. S ♥K     W ♥3     N ♥A     E ♣2     North wins
  2. N ♦J     E ♦A     S ♦3     W ♦2     East wins
  3. E ♣A     S ♣K     W ♠J     N ♠K     East wins
  4. E ♣3!    S ♥2     W ♠Q     N ♦Q     South wins
  5. S ♠2     W ♠A     N ♦K     E ♦4     West wins

♣K? Only 2 tricks
  1. S ♣K     W ♠J!    N ♥A     E ♣2     North wins
  2. N ♦J     E ♦A     S ♦3     W ♦2     East wins
  3. E ♣3!    S ♥K     W ♠Q     N ♠K     South wins
  4. S ♠2     W ♠A     N ♦Q     E ♦4     West wins
  5. W ♥3     N ♦K     E ♣A     S ♥2     West wins

Other defenses to the winning lead

If East plays the ♦4 to trick 1: 4 tricks
  1. S ♦3     W ♦2     N ♦J     E ♦4     North wins
  2. N ♦Q!    E ♦A     S ♥K     W ♠J     South wins
  3. S ♠2     W ♠A     N ♠K     E ♣2     West wins
  4. W ♠Q     N ♦K!    E ♣3     S ♥2     South wins
  5. S ♣K     W ♥3     N ♥A     E ♣A     North wins

If East leads the ♣3 or ♣2 to trick 2: 4 tricks
  1. S ♦3     W ♦2     N ♦J     E ♦A     East wins
  2. E ♣2     S ♣K     W ♠J     N ♠K     South wins
  3. S ♥K     W ♥3     N ♥A     E ♦4     North wins
  4. N ♦Q     E ♣3     S ♠2     W ♠Q     North wins
  5. N ♦K     E ♣A     S ♥2     W ♠A     South wins

If East leads the ♣A to trick 2: 3 tricks
  1. S ♦3     W ♦2     N ♦J     E ♦A     East wins
  2. E ♣A     S ♣K     W ♠J     N ♥A     North wins
  3. N ♠K     E ♦4     S ♠2     W ♠A     West wins
  4. W ♠Q     N ♦Q     E ♣2     S ♥2     South wins
  5. S ♥K     W ♥3     N ♦K     E ♣3     South wins

If West plays the ♠A to trick 2: 4 tricks
  1. S ♦3     W ♦2     N ♦J     E ♦A     East wins
  2. E ♦4     S ♥K     W ♠A     N ♦Q     South wins
  3. S ♠2     W ♠J     N ♠K     E ♣2     North wins
  4. N ♥A     E ♣3     S ♥2     W ♥3     North wins
  5. N ♦K     E ♣A     S ♣K     W ♠Q     North wins

If West plays the ♥3 to trick 2: 4 tricks
  1. S ♦3     W ♦2     N ♦J     E ♦A     East wins
  2. E ♦4     S ♥K     W ♥3     N ♦Q     South wins
  3. S ♣K!    W ♠J     N ♥A     E ♣2     North wins
  4. N ♦K     E ♣3     S ♠2     W ♠Q     North wins
  5. N ♠K     E ♣A     S ♥2     W ♠A     South wins

If West plays the ♠Q to trick 3: 4 tricks
  1. S ♦3     W ♦2     N ♦J     E ♦A     East wins
  2. E ♦4     S ♥K     W ♠J     N ♦Q     South wins
  3. S ♠2     W ♠Q     N ♠K     E ♣2     North wins
  4. N ♥A     E ♣3     S ♥2     W ♥3     North wins
  5. N ♦K     E ♣A     S ♣K     W ♠A     North wins

If West leads the ♥3 to trick 4: 3 tricks
  1. S ♦3     W ♦2     N ♦J     E ♦A     East wins
  2. E ♦4     S ♥K     W ♠J     N ♦Q     South wins
  3. S ♠2     W ♠A     N ♠K     E ♣2     West wins
  4. W ♥3     N ♥A     E ♣3     S ♥2     North wins
  5. N ♦K     E ♣A     S ♣K     W ♠Q     North wins

It makes no difference if:
  East plays the ♣A to trick 3
  East plays the ♣A to trick 4

! marks a play that isn't obvious, where any other would cost its side a trick.
