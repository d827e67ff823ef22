Win the Last Tricks, No. 8
Made with --number 8 --cards 5 --trumps notrump

              North
              ♠ A K 2
              ♥ -
              ♦ -
              ♣ K 4
West                        East
♠ -                         ♠ Q J
♥ A                         ♥ K
♦ K Q 3                     ♦ -
♣ Q                         ♣ A 3
              South
              ♠ -
              ♥ 2
              ♦ A 4 2
              ♣ 2

There are no trumps.
South leads. North and South must win 3 of the 5 tricks against any defense.
Only one lead succeeds. Which?

Solution: Lead the ♥2!
West is handed the lead before South has cashed a winner.
North has to throw away the ♠K, a top winner.

Main line: 3 tricks
  1. S ♥2     W ♥A     N ♠2     E ♥K     West wins
  2. W ♦3     N ♠K!    E ♣3     S ♦4     South wins
  3. S ♦A     W ♦Q     N ♣4     E ♠J     South wins
  4. S ♣2!    W ♣Q     N ♣K     E ♣A     East wins
  5. E ♠Q     S ♦2     W ♦K     N ♠A     North wins

♦2? Only 1 trick
  1. S ♦2     W ♦3     N ♠2     E ♣3     West wins
  2. W ♦Q     N ♣4     E ♠J     S ♦A     South wins
  3. S ♥2     W ♥A     N ♣K     E ♥K     West wins
  4. W ♦K!    N ♠K     E ♠Q     S ♦4     West wins
  5. W ♣Q     N ♠A     E ♣A     S ♣2     East wins

♦4? Only 1 trick
  1. S ♦4     W ♦Q     N ♠2     E ♣3     West wins
  2. W ♦3     N ♣4     E ♠J     S ♦A     South wins
  3. S ♥2     W ♥A     N ♣K     E ♥K     West wins
  4. W ♦K!    N ♠K     E ♠Q     S ♦2     West wins
  5. W ♣Q     N ♠A     E ♣A     S ♣2     East wins

♦A? Only 1 trick
  1. S ♦A     W ♦3     N ♠2     E ♣3     South wins
  2. S ♥2     W ♥A     N ♣4     E ♥K     West wins
  3. W ♦Q     N ♣K     E ♠J     S ♦2     West wins
  4. W ♦K!    N ♠K     E ♠Q     S ♦4     West wins
  5. W ♣Q     N ♠A     E ♣A     S ♣2     East wins

♣2? Only 2 tricks
  1. S ♣2     W ♣Q     N ♣4     E ♣3     West wins
  2. W ♥A     N ♠2     E ♥K     S ♥2     West wins
  3. W ♦3     N ♣K     E ♠J     S ♦4     South wins
  4. S ♦A     W ♦Q     N ♠K     E ♠Q     South wins
  5. S ♦2     W ♦K     N ♠A     E ♣A     West wins

Other defenses to the winning lead

If West leads the ♦K or ♦Q to trick 2: 3 tricks
  1. S ♥2     W ♥A     N ♠2     E ♥K     West wins
  2. W ♦Q     N ♠K!    E ♣3     S ♦A     South wins
  3. S ♣2!    W ♣Q     N ♣4     E ♣A     East wins
  4. E ♠J     S ♦2     W ♦3     N ♠A     North wins
  5. N ♣K     E ♠Q     S ♦4     W ♦K     North wins

If West leads the ♣Q to trick 2: 3 tricks
  1. S ♥2     W ♥A     N ♠2     E ♥K     West wins
  2. W ♣Q     N ♣K!    E ♣A     S ♣2     East wins
  3. E ♣3     S ♦2     W ♦3     N ♣4     North wins
  4. N ♠K     E ♠J     S ♦4     W ♦Q     North wins
  5. N ♠A     E ♠Q     S ♦A     W ♦K     North wins

If East plays the ♠Q or ♠J to trick 2: 3 tricks
  1. S ♥2     W ♥A     N ♠2     E ♥K     West wins
  2. W ♦3     N ♠K!    E ♠J     S ♦4     South wins
  3. S ♣2!    W ♣Q     N ♣K!    E ♣A     East wins
  4. E ♣3     S ♦2     W ♦Q     N ♣4     North wins
  5. N ♠A     E ♠Q     S ♦A     W ♦K     North wins

If East plays the ♣A to trick 2: 4 tricks
  1. S ♥2     W ♥A     N ♠2     E ♥K     West wins
  2. W ♦3     N ♠K!    E ♣A     S ♦4     South wins
  3. S ♦A     W ♦Q     N ♣4     E ♣3     South wins
  4. S ♣2!    W ♣Q     N ♣K     E ♠J     North wins
  5. N ♠A     E ♠Q     S ♦2     W ♦K     North wins

If East plays the ♣A to trick 3: 4 tricks
  1. S ♥2     W ♥A     N ♠2     E ♥K     West wins
  2. W ♦3     N ♠K!    E ♣3     S ♦4     South wins
  3. S ♦A     W ♦Q     N ♣4     E ♣A     South wins
  4. S ♣2!    W ♣Q     N ♣K     E ♠J     North wins
  5. N ♠A     E ♠Q     S ♦2     W ♦K     North wins

! marks a play that isn't obvious, where any other would cost its side a trick.
