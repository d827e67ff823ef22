Win the Last Tricks, No. 1
Made with --number 1 --cards 5 --trumps notrump

              North
              ♠ 2
              ♥ 3
              ♦ A K 2
              ♣ -
West                        East
♠ A 3                       ♠ Q
♥ -                         ♥ A K
♦ Q                         ♦ 3
♣ Q J                       ♣ K
              South
              ♠ K 4
              ♥ 2
              ♦ -
              ♣ A 2

There are no trumps.
South leads. North and South must win 3 of the 5 tricks against any defense.
Only one lead succeeds. Which?

Solution: Lead the ♠K!
South gives up the ♠K and keeps the ♠4.
West is handed the lead before South has cashed a winner.

Main line: 3 tricks
  1. S ♠K     W ♠A     N ♠2     E ♠Q     West wins
  2. W ♠3     N ♦2     E ♦3     S ♠4     South wins
  3. S ♣A     W ♣J     N ♥3     E ♣K     South wins
  4. S ♣2!    W ♣Q     N ♦K     E ♥K     West wins
  5. W ♦Q     N ♦A     E ♥A     S ♥2     North wins

♠4? Only 1 trick
  1. S ♠4     W ♠3!    N ♠2     E ♠Q     East wins
  2. E ♥K     S ♥2     W ♦Q!    N ♥3     East wins
  3. E ♥A     S ♣2     W ♣J     N ♦2     East wins
  4. E ♣K!    S ♣A     W ♣Q     N ♦K     South wins
  5. S ♠K     W ♠A     N ♦A     E ♦3     West wins

♥2? Only 1 trick
  1. S ♥2     W ♠3     N ♥3     E ♥K     East wins
  2. E ♥A     S ♣2     W ♦Q!    N ♠2     East wins
  3. E ♣K!    S ♣A     W ♣J     N ♦2     South wins
  4. S ♠4     W ♠A     N ♦K     E ♠Q     West wins
  5. W ♣Q     N ♦A     E ♦3     S ♠K     West wins

♣2? No tricks
  1. S ♣2     W ♣J     N ♠2     E ♣K     East wins
  2. E ♥K     S ♥2     W ♦Q!    N ♥3     East wins
  3. E ♥A     S ♠4     W ♣Q!    N ♦2     East wins
  4. E ♠Q!    S ♠K     W ♠A     N ♦K     West wins
  5. W ♠3     N ♦A     E ♦3     S ♣A     West wins

♣A? Only 2 tricks
  1. S ♣A     W ♣J     N ♠2     E ♣K     South wins
  2. S ♣2     W ♣Q     N ♦2     E ♦3     West wins
  3. W ♠A     N ♥3     E ♠Q     S ♠4     West wins
  4. W ♠3     N ♦K     E ♥K     S ♠K     South wins
  5. S ♥2     W ♦Q     N ♦A     E ♥A     East wins

Other defenses to the winning lead

If West plays the ♠3 to trick 1: 3 tricks
  1. S ♠K     W ♠3     N ♠2     E ♠Q     South wins
  2. S ♣A     W ♣J     N ♦2     E ♣K     South wins
  3. S ♥2     W ♦Q     N ♥3     E ♥K     East wins
  4. E ♥A     S ♣2     W ♣Q     N ♦K     East wins
  5. E ♦3     S ♠4     W ♠A     N ♦A     North wins

If West leads the ♦Q to trick 2: 3 tricks
  1. S ♠K     W ♠A     N ♠2     E ♠Q     West wins
  2. W ♦Q     N ♦K     E ♦3     S ♥2     North wins
  3. N ♦2     E ♣K     S ♣2     W ♠3     North wins
  4. N ♦A     E ♥K     S ♠4     W ♣J     North wins
  5. N ♥3     E ♥A     S ♣A     W ♣Q     East wins

If West leads the ♣Q or ♣J to trick 2: 3 tricks
  1. S ♠K     W ♠A     N ♠2     E ♠Q     West wins
  2. W ♣J     N ♦2     E ♣K     S ♣A     South wins
  3. S ♠4     W ♠3     N ♥3     E ♦3     South wins
  4. S ♣2!    W ♣Q     N ♦K     E ♥K     West wins
  5. W ♦Q     N ♦A     E ♥A     S ♥2     North wins

If East plays the ♥A or ♥K to trick 2: 3 tricks
  1. S ♠K     W ♠A     N ♠2     E ♠Q     West wins
  2. W ♠3     N ♦2     E ♥K     S ♠4     South wins
  3. S ♣A     W ♣J     N ♥3     E ♣K     South wins
  4. S ♥2     W ♦Q     N ♦K     E ♥A     East wins
  5. E ♦3     S ♣2     W ♣Q     N ♦A     North wins

It makes no difference if:
  East plays the ♣K to trick 2

! marks a play that isn't obvious, where any other would cost its side a trick.
