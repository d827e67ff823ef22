Win the Last Tricks, No. 50
Made with --number 50 --cards 4 --trumps diamonds

              North
              ♠ -
              ♥ A K
              ♦ A 3
              ♣ -
West                        East
♠ -                         ♠ A J 10 9
♥ -                         ♥ -
♦ K 2                       ♦ -
♣ A 2                       ♣ -
              South
              ♠ K Q 2
              ♥ -
              ♦ -
              ♣ K

Diamonds are trumps.
South leads. North and South must win 3 of the 4 tricks against any defense.
Only one lead succeeds. Which?

Solution: Lead the ♠K or ♠Q!
South gives up the ♠Q and keeps the ♠2.
North has to throw away the ♥K, a top winner.

Main line: 3 tricks
  1. S ♠Q     W ♣2     N ♥K!    E ♠A     East wins
  2. E ♠9     S ♠K!    W ♣A     N ♥A     South wins
  3. S ♠2     W ♦2     N ♦3     E ♠10    North wins
  4. N ♦A     E ♠J     S ♣K     W ♦K     North wins

♠2? Only 2 tricks
  1. S ♠2     W ♣2     N ♦3     E ♠9     North wins
  2. N ♦A     E ♠10    S ♠Q     W ♦2     North wins
  3. N ♥K     E ♠J     S ♠K     W ♦K     West wins
  4. W ♣A     N ♥A     E ♠A     S ♣K     West wins

♣K? Only 2 tricks
  1. S ♣K     W ♣A!    N ♦3     E ♠9     North wins
  2. N ♦A     E ♠10    S ♠2     W ♦2     North wins
  3. N ♥K     E ♠J     S ♠Q     W ♦K     West wins
  4. W ♣2     N ♥A     E ♠A     S ♠K     West wins

Other defenses to the winning lead

If West plays the ♦2 to trick 1: 4 tricks
  1. S ♠Q     W ♦2     N ♦3     E ♠9     North wins
  2. N ♦A     E ♠10    S ♠2     W ♦K     North wins
  3. N ♥K     E ♠J     S ♠K     W ♣2     North wins
  4. N ♥A     E ♠A     S ♣K     W ♣A     North wins

If West plays the ♦K to trick 1: 4 tricks
  1. S ♠Q     W ♦K     N ♦A     E ♠9     North wins
  2. N ♦3     E ♠10    S ♠2     W ♦2     North wins
  3. N ♥K     E ♠J     S ♠K     W ♣2     North wins
  4. N ♥A     E ♠A     S ♣K     W ♣A     North wins

If West plays the ♣A to trick 1: 3 tricks
  1. S ♠Q     W ♣A     N ♦3     E ♠9     North wins
  2. N ♦A     E ♠10    S ♠2     W ♦2     North wins
  3. N ♥K     E ♠J     S ♠K     W ♦K     West wins
  4. W ♣2     N ♥A     E ♠A     S ♣K     South wins

If East plays the ♠J, ♠10 or ♠9 to trick 1: 3 tricks
  1. S ♠Q     W ♣2     N ♥K!    E ♠9     South wins
  2. S ♠2     W ♣A     N ♦3     E ♠10    North wins
  3. N ♦A     E ♠J     S ♠K     W ♦2     North wins
  4. N ♥A     E ♠A     S ♣K     W ♦K     West wins

If West plays the ♦2 to trick 2: 3 tricks
  1. S ♠Q     W ♣2     N ♥K!    E ♠A     East wins
  2. E ♠9     S ♠K!    W ♦2     N ♦3     North wins
  3. N ♦A     E ♠10    S ♠2     W ♦K     North wins
  4. N ♥A     E ♠J     S ♣K     W ♣A     North wins

If West plays the ♦K to trick 2: 3 tricks
  1. S ♠Q     W ♣2     N ♥K!    E ♠A     East wins
  2. E ♠9     S ♠K!    W ♦K     N ♦A     North wins
  3. N ♦3     E ♠10    S ♠2     W ♦2     North wins
  4. N ♥A     E ♠J     S ♣K     W ♣A     North wins

If West plays the ♦K to trick 3: 3 tricks
  1. S ♠Q     W ♣2     N ♥K!    E ♠A     East wins
  2. E ♠9     S ♠K!    W ♣A     N ♥A     South wins
  3. S ♠2     W ♦K     N ♦A     E ♠10    North wins
  4. N ♦3     E ♠J     S ♣K     W ♦2     North wins

! marks a play that isn't obvious, where any other would cost its side a trick.
