Win the Last Tricks, No. 25
Made with --number 25 --cards 5 --trumps notrump

              North
              ♠ A K 2
              ♥ -
              ♦ Q 2
              ♣ -
West                        East
♠ -                         ♠ 3
♥ K 2                       ♥ Q J 10
♦ A 3                       ♦ -
♣ K                         ♣ A
              South
              ♠ -
              ♥ A
              ♦ K
              ♣ Q J 10

There are no trumps.
South leads. North and South must win 3 of the 5 tricks against any defense.
Only one lead succeeds. Which?

Solution: Lead the ♣Q, ♣J or ♣10!
East is handed the lead before South has cashed a winner.
South has to throw away the ♣J, a top winner.
South has to throw away the ♣Q, a top winner.

Main line: 3 tricks
  1. S ♣10    W ♣K     N ♠2     E ♣A     East wins
  2. E ♠3     S ♣J!    W ♥2     N ♠K     North wins
  3. N ♠A     E ♥10    S ♣Q!    W ♦3     North wins
  4. N ♦2     E ♥J     S ♦K     W ♦A     West wins
  5. W ♥K     N ♦Q     E ♥Q     S ♥A     South wins

♥A? Only 2 tricks
  1. S ♥A     W ♥2     N ♠2     E ♥10    South wins
  2. S ♣10    W ♣K     N ♠K!    E ♣A     East wins
  3. E ♥J     S ♦K     W ♥K     N ♠A!    West wins
  4. W ♦A     N ♦2     E ♠3     S ♣J     West wins
  5. W ♦3     N ♦Q     E ♥Q     S ♣Q     North wins

♦K? Only 1 trick
  1. S ♦K     W ♦A     N ♦2     E ♠3     West wins
  2. W ♥K!    N ♠2     E ♥10    S ♥A     South wins
  3. S ♣10    W ♣K     N ♦Q     E ♣A     East wins
  4. E ♥J     S ♣J     W ♥2     N ♠K     East wins
  5. E ♥Q     S ♣Q     W ♦3     N ♠A     East wins

Other defenses to the winning lead

If East leads the ♥Q, ♥J or ♥10 to trick 2: 3 tricks
  1. S ♣10    W ♣K     N ♠2     E ♣A     East wins
  2. E ♥10    S ♥A     W ♥2     N ♦2     South wins
  3. S ♣J     W ♦3     N ♦Q     E ♠3     South wins
  4. S ♣Q     W ♥K     N ♠K     E ♥J     South wins
  5. S ♦K     W ♦A     N ♠A     E ♥Q     West wins

If West plays the ♥K to trick 2: 3 tricks
  1. S ♣10    W ♣K     N ♠2     E ♣A     East wins
  2. E ♠3     S ♣J!    W ♥K     N ♠K     North wins
  3. N ♠A     E ♥10    S ♣Q!    W ♥2     North wins
  4. N ♦2     E ♥J     S ♦K     W ♦A     West wins
  5. W ♦3     N ♦Q     E ♥Q     S ♥A     North wins

If West plays the ♦3 to trick 2: 3 tricks
  1. S ♣10    W ♣K     N ♠2     E ♣A     East wins
  2. E ♠3     S ♣J!    W ♦3     N ♠K     North wins
  3. N ♠A     E ♥10    S ♦K     W ♥2     North wins
  4. N ♦2     E ♥J     S ♣Q     W ♦A     West wins
  5. W ♥K     N ♦Q     E ♥Q     S ♥A     South wins

If West plays the ♦A to trick 2: 4 tricks
  1. S ♣10    W ♣K     N ♠2     E ♣A     East wins
  2. E ♠3     S ♣J!    W ♦A     N ♠K     North wins
  3. N ♦Q     E ♥10    S ♦K     W ♦3     South wins
  4. S ♣Q     W ♥2     N ♦2     E ♥J     South wins
  5. S ♥A     W ♥K     N ♠A     E ♥Q     South wins

If West plays the ♥K to trick 3: 3 tricks
  1. S ♣10    W ♣K     N ♠2     E ♣A     East wins
  2. E ♠3     S ♣J!    W ♥2     N ♠K     North wins
  3. N ♠A     E ♥10    S ♣Q!    W ♥K     North wins
  4. N ♦2     E ♥J     S ♦K     W ♦A     West wins
  5. W ♦3     N ♦Q     E ♥Q     S ♥A     North wins

If West plays the ♦A to trick 3: 4 tricks
  1. S ♣10    W ♣K     N ♠2     E ♣A     East wins
  2. E ♠3     S ♣J!    W ♥2     N ♠K     North wins
  3. N ♠A     E ♥10    S ♣Q!    W ♦A     North wins
  4. N ♦Q     E ♥J     S ♦K     W ♦3     South wins
  5. S ♥A     W ♥K     N ♦2     E ♥Q     South wins

! marks a play that isn't obvious, where any other would cost its side a trick.
