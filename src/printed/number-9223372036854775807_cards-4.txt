Win the Last Tricks, No. 9223372036854775807
Made with --number 9223372036854775807 --cards 4 --trumps diamonds

              North
              ♠ A
              ♥ 2
              ♦ 4
              ♣ A
West                        East
♠ K 2                       ♠ Q J
♥ -                         ♥ -
♦ A 3                       ♦ Q
♣ -                         ♣ 2
              South
              ♠ -
              ♥ A
              ♦ K J 2
              ♣ -

Diamonds are trumps.
South leads. North and South must win 3 of the 4 tricks against any defense.
Only one lead succeeds. Which?

Solution: Lead the ♦K!
South gives up the ♦K and keeps the ♦2.
West is handed the lead before South has cashed a winner.

Main line: 3 tricks
  1. S ♦K     W ♦A     N ♦4     E ♦Q     West wins
  2. W ♠2     N ♠A     E ♠J     S ♦2!    South wins
  3. S ♦J     W ♦3     N ♥2     E ♣2     South wins
  4. S ♥A     W ♠K     N ♣A     E ♠Q     South wins

♥A? Only 2 tricks
  1. S ♥A     W ♦3     N ♥2     E ♣2     West wins
  2. W ♦A     N ♦4     E ♦Q     S ♦2     West wins
  3. W ♠2     N ♠A     E ♠J     S ♦J     South wins
  4. S ♦K     W ♠K     N ♣A     E ♠Q     South wins

♦2? Only 2 tricks
  1. S ♦2     W ♦3!    N ♦4     E ♦Q     East wins
  2. E ♣2     S ♥A     W ♦A     N ♣A     West wins
  3. W ♠2     N ♠A     E ♠J     S ♦J     South wins
  4. S ♦K     W ♠K     N ♥2     E ♠Q     South wins

♦J? Only 2 tricks
  1. S ♦J     W ♦3!    N ♦4     E ♦Q     East wins
  2. E ♣2     S ♥A     W ♦A     N ♣A     West wins
  3. W ♠2     N ♠A     E ♠J     S ♦2     South wins
  4. S ♦K     W ♠K     N ♥2     E ♠Q     South wins

! marks a play that isn't obvious, where any other would cost its side a trick.
