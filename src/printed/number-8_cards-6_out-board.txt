Win the Last Tricks, No. 8
Made with --number 8 --cards 6 --trumps notrump

              North
              ♠ K Q
              ♥ A K
              ♦ 2
              ♣ 4
West                        East
♠ A J 10                    ♠ -
♥ -                         ♥ -
♦ 3                         ♦ A Q 5 4
♣ K 3                       ♣ J 2
              South
              ♠ 3 2
              ♥ -
              ♦ K J
              ♣ A Q

There are no trumps.
South leads. North and South must win 4 of the 6 tricks against any defense.
Only one lead succeeds. Which?

Solution: Lead the ♠3 or ♠2!
West is handed the lead before South has cashed a winner.
North has to throw away the ♥K, a top winner.
North has to throw away the ♥A, a top winner.

Main line: 4 tricks
  1. S ♠2     W ♠A     N ♠Q     E ♣2     West wins
  2. W ♦3     N ♦2     E ♦A     S ♦J     East wins
  3. E ♦4     S ♦K     W ♣3     N ♣4     South wins
  4. S ♣A     W ♣K     N ♥K!    E ♣J     South wins
  5. S ♣Q     W ♠10    N ♥A!    E ♦5     South wins
  6. S ♠3     W ♠J     N ♠K     E ♦Q     North wins

♦J? Only 1 trick
  1. S ♦J     W ♦3     N ♦2     E ♦Q     East wins
  2. E ♦A     S ♦K     W ♠10!   N ♣4     East wins
  3. E ♦4     S ♠2     W ♠J!    N ♠Q     East wins
  4. E ♦5     S ♠3     W ♠A!    N ♠K     East wins
  5. E ♣2     S ♣A     W ♣3     N ♥K     South wins
  6. S ♣Q     W ♣K     N ♥A     E ♣J     West wins

♦K? Only 1 trick
  1. S ♦K     W ♦3     N ♦2     E ♦A     East wins
  2. E ♦Q     S ♦J     W ♠10!   N ♣4     East wins
  3. E ♦4     S ♠2     W ♠J!    N ♠Q     East wins
  4. E ♦5     S ♠3     W ♠A!    N ♠K     East wins
  5. E ♣2     S ♣A     W ♣3     N ♥K     South wins
  6. S ♣Q     W ♣K     N ♥A     E ♣J     West wins

♣Q? Only 3 tricks
  1. S ♣Q     W ♣K     N ♣4     E ♣2     West wins
  2. W ♠A     N ♠Q     E ♦4     S ♠2     West wins
  3. W ♦3     N ♦2     E ♦A     S ♦J     East wins
  4. E ♦5     S ♦K     W ♣3     N ♥K!    South wins
  5. S ♣A     W ♠10    N ♥A!    E ♣J     South wins
  6. S ♠3     W ♠J     N ♠K     E ♦Q     North wins

♣A? Only 3 tricks
  1. S ♣A     W ♣3     N ♣4     E ♣2     South wins
  2. S ♠2     W ♠A     N ♠Q     E ♦4     West wins
  3. W ♣K     N ♦2     E ♣J     S ♣Q     West wins
  4. W ♦3     N ♥K!    E ♦A     S ♦J     East wins
  5. E ♦5     S ♦K     W ♠10    N ♥A!    South wins
  6. S ♠3     W ♠J     N ♠K     E ♦Q     North wins

! marks a play that isn't obvious, where any other would cost its side a trick.
