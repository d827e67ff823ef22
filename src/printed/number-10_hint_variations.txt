Win the Last Tricks, No. 10
Made with --number 10 --cards 5 --trumps hearts

              North
              ♠ Q
              ♥ K 2
              ♦ -
              ♣ 3 2
West                        East
♠ A                         ♠ K 2
♥ 3                         ♥ A
♦ Q                         ♦ A 2
♣ K Q                       ♣ -
              South
              ♠ 3
              ♥ Q
              ♦ K 3
              ♣ A

Hearts are trumps.
South leads. North and South must win 3 of the 5 tricks against any defense.
Only one lead succeeds. Which?
Hint: don't lead a spade.

Solution: Lead the ♦K!
South gives up the ♦K and keeps the ♦3.
East is handed the lead before South has cashed a winner.

Main line: 3 tricks
  1. S ♦K     W ♦Q     N ♠Q!    E ♦A     East wins
  2. E ♥A     S ♥Q     W ♥3     N ♥2     East wins
  3. E ♠2     S ♠3     W ♠A     N ♥K     North wins
  4. N ♣2     E ♦2     S ♣A     W ♣Q     South wins
  5. S ♦3     W ♣K     N ♣3     E ♠K     South wins

♠3? Only 2 tricks
  1. S ♠3     W ♠A     N ♠Q     E ♠2     West wins
  2. W ♥3!    N ♥2     E ♥A     S ♥Q     East wins
  3. E ♠K!    S ♦3     W ♦Q     N ♥K     North wins
  4. N ♣2     E ♦2     S ♣A     W ♣Q     South wins
  5. S ♦K     W ♣K     N ♣3     E ♦A     East wins

♥Q? Only 2 tricks
  1. S ♥Q     W ♥3     N ♥2     E ♥A     East wins
  2. E ♠K     S ♠3     W ♠A     N ♠Q     West wins
  3. W ♦Q     N ♥K     E ♦2     S ♦3     North wins
  4. N ♣2     E ♠2     S ♣A     W ♣Q     South wins
  5. S ♦K     W ♣K     N ♣3     E ♦A     East wins

♦3? Only 2 tricks
  1. S ♦3     W ♦Q     N ♥2     E ♦2     North wins
  2. N ♣2     E ♥A     S ♣A     W ♣Q     East wins
  3. E ♠K     S ♠3     W ♠A     N ♠Q     West wins
  4. W ♥3!    N ♥K     E ♠2     S ♥Q     North wins
  5. N ♣3     E ♦A     S ♦K     W ♣K     West wins

♣A? Only 2 tricks
  1. S ♣A     W ♣Q     N ♣2     E ♥A     East wins
  2. E ♠K     S ♠3     W ♠A     N ♠Q     West wins
  3. W ♥3!    N ♥K     E ♦2     S ♥Q     North wins
  4. N ♥2     E ♠2     S ♦3     W ♦Q     North wins
  5. N ♣3     E ♦A     S ♦K     W ♣K     West wins

Other defenses to the winning lead

If East plays the ♦2 to trick 1: 4 tricks
  1. S ♦K     W ♦Q     N ♠Q!    E ♦2     South wins
  2. S ♠3     W ♠A     N ♥2     E ♠2     North wins
  3. N ♣2     E ♥A     S ♣A     W ♣Q     East wins
  4. E ♠K     S ♥Q     W ♣K     N ♣3     South wins
  5. S ♦3     W ♥3     N ♥K     E ♦A     North wins

If East leads the ♠2 to trick 2: 3 tricks
  1. S ♦K     W ♦Q     N ♠Q!    E ♦A     East wins
  2. E ♠2     S ♠3     W ♠A     N ♥2     North wins
  3. N ♣2     E ♥A     S ♣A     W ♣Q     East wins
  4. E ♦2     S ♦3     W ♣K     N ♣3     South wins
  5. S ♥Q     W ♥3     N ♥K     E ♠K     North wins

If East leads the ♠K to trick 2: 3 tricks
  1. S ♦K     W ♦Q     N ♠Q!    E ♦A     East wins
  2. E ♠K     S ♠3     W ♠A     N ♥2     North wins
  3. N ♣2     E ♥A     S ♣A     W ♣Q     East wins
  4. E ♦2     S ♦3     W ♣K     N ♣3     South wins
  5. S ♥Q     W ♥3     N ♥K     E ♠2     North wins

If East leads the ♦2 to trick 2: 3 tricks
  1. S ♦K     W ♦Q     N ♠Q!    E ♦A     East wins
  2. E ♦2     S ♦3     W ♣Q     N ♣2     South wins
  3. S ♠3     W ♠A     N ♥2     E ♠2     North wins
  4. N ♣3     E ♥A     S ♣A     W ♣K     East wins
  5. E ♠K     S ♥Q     W ♥3     N ♥K     North wins

If East leads the ♦2 to trick 3: 3 tricks
  1. S ♦K     W ♦Q     N ♠Q!    E ♦A     East wins
  2. E ♥A     S ♥Q     W ♥3     N ♥2     East wins
  3. E ♦2     S ♦3     W ♣Q     N ♣2     South wins
  4. S ♣A     W ♣K     N ♣3     E ♠2     South wins
  5. S ♠3     W ♠A     N ♥K     E ♠K     North wins

It makes no difference if:
  East leads the ♠K to trick 3
  East plays the ♠K to trick 4

! marks a play that isn't obvious, where any other would cost its side a trick.
