Win the Last Tricks, No. 246
Made with --number 246 --cards 5 --trumps clubs

              North
              ♠ A 2
              ♥ K 3
              ♦ -
              ♣ 3
West                        East
♠ K Q                       ♠ 3
♥ 2                         ♥ A
♦ 2                         ♦ K Q
♣ K                         ♣ A
              South
              ♠ -
              ♥ Q
              ♦ A 3
              ♣ Q 2

Clubs are trumps.
South leads. North and South must win 4 of the 5 tricks against any defense.
Only one lead succeeds. Which?

Solution: Lead the ♦3!
South leads away from the ♦A, a top winner.

Main line: 4 tricks
  1. S ♦3     W ♦2     N ♣3     E ♦Q     North wins
  2. N ♠A     E ♠3     S ♥Q     W ♠Q     North wins
  3. N ♥3!    E ♥A     S ♣2     W ♥2     South wins
  4. S ♣Q!    W ♣K     N ♠2     E ♣A     East wins
  5. E ♦K     S ♦A     W ♠K     N ♥K     South wins

♥Q? Only 2 tricks
  1. S ♥Q     W ♥2     N ♥3     E ♥A     East wins
  2. E ♣A     S ♣2     W ♣K     N ♣3     East wins
  3. E ♦Q!    S ♦A     W ♦2     N ♠2     South wins
  4. S ♣Q     W ♠Q     N ♥K     E ♠3     South wins
  5. S ♦3     W ♠K     N ♠A     E ♦K     East wins

♦A? Only 3 tricks
  1. S ♦A     W ♦2     N ♥3     E ♦Q     South wins
  2. S ♦3     W ♣K     N ♥K!    E ♦K     West wins
  3. W ♥2     N ♣3     E ♥A     S ♥Q     North wins
  4. N ♠A     E ♠3     S ♣2     W ♠Q     South wins
  5. S ♣Q     W ♠K     N ♠2     E ♣A     East wins

♣2? Only 2 tricks
  1. S ♣2     W ♣K     N ♣3     E ♣A     East wins
  2. E ♥A     S ♥Q     W ♥2     N ♥3     East wins
  3. E ♦Q!    S ♦A     W ♦2     N ♠2     South wins
  4. S ♣Q     W ♠Q     N ♥K     E ♠3     South wins
  5. S ♦3     W ♠K     N ♠A     E ♦K     East wins

♣Q? Only 2 tricks
  1. S ♣Q     W ♣K     N ♣3     E ♣A     East wins
  2. E ♥A     S ♥Q     W ♥2     N ♥3     East wins
  3. E ♦Q!    S ♦A     W ♦2     N ♠2     South wins
  4. S ♣2     W ♠Q     N ♥K     E ♠3     South wins
  5. S ♦3     W ♠K     N ♠A     E ♦K     East wins

There are no other defenses to the winning lead.

! marks a play that isn't obvious, where any other would cost its side a trick.
