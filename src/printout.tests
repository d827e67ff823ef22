import ./helpers { deal_of }

test "a throw-in, from the diagram to the last defense" {
  posed = problem.pose(deal_of("SA SQ H2 / SK SJ HA / S3 S2 HT / S5 S4 H4"))
  expect problem_text(7, posed.start, posed.goal) == """
    Win the Last Tricks, No. 7

                  North
                  ♠ 3 2
                  ♥ 10
                  ♦ -
                  ♣ -
    West                        East
    ♠ K J                       ♠ 5 4
    ♥ A                         ♥ 4
    ♦ -                         ♦ -
    ♣ -                         ♣ -
                  South
                  ♠ A Q
                  ♥ 2
                  ♦ -
                  ♣ -

    There are no trumps.
    South leads. North and South must win 2 of the 3 tricks against any defense.
    Only one lead succeeds. Which?

    """
  expect solution_text(posed) == """
    Solution: Lead the ♥2!
    West is handed the lead before South has cashed a winner.

    Main line: 2 tricks
      1. S ♥2     W ♥A     N ♥10    E ♥4     West wins
      2. W ♠J     N ♠2     E ♠4     S ♠Q     South wins
      3. S ♠A     W ♠K     N ♠3     E ♠5     South wins

    ♠Q? Only 1 trick
      1. S ♠Q     W ♠K     N ♠2     E ♠4     West wins
      2. W ♥A     N ♥10    E ♥4     S ♥2     West wins
      3. W ♠J     N ♠3     E ♠5     S ♠A     South wins

    ♠A? Only 1 trick
      1. S ♠A     W ♠J     N ♠2     E ♠4     South wins
      2. S ♥2     W ♥A     N ♥10    E ♥4     West wins
      3. W ♠K     N ♠3     E ♠5     S ♠Q     West wins

    ! marks the only card that will do, and not the obvious one.

    """
}

test "equals are named together" {
  posed = problem.pose(deal_of("S3 S2 H3 H2 / SK S4 D3 D2 / SA SQ D5 D4 / HA HK DA DK"))
  expect solution_text(posed).starts_with("Solution: Lead the ♠3 or ♠2!\n")
  expect solution_text(posed).contains("\n♥3 or ♥2? No tricks\n")
}
