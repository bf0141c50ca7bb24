// What the command reports for a garden with paving.
import server/scenarios
import ./main { expect_report, no_room, refusal, run_on }
import ./samples { long_plot }

test "a narrow path is crossed by every stripe, and each meter on it costs 1" with scenarios {
  expect_report(
    """
      lawn 0,0 20,0 20,10 0,10
      gate 0,5
      path 1.2 10,-1 10,11
      """,
    "-w 0.5 --angle 0",
    """
      direction  pieces  turns  twice m²  paved m   cost
             0°       1     23      24.8     26.4  168.0  <- chosen
      Cost = 4 × turns + 2 × m² crossed twice + 1 × m on paving

      Mow at 0°: 465 m from the gate and back, with 23 turns.
      Lawn     188.00 m²  75,200 patches
      Cut      187.92 m²  75,168 patches
      To trim    0.08 m²      32 patches
      Paving    12.00 m²   4,800 patches

      """,
  )
}

test "paving that overlaps counts once, at the price that's given" with scenarios {
  expect_report(
    """
      lawn 0,0 20,0 20,10 0,10
      gate 0,5
      paving 9,-1 11,-1 11,11 9,11
      path 1 11,-1 11,5 11,11
      """,
    "-w 0.5 --angle 0 --paving-cost 3",
    """
      direction  pieces  turns  twice m²  paved m   cost
             0°       1     23      23.6     55.0  304.2  <- chosen
      Cost = 4 × turns + 2 × m² crossed twice + 3 × m on paving

      Mow at 0°: 465 m from the gate and back, with 23 turns.
      Lawn     175.00 m²  70,000 patches
      Cut      174.92 m²  69,968 patches
      To trim    0.08 m²      32 patches
      Paving    25.00 m²  10,000 patches

      """,
  )
}

test "paving in a bed or off the lawn counts for nothing, and still has its figures"
    with scenarios {
  expect_report(
    """
      lawn 0,0 20,0 20,10 0,10
      gate 0,5
      bed 5,0 9,0 9,4 5,4
      paving 6,1 8,1 8,3 6,3
      paving circle 25,5 2
      """,
    "-w 0.5 --angle 0",
    """
      direction  pieces  turns  twice m²  paved m   cost
             0°       3     35      29.4      0.0  198.8  <- chosen
      Cost = 4 × turns + 2 × m² crossed twice + 1 × m on paving

      Mow at 0°: 443 m from the gate and back, with 35 turns.
      Lawn     184.00 m²  73,600 patches
      Cut      183.88 m²  73,552 patches
      To trim    0.12 m²      48 patches
      Paving     0.00 m²       0 patches

      """,
  )
}

test "stepping stones can decide the direction" with scenarios {
  expect_report(
    """
      lawn 0,0 10,0 10,10 0,10
      gate 0,5
      paving 3.6,3 3.6,3.3 3.9,3.3 3.9,3
      paving 3.6,4 3.6,4.4 3.9,4.4 3.9,4
      paving 3.6,5 3.6,5.4 3.9,5.4 3.9,5
      """,
    "-w 0.5 --angle 0 --angle 90 --turn-cost 0 --twice-cost 0",
    """
      direction  pieces  turns  twice m²  paved m  cost
             0°       1     23      16.8      1.2   1.2
            90°       1     23      18.2      0.0   0.0  <- chosen
      Cost = 0 × turns + 0 × m² crossed twice + 1 × m on paving

      Mow at 90°: 246 m from the gate and back, with 23 turns.
      Lawn     99.67 m²  39,868 patches
      Cut      99.59 m²  39,836 patches
      To trim   0.08 m²      32 patches
      Paving    0.33 m²     132 patches

      """,
  )
}

test "paving that leaves no grass to cut is refused as such, unless the gate is blocked"
    with scenarios {
  paving = each(
    "paving -1,-1 21,-1 21,11 -1,11",
    "bed 9,-1 10,-1 10,11 9,11\npaving -1,-1 9.5,-1 9.5,11 -1,11",
  )
  expect run_on("{long_plot}{paving}\n") == refusal(1, "the mower can't reach any grass")
  expect run_on("{long_plot}{paving}\ntree 0,5 1\n") == refusal(1, no_room)
}

test "if the gate opens onto two stretches, the one with more grass is mowed" with scenarios {
  expect_report(
    """
      lawn 0,0 -2,-2 -2,2 0,0.001 4,4 4,-4
      gate 0,0
      paving 0,-5 3.5,-5 3.5,5 0,5
      """,
    "-w 0.5 --angle 90",
    """
      direction  pieces  turns  twice m²  paved m  cost
            90°       1      5       1.6      0.0  23.2  <- chosen
      Cost = 4 × turns + 2 × m² crossed twice + 1 × m on paving

      Mow at 90°: 13 m from the gate and back, with 5 turns.
      Lawn      7.78 m²  3,110 patches
      Cut       3.74 m²  1,495 patches
      To trim   4.04 m²  1,615 patches
      Paving   12.42 m²  4,970 patches

      """,
  )
}
