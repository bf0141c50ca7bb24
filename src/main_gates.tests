// Where the command lets a gate be, and which of several it picks.
import server/scenarios
import ./main { expect_mistake, expect_report, no_room, refusal, run_on }
import ./samples { long_plot }

test "a gate that's exactly 1 m from the edge moves onto it" with scenarios {
  expect_report(
    "gate -1,5\nlawn 0,0 20,0 20,10 0,10\n",
    "-w 0.5 --angle 0",
    """
      direction  pieces  turns  twice m²   cost
             0°       1     23      25.9  143.8  <- chosen
      Cost = 4 × turns + 2 × m² crossed twice

      Mow at 0°: 465 m from the gate and back, with 23 turns.
      Lawn     200.00 m²  80,000 patches
      Cut      199.92 m²  79,968 patches
      To trim    0.08 m²      32 patches

      """,
  )
}

test "a gate that's more than 1 m from the edge is refused" with scenarios {
  (plot, message) = ("lawn 0,0 20,0 20,10 0,10\n", "the gate is more than 1 m from the lawn's edge")
  expect_mistake("{plot}gate 500,5\n", "line 2: {message}")
  expect_mistake("gate -1.001,5\n{plot}", "line 1: {message}")
}

test "a far gate is a mistake beside a good one, and so is a ninth gate" with scenarios {
  nine = List.filled_by(9, i => "gate {2 * i + 2},0\n").join("")
  expect_mistake("{long_plot}gate 10,5\n", "line 3: the gate is more than 1 m from the lawn's edge")
  expect_mistake("lawn 0,0 20,0 20,10 0,10\n{nine}", "line 10: there are already eight gates")
}

test "a gate in a sharp corner is refused with what to do about it" with scenarios {
  expect run_on("lawn 0,0 10,0 5,8\ngate 0,0\n") == refusal(1, no_room)
  expect run_on("lawn 0,0 10,0 5,8\ngate 0.5,0\n").exit_code == 0
}

type Angle = Int where 30 <= it <= 120

test "whatever blocks a gate, the refusal's advice works" (
  corner: Angle,
  heading: u16,
  is_narrow: Bool,
) with scenarios {
  width = if is_narrow { 0.1 } else { 0.53 }
  (start, end) = (F64(heading), F64(Int(heading) + corner))
  (obstacle, is_in_the_way) =
    each(("", false), ("tree 0,0 {width}", true), ("bed circle 0,0 {width}", true))
  shapes = "lawn 0,0 {toward(start, 12 * width)} {toward(end, 12 * width)}\n{obstacle}"
  ran = run_on("{shapes}\ngate 0,0", "-w {width} --angle 0")
  if is_in_the_way or corner <= 60 or ran.exit_code != 0 { expect ran == refusal(1, no_room) }
  if not is_in_the_way and corner >= 85 { expect ran.exit_code == 0 }

  expect run_on("{shapes}\ngate {toward(start, 6 * width)}", "-w {width} --angle 0").exit_code == 0
}

fn toward(degrees: F64, meters: F64) -> Text {
  angle = degrees.to_radians()
  "{(meters * angle.cos()).to_fixed(3)},{(meters * angle.sin()).to_fixed(3)}"
}

test "a drawing whose gates are all blocked is refused" with scenarios {
  expect run_on("{long_plot}gate 20,5\nbed 18,3 21,3 21,7 18,7\nbed -1,3 2,3 2,7 -1,7\n")
    == refusal(1, no_room)
}

test "a blocked gate is passed over" with scenarios {
  expect_report(
    """
      gate 20,5
      lawn 0,0 20,0 20,10 0,10
      bed 18,3 21,3 21,7 18,7
      gate -0.5,5
      """,
    "-w 0.5 --angle 0",
    """
      direction  pieces  turns  twice m²   cost
             0°       1     27      26.4  160.8  <- chosen
      Cost = 4 × turns + 2 × m² crossed twice

      Use the gate on line 4.
      Mow at 0°: 453 m from the gate and back, with 27 turns.
      Lawn     192.00 m²  76,800 patches
      Cut      191.88 m²  76,752 patches
      To trim    0.12 m²      48 patches

      """,
  )
}

test "of two gates, the report names the cheaper, and has that one's table" with scenarios {
  expect_report(
    """
      lawn 0,0 20,0 20,10 0,10
      gate 10,0
      gate 0,5
      """,
    "-w 0.5 --angle 0 --angle 90",
    """
      direction  pieces  turns  twice m²   cost
             0°       1     23      25.9  143.8  <- chosen
            90°       1     43      27.9  227.8
      Cost = 4 × turns + 2 × m² crossed twice

      Use the gate on line 3.
      Mow at 0°: 465 m from the gate and back, with 23 turns.
      Lawn     200.00 m²  80,000 patches
      Cut      199.92 m²  79,968 patches
      To trim    0.08 m²      32 patches

      """,
  )
}

test "a tie between gates goes to the one written first" with scenarios {
  expect_report(
    """
      lawn 0,0 20,0 20,10 0,10
      gate 10,0
      gate 0,5
      """,
    "-w 0.5 --angle 0 --angle 90 --turn-cost 0 --twice-cost 0",
    """
      direction  pieces  turns  twice m²  cost
             0°       1     23      28.2   0.0  <- chosen
            90°       1     43      27.4   0.0
      Cost = 0 × turns + 0 × m² crossed twice

      Use the gate on line 2.
      Mow at 0°: 466 m from the gate and back, with 23 turns.
      Lawn     200.00 m²  80,000 patches
      Cut      199.92 m²  79,968 patches
      To trim    0.08 m²      32 patches

      """,
  )
}

test "eight gates are all tried at the same prices" with scenarios {
  expect_report(
    """
      lawn 0,0 20,0 20,10 0,10
      paving 10,-1 21,-1 21,11 10,11
      gate 20,5
      gate 20,2
      gate 15,0
      gate 15,10
      gate 12,0
      gate 0,5
      gate 5,0
      gate 20,8
      """,
    "-w 0.5 --angle 0 --paving-cost 3",
    """
      direction  pieces  turns  twice m²  paved m   cost
             0°       1     23      14.0     10.2  150.6  <- chosen
      Cost = 4 × turns + 2 × m² crossed twice + 3 × m on paving

      Use the gate on line 9.
      Mow at 0°: 239 m from the gate and back, with 23 turns.
      Lawn     100.00 m²  40,000 patches
      Cut       99.96 m²  39,984 patches
      To trim    0.04 m²      16 patches
      Paving   100.00 m²  40,000 patches

      """,
  )
}

test "a gate's line is counted with the comments and blank lines" with scenarios {
  expect_report(
    """
      # Front and back, joined by the drive.
      lawn 0,0 16,0 16,36 0,36
      gate 14,0
      bed -1,10 12,10 12,20 -1,20  # the house
      tree 3,4 0.3
      tree 12,30 0.4
      paving 12,-1 17,-1 17,24 -1,24 -1,20 12,20
      path 1.2 7,-1 7,10

      gate 7,0  # the front path
      gate 0,30
      """,
    "-w 0.5 --angle 0 --angle 90",
    """
      direction  pieces  turns  twice m²  paved m   cost
             0°       8     61      26.9     95.9  393.7  <- chosen
            90°       9     74      45.5     69.1  456.1
      Cost = 4 × turns + 2 × m² crossed twice + 1 × m on paving

      Use the gate on line 11.
      Mow at 0°: 783 m from the gate and back, with 61 turns.
      Lawn     299.18 m²  119,672 patches
      Cut      299.10 m²  119,640 patches
      To trim    0.08 m²       32 patches
      Paving   156.00 m²   62,400 patches

      """,
  )
}

test "the gate that reaches more grass is named, and the rest is left to trim" with scenarios {
  expect_report(
    """
      lawn 0,0 20,0 20,10 0,10
      bed 16,-1 17,-1 17,11 16,11
      gate 20,5
      gate 0,5
      """,
    "-w 0.5 --angle 0 --angle 90",
    """
      direction  pieces  turns  twice m²   cost
             0°       1     23      22.3  136.6  <- chosen
            90°       1     35      24.0  188.0
      Cost = 4 × turns + 2 × m² crossed twice

      Use the gate on line 4.
      Mow at 0°: 377 m from the gate and back, with 23 turns.
      Lawn     190.00 m²  76,000 patches
      Cut      159.92 m²  63,968 patches
      To trim   30.08 m²  12,032 patches

      """,
  )
}
