// Which shapes the command accepts, and what it says about the others.
import server/scenarios
import ./main { expect_mistake, expect_report }
import ./samples { long_plot }

test "corners may repeat or lie along a side, and separate shapes may touch" with scenarios {
  expect_report(
    """
      lawn 0,0 10,0 20,0 20,0 20,10 0,10 0,0
      gate 0,5
      bed 5,0 9,0 9,4 5,4
      bed 9,4 12,4 12,7 9,7
      """,
    "-w 0.5 --angle 0",
    """
      direction  pieces  turns  twice m²   cost
             0°       3     45      32.9  245.8  <- chosen
      Cost = 4 × turns + 2 × m² crossed twice

      Mow at 0°: 440 m from the gate and back, with 45 turns.
      Lawn     175.00 m²  70,000 patches
      Cut      174.84 m²  69,936 patches
      To trim    0.16 m²      64 patches

      """,
  )
}

test "a lawn or a bed that meets itself is refused" with scenarios {
  message = "the outline crosses or touches itself, so check the order of its corners"
  expect_mistake("lawn 0,0 5,5 10,10 10,0 5,5 0,10\ngate 0,5\n", "line 1: {message}")
  expect_mistake(
    "lawn 0,0 20,0 20,10 0,10\ngate 0,5\nbed 5,3 9,3 9,7 5,7 5,3 5,7 9,7 9,3\n",
    "line 3: {message}",
  )
}

test "paving that meets itself is refused, and so is a path that goes nowhere" with scenarios {
  expect_mistake(
    "{long_plot}paving 2,2 6,6 6,2 2,6\n",
    "line 3: the outline crosses or touches itself, so check the order of its corners",
  )
  expect_mistake(
    "{long_plot}path 1.2 4,4 4,4\n",
    "line 3: a path needs a width and two different points",
  )
}

test "a lawn whose curve overlaps itself is refused, ahead of a later line's mistake"
    with scenarios {
  message =
    "the curve crosses or touches itself once it's smoothed, so add more points or leave out curve"
  expect_mistake(
    "lawn curve 0,0 30,0 30,20 15.25,20 15.25,5 14.75,5 14.75,20 0,20\ngate 0,0\n",
    "line 1: {message}",
  )
  expect_mistake(
    "gate 15,14\nlawn curve 0,0 30,0 30,20 15.5,20 15.5,5 14.5,5 14.5,20 0,20\ntree 3,3 0\n",
    "line 2: {message}",
  )
}

test "with more points, a curved lawn keeps its notch" with scenarios {
  expect_report(
    "lawn curve 0,0 30,0 30,20 16.25,20 15.25,19 15.25,5 14.75,5 14.75,19 13.75,20 0,20\ngate 0,0\n",
    "-w 0.5 --angle 90",
    """
      direction  pieces  turns  twice m²   cost
            90°       5     76      65.3  434.6  <- chosen
      Cost = 4 × turns + 2 × m² crossed twice

      Mow at 90°: 1,646 m from the gate and back, with 76 turns.
      Lawn     728.74 m²  291,495 patches
      Cut      727.26 m²  290,903 patches
      To trim    1.48 m²      592 patches

      """,
  )
}

test "a curved bed may overlap itself" with scenarios {
  expect_report(
    """
      lawn 0,0 14,0 14,10 0,10
      gate 0,5
      bed curve 3,3 11,3 11,8 7.1,8 7.1,4 6.9,4 6.9,8 3,8
      """,
    "-w 0.5 --angle 0",
    """
      direction  pieces  turns  twice m²   cost
             0°       5     44      26.2  228.4  <- chosen
      Cost = 4 × turns + 2 × m² crossed twice

      Mow at 0°: 257 m from the gate and back, with 44 turns.
      Lawn     89.62 m²  35,850 patches
      Cut      89.18 m²  35,674 patches
      To trim   0.44 m²     176 patches

      """,
  )
}

test "a lawn's size is judged after every other mistake, and before a blocked gate" with scenarios {
  park = "lawn 0,0 20000,0 20000,10000 0,10000\n"
  expect_mistake("{park}gate 0,5\npond", "line 3: expected lawn, bed, tree, paving, path or gate")
  expect_mistake(park, "there's no gate")
  expect_mistake("{park}gate 5,5", "line 2: the gate is more than 1 m from the lawn's edge")
  expect_mistake(
    "{park}gate 0,5\ntree 0,5 3",
    "the lawn is too large for this width, so check that it's drawn in meters",
  )
}

test "all the lawn behind a gap that the mower only just fits is left to trim" with scenarios {
  expect_report(
    """
      lawn 0,0 20,0 20,10 0,10
      gate 0,5
      bed 4,0.53 6,0.53 6,11 4,11
      """,
    "-w 0.5 --angle 90",
    """
      direction  pieces  turns  twice m²  cost
            90°       1     12      12.2  72.4  <- chosen
      Cost = 4 × turns + 2 × m² crossed twice

      Mow at 90°: 109 m from the gate and back, with 12 turns.
      Lawn     181.10 m²  72,440 patches
      Cut       40.01 m²  16,005 patches
      To trim  141.09 m²  56,435 patches

      """,
  )
}

test "a mistake after a comment that ends in a bare carriage return is reported" with scenarios {
  expect_mistake(
    "# The plot\r\nlawn 0,0 10,0 10,6 0,6\r\ngate 0,1  # by the shed\rpond 3,3 1\r\n",
    "line 4: expected lawn, bed, tree, paving, path or gate",
  )
}
