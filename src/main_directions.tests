// Which directions the command tries.
import server/scenarios
import ./main { expect_report }

test "a fence post doesn't hide the longest side's direction" with scenarios {
  expect_report(
    "lawn 0,0 8,1 16,2 16,12 8,11 0,10\ngate 0,5\n",
    "-w 0.5",
    """
      direction  pieces  turns  twice m²   cost
             0°       1     25      22.9  145.8
           7.1°       1     21      10.1  104.2  <- chosen
            15°       1     25      24.0  148.0
            30°       1     31      24.8  173.6
            45°       1     35      24.6  189.2
            60°       1     37      25.6  199.2
            75°       1     37      24.0  196.0
            90°       1     35      24.1  188.2
           105°       1     39      23.9  203.8
           120°       1     41      26.0  216.0
           135°       1     41      27.2  218.4
           150°       1     39      26.4  208.8
           165°       1     33      27.1  186.2
      Cost = 4 × turns + 2 × m² crossed twice

      Mow at 7.1°: 348 m from the gate and back, with 21 turns.
      Lawn     160.00 m²  64,000 patches
      Cut      159.52 m²  63,806 patches
      To trim    0.48 m²     194 patches

      """,
  )
}

test "a fence post that's written first doesn't hide the longest side's direction" with scenarios {
  expect_report(
    "lawn 30,4 45,6 60,8 60,12 30,12 0,4 0,0 15,2\ngate 0,2\n",
    "-w 0.5 --directions 2",
    """
      direction  pieces  turns  twice m²   cost
             0°       1     25      42.9  185.8
           7.6°       1     17      33.0  134.0  <- chosen
            90°       1    123      62.5  617.0
      Cost = 4 × turns + 2 × m² crossed twice

      Mow at 7.6°: 818 m from the gate and back, with 17 turns.
      Lawn     360.00 m²  144,000 patches
      Cut      358.89 m²  143,555 patches
      To trim    1.11 m²      445 patches

      """,
  )
}

test "a corner that's a millimeter off the line makes two sides" with scenarios {
  expect_report(
    "lawn 0,0 8,1.001 16,2 16,12 8,11.001 0,10\ngate 0,5\n",
    "-w 0.5 --directions 2",
    """
      direction  pieces  turns  twice m²   cost
             0°       1     25      22.2  144.4  <- chosen
            90°       1     35      24.1  188.2
      Cost = 4 × turns + 2 × m² crossed twice

      Mow at 0°: 387 m from the gate and back, with 25 turns.
      Lawn     160.00 m²  64,000 patches
      Cut      159.52 m²  63,806 patches
      To trim    0.48 m²     194 patches

      """,
  )
}

test "angles that are half a turn apart are tried once, as a direction under 180°" with scenarios {
  expect_report(
    """
      lawn circle 0,0 6
      gate 6,0
      bed circle -2,1 1.5
      tree 3,-2 0.25
      """,
    "-w 0.53 --angle 200 --angle=-90 --angle 20",
    """
      direction  pieces  turns  twice m²   cost
            20°       7     39      24.8  205.6  <- chosen
            90°       7     40      24.8  209.6
      Cost = 4 × turns + 2 × m² crossed twice

      Mow at 20°: 265 m from the gate and back, with 39 turns.
      Lawn     105.93 m²  37,710 patches
      Cut      105.33 m²  37,495 patches
      To trim    0.60 m²     215 patches

      """,
  )
}
