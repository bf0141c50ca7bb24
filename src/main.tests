// These tests run the real main on a simulated machine.
import server/scenarios { CommandResult, read_file, run_command, write_file }

fn with_tool(scene: fn()) {
  files = [("plot", "lawn 0,0 10,0 10,6 0,6\ngate 0,0.8\n")]
  scenarios.run(main, autostart: false, files: files.map(x => (x.0, x.1.bytes)), scene)
}

fn refusal(exit_code: u8, message: Str) -> CommandResult {
  CommandResult { exit_code, stderr: "mow: {message}\n" }
}

// Runs the command on this drawing, on a machine of its own. Only a success may leave a picture.
fn run_on(text: Str, options: Str = "-w 0.5") -> CommandResult {
  var ran = CommandResult {}
  with_tool(() => {
    write_file("a.lawn", text)
    ran = run_command("a.lawn -o a.svg {options}")
    expect (read_file("a.svg") is not none) == (ran.exit_code == 0)
  })

  ran
}

fn expect_report(text: Str, options: Str, printed: Str) {
  expect run_on(text, options) == CommandResult { stdout: printed }
}

// The drawing is refused with one line, and there's no report or picture.
fn expect_mistake(text: Str, message: Str) {
  expect run_on(text) == refusal(1, "a.lawn: {message}")
}

const no_room = "the mower can't get in at the gate: there's no room for it within one width"
  + ", so move the gate away from any sharp corner, bed or tree"

test "it prints how the directions compare" with scenarios {
  with_tool(() => {
    expect run_command("plot -o plan.svg -w 0.5 --directions 4") == CommandResult {
      stdout: """
        direction  pieces  turns  twice m²   cost
               0°       1     13       4.8   61.6  <- chosen
              45°       1     25      15.7  131.4
              90°       1     23      14.2  120.4
             135°       1     25      15.7  131.4
        Cost = 4 × turns + 2 × m² crossed twice

        Mow at 0°: 134 m from the gate and back, with 13 turns.
        Lawn     60.00 m²  24,000 patches
        Cut      59.92 m²  23,968 patches
        To trim   0.08 m²      32 patches

        """,
    }
  })
}

test "the user can choose the directions and the prices" with scenarios {
  with_tool(() => {
    printed = run_command(
      "plot -o plan.svg -w 0.5 --angle 270 --angle 12.5 --turn-cost 1 --twice-cost 0"
    ).stdout
    rows = printed.lines()[1..3].map(line => line.words().list())
    expect rows.map(row => row[0]) == ["12.5°", "90°"]
    expect rows.all(row => row[4] == "{row[2]}.0")
    expect printed.lines()[3] == "Cost = 1 × turns + 0 × m² crossed twice"
  })
}

test "a lawn that can't be mowed exits with 1, and a wrong command with 2" with scenarios {
  with_tool(() => {
    write_file("typo", "lawn 0,0 4,0 4,4\ntree 3;1 0.2\n")
    expect run_command("typo -o plan.svg -w 0.5")
      == refusal(1, "typo: line 2: expected a point, such as 3,4.5")
    expect run_command("plot -o plan.svg -w 7") == refusal(1, no_room)
    expect run_command("x -o plan.svg -w 0.5") == refusal(2, "\"x\": no such file or folder")
    expect run_command("plot -o plan.svg -w {each("53", "0.099")}")
      == refusal(2, "--width: must be from 0.1 to 20 meters (see --help)")
    expect run_command("plot -o plan.svg -w 0.5 --directions 0").exit_code == 2
    expect run_command("plot -o plan.svg -w 0.5 --paving-cost {each(-1, 65_536)}").exit_code == 2
    expect read_file("plan.svg") is none
  })
}

test "it saves the picture, but never over the drawing" with scenarios {
  with_tool(() => {
    expect run_command("plot -o plan.svg -w 0.5").exit_code == 0
    expect read_file("plan.svg") is some(page) and page.contains("<title>Mow at 0°</title>")
    expect run_command("plot -o ./plot -w 0.5") == refusal(2, "--out would overwrite the drawing")
    expect read_file("plot") is some(text) and text.starts_with("lawn")
  })
}

test "a lawn or a bed that meets itself is refused" with scenarios {
  message = "the outline crosses or touches itself, so check the order of its corners"
  expect_mistake("lawn 0,0 5,5 10,10 10,0 5,5 0,10\ngate 0,5\n", "line 1: {message}")
  expect_mistake(
    "lawn 0,0 20,0 20,10 0,10\ngate 0,5\nbed 5,3 9,3 9,7 5,7 5,3 5,7 9,7 9,3\n",
    "line 3: {message}",
  )
}

test "corners may repeat or lie along a side, and separate shapes may touch" with scenarios {
  expect_report(
    """
      lawn 0,0 10,0 20,0 20,0 20,10 0,10 0,0
      gate 0,5
      bed 5,0 9,0 9,4 5,4
      bed 9,4 12,4 12,7 9,7
      """,
    "-w 0.5 --angle 0",
    """
      direction  pieces  turns  twice m²   cost
             0°       3     45      32.9  245.8  <- chosen
      Cost = 4 × turns + 2 × m² crossed twice

      Mow at 0°: 440 m from the gate and back, with 45 turns.
      Lawn     175.00 m²  70,000 patches
      Cut      174.84 m²  69,936 patches
      To trim    0.16 m²      64 patches

      """,
  )
}

test "a gate that's more than 1 m from the edge is refused" with scenarios {
  (plot, message) = ("lawn 0,0 20,0 20,10 0,10\n", "the gate is more than 1 m from the lawn's edge")
  expect_mistake("{plot}gate 500,5\n", "line 2: {message}")
  expect_mistake("gate -1.001,5\n{plot}", "line 1: {message}")
}

test "a gate that's exactly 1 m from the edge moves onto it" with scenarios {
  expect_report(
    "gate -1,5\nlawn 0,0 20,0 20,10 0,10\n",
    "-w 0.5 --angle 0",
    """
      direction  pieces  turns  twice m²   cost
             0°       1     23      25.9  143.8  <- chosen
      Cost = 4 × turns + 2 × m² crossed twice

      Mow at 0°: 465 m from the gate and back, with 23 turns.
      Lawn     200.00 m²  80,000 patches
      Cut      199.92 m²  79,968 patches
      To trim    0.08 m²      32 patches

      """,
  )
}

test "a lawn's size is judged after every other mistake, and before a blocked gate" with scenarios {
  park = "lawn 0,0 20000,0 20000,10000 0,10000\n"
  expect_mistake("{park}gate 0,5\npond", "line 3: expected lawn, bed, tree, paving, path or gate")
  expect_mistake(park, "there's no gate")
  expect_mistake("{park}gate 5,5", "line 2: the gate is more than 1 m from the lawn's edge")
  expect_mistake(
    "{park}gate 0,5\ntree 0,5 3",
    "the lawn is too large for this width, so check that it's drawn in meters",
  )
}

const long_plot = "lawn 0,0 20,0 20,10 0,10\ngate 0,5\n"

test "paving that meets itself is refused, and so is a path that goes nowhere" with scenarios {
  expect_mistake(
    "{long_plot}paving 2,2 6,6 6,2 2,6\n",
    "line 3: the outline crosses or touches itself, so check the order of its corners",
  )
  expect_mistake(
    "{long_plot}path 1.2 4,4 4,4\n",
    "line 3: a path needs a width and two different points",
  )
}

test "if paving leaves no grass to cut, it says so, unless the gate is blocked" with scenarios {
  paving = each(
    "paving -1,-1 21,-1 21,11 -1,11",
    "bed 9,-1 10,-1 10,11 9,11\npaving -1,-1 9.5,-1 9.5,11 -1,11",
  )
  expect run_on("{long_plot}{paving}\n") == refusal(1, "the mower can't reach any grass")
  expect run_on("{long_plot}{paving}\ntree 0,5 1\n") == refusal(1, no_room)
}

test "a narrow path is crossed by every stripe, and each meter on it costs 1" with scenarios {
  expect_report(
    """
      lawn 0,0 20,0 20,10 0,10
      gate 0,5
      path 1.2 10,-1 10,11
      """,
    "-w 0.5 --angle 0",
    """
      direction  pieces  turns  twice m²  paved m   cost
             0°       1     23      24.8     26.4  168.0  <- chosen
      Cost = 4 × turns + 2 × m² crossed twice + 1 × m on paving

      Mow at 0°: 465 m from the gate and back, with 23 turns.
      Lawn     188.00 m²  75,200 patches
      Cut      187.92 m²  75,168 patches
      To trim    0.08 m²      32 patches
      Paving    12.00 m²   4,800 patches

      """,
  )
}

test "paving that overlaps counts once, at the price that's given" with scenarios {
  expect_report(
    """
      lawn 0,0 20,0 20,10 0,10
      gate 0,5
      paving 9,-1 11,-1 11,11 9,11
      path 1 11,-1 11,5 11,11
      """,
    "-w 0.5 --angle 0 --paving-cost 3",
    """
      direction  pieces  turns  twice m²  paved m   cost
             0°       1     23      23.6     55.0  304.2  <- chosen
      Cost = 4 × turns + 2 × m² crossed twice + 3 × m on paving

      Mow at 0°: 465 m from the gate and back, with 23 turns.
      Lawn     175.00 m²  70,000 patches
      Cut      174.92 m²  69,968 patches
      To trim    0.08 m²      32 patches
      Paving    25.00 m²  10,000 patches

      """,
  )
}

test "stepping stones can decide the direction" with scenarios {
  expect_report(
    """
      lawn 0,0 10,0 10,10 0,10
      gate 0,5
      paving 3.6,3 3.6,3.3 3.9,3.3 3.9,3
      paving 3.6,4 3.6,4.4 3.9,4.4 3.9,4
      paving 3.6,5 3.6,5.4 3.9,5.4 3.9,5
      """,
    "-w 0.5 --angle 0 --angle 90 --turn-cost 0 --twice-cost 0",
    """
      direction  pieces  turns  twice m²  paved m  cost
             0°       1     23      16.8      1.2   1.2
            90°       1     23      18.2      0.0   0.0  <- chosen
      Cost = 0 × turns + 0 × m² crossed twice + 1 × m on paving

      Mow at 90°: 246 m from the gate and back, with 23 turns.
      Lawn     99.67 m²  39,868 patches
      Cut      99.59 m²  39,836 patches
      To trim   0.08 m²      32 patches
      Paving    0.33 m²     132 patches

      """,
  )
}

test "paving in a bed or off the lawn counts for nothing, and still has its figures"
    with scenarios {
  expect_report(
    """
      lawn 0,0 20,0 20,10 0,10
      gate 0,5
      bed 5,0 9,0 9,4 5,4
      paving 6,1 8,1 8,3 6,3
      paving circle 25,5 2
      """,
    "-w 0.5 --angle 0",
    """
      direction  pieces  turns  twice m²  paved m   cost
             0°       3     35      29.4      0.0  198.8  <- chosen
      Cost = 4 × turns + 2 × m² crossed twice + 1 × m on paving

      Mow at 0°: 443 m from the gate and back, with 35 turns.
      Lawn     184.00 m²  73,600 patches
      Cut      183.88 m²  73,552 patches
      To trim    0.12 m²      48 patches
      Paving     0.00 m²       0 patches

      """,
  )
}

test "of two gates, it names the cheaper, and prints that one's table" with scenarios {
  expect_report(
    """
      lawn 0,0 20,0 20,10 0,10
      gate 10,0
      gate 0,5
      """,
    "-w 0.5 --angle 0 --angle 90",
    """
      direction  pieces  turns  twice m²   cost
             0°       1     23      25.9  143.8  <- chosen
            90°       1     43      27.9  227.8
      Cost = 4 × turns + 2 × m² crossed twice

      Use the gate on line 3.
      Mow at 0°: 465 m from the gate and back, with 23 turns.
      Lawn     200.00 m²  80,000 patches
      Cut      199.92 m²  79,968 patches
      To trim    0.08 m²      32 patches

      """,
  )
}

test "a tie between gates goes to the one written first" with scenarios {
  expect_report(
    """
      lawn 0,0 20,0 20,10 0,10
      gate 10,0
      gate 0,5
      """,
    "-w 0.5 --angle 0 --angle 90 --turn-cost 0 --twice-cost 0",
    """
      direction  pieces  turns  twice m²  cost
             0°       1     23      28.2   0.0  <- chosen
            90°       1     43      27.4   0.0
      Cost = 0 × turns + 0 × m² crossed twice

      Use the gate on line 2.
      Mow at 0°: 466 m from the gate and back, with 23 turns.
      Lawn     200.00 m²  80,000 patches
      Cut      199.92 m²  79,968 patches
      To trim    0.08 m²      32 patches

      """,
  )
}

test "a blocked gate is passed over" with scenarios {
  expect_report(
    """
      gate 20,5
      lawn 0,0 20,0 20,10 0,10
      bed 18,3 21,3 21,7 18,7
      gate -0.5,5
      """,
    "-w 0.5 --angle 0",
    """
      direction  pieces  turns  twice m²   cost
             0°       1     27      26.4  160.8  <- chosen
      Cost = 4 × turns + 2 × m² crossed twice

      Use the gate on line 4.
      Mow at 0°: 453 m from the gate and back, with 27 turns.
      Lawn     192.00 m²  76,800 patches
      Cut      191.88 m²  76,752 patches
      To trim    0.12 m²      48 patches

      """,
  )
}

test "a gate's line is counted with the comments and blank lines" with scenarios {
  expect_report(
    """
      # Front and back, joined by the drive.
      lawn 0,0 16,0 16,36 0,36
      gate 14,0
      bed -1,10 12,10 12,20 -1,20  # the house
      tree 3,4 0.3
      tree 12,30 0.4
      paving 12,-1 17,-1 17,24 -1,24 -1,20 12,20
      path 1.2 7,-1 7,10

      gate 7,0  # the front path
      gate 0,30
      """,
    "-w 0.5 --angle 0 --angle 90",
    """
      direction  pieces  turns  twice m²  paved m   cost
             0°       8     61      26.9     95.9  393.7  <- chosen
            90°       9     74      45.5     69.1  456.1
      Cost = 4 × turns + 2 × m² crossed twice + 1 × m on paving

      Use the gate on line 11.
      Mow at 0°: 783 m from the gate and back, with 61 turns.
      Lawn     299.18 m²  119,672 patches
      Cut      299.10 m²  119,640 patches
      To trim    0.08 m²       32 patches
      Paving   156.00 m²   62,400 patches

      """,
  )
}

test "eight gates are all tried at the same prices" with scenarios {
  expect_report(
    """
      lawn 0,0 20,0 20,10 0,10
      paving 10,-1 21,-1 21,11 10,11
      gate 20,5
      gate 20,2
      gate 15,0
      gate 15,10
      gate 12,0
      gate 0,5
      gate 5,0
      gate 20,8
      """,
    "-w 0.5 --angle 0 --paving-cost 3",
    """
      direction  pieces  turns  twice m²  paved m   cost
             0°       1     23      14.0     10.2  150.6  <- chosen
      Cost = 4 × turns + 2 × m² crossed twice + 3 × m on paving

      Use the gate on line 9.
      Mow at 0°: 239 m from the gate and back, with 23 turns.
      Lawn     100.00 m²  40,000 patches
      Cut       99.96 m²  39,984 patches
      To trim    0.04 m²      16 patches
      Paving   100.00 m²  40,000 patches

      """,
  )
}

test "if every gate is blocked, it says so" with scenarios {
  expect run_on("{long_plot}gate 20,5\nbed 18,3 21,3 21,7 18,7\nbed -1,3 2,3 2,7 -1,7\n")
    == refusal(1, no_room)
}

test "a far gate is a mistake beside a good one, and so is a ninth gate" with scenarios {
  nine = List.filled_by(9, i => "gate {2 * i + 2},0\n").join("")
  expect_mistake("{long_plot}gate 10,5\n", "line 3: the gate is more than 1 m from the lawn's edge")
  expect_mistake("lawn 0,0 20,0 20,10 0,10\n{nine}", "line 10: there are already eight gates")
}

test "a lawn whose curve overlaps itself is refused, ahead of a later line's mistake"
    with scenarios {
  message =
    "the curve crosses or touches itself once it's smoothed, so add more points or leave out curve"
  expect_mistake(
    "lawn curve 0,0 30,0 30,20 15.25,20 15.25,5 14.75,5 14.75,20 0,20\ngate 0,0\n",
    "line 1: {message}",
  )
  expect_mistake(
    "gate 15,14\nlawn curve 0,0 30,0 30,20 15.5,20 15.5,5 14.5,5 14.5,20 0,20\ntree 3,3 0\n",
    "line 2: {message}",
  )
}

test "with more points, a curved lawn keeps its notch" with scenarios {
  expect_report(
    "lawn curve 0,0 30,0 30,20 16.25,20 15.25,19 15.25,5 14.75,5 14.75,19 13.75,20 0,20\ngate 0,0\n",
    "-w 0.5 --angle 90",
    """
      direction  pieces  turns  twice m²   cost
            90°       5     76      65.3  434.6  <- chosen
      Cost = 4 × turns + 2 × m² crossed twice

      Mow at 90°: 1,646 m from the gate and back, with 76 turns.
      Lawn     728.74 m²  291,495 patches
      Cut      727.26 m²  290,903 patches
      To trim    1.48 m²      592 patches

      """,
  )
}

test "a curved bed may overlap itself" with scenarios {
  expect_report(
    """
      lawn 0,0 14,0 14,10 0,10
      gate 0,5
      bed curve 3,3 11,3 11,8 7.1,8 7.1,4 6.9,4 6.9,8 3,8
      """,
    "-w 0.5 --angle 0",
    """
      direction  pieces  turns  twice m²   cost
             0°       5     44      26.2  228.4  <- chosen
      Cost = 4 × turns + 2 × m² crossed twice

      Mow at 0°: 257 m from the gate and back, with 44 turns.
      Lawn     89.62 m²  35,850 patches
      Cut      89.18 m²  35,674 patches
      To trim   0.44 m²     176 patches

      """,
  )
}

test "a fence post doesn't hide the longest side's direction" with scenarios {
  expect_report(
    "lawn 0,0 8,1 16,2 16,12 8,11 0,10\ngate 0,5\n",
    "-w 0.5",
    """
      direction  pieces  turns  twice m²   cost
             0°       1     25      22.9  145.8
           7.1°       1     21      10.1  104.2  <- chosen
            15°       1     25      24.0  148.0
            30°       1     31      24.8  173.6
            45°       1     35      24.6  189.2
            60°       1     37      25.6  199.2
            75°       1     37      24.0  196.0
            90°       1     35      24.1  188.2
           105°       1     39      23.9  203.8
           120°       1     41      26.0  216.0
           135°       1     41      27.2  218.4
           150°       1     39      26.4  208.8
           165°       1     33      27.1  186.2
      Cost = 4 × turns + 2 × m² crossed twice

      Mow at 7.1°: 348 m from the gate and back, with 21 turns.
      Lawn     160.00 m²  64,000 patches
      Cut      159.52 m²  63,806 patches
      To trim    0.48 m²     194 patches

      """,
  )
}

test "nor does one that's written first" with scenarios {
  expect_report(
    "lawn 30,4 45,6 60,8 60,12 30,12 0,4 0,0 15,2\ngate 0,2\n",
    "-w 0.5 --directions 2",
    """
      direction  pieces  turns  twice m²   cost
             0°       1     25      42.9  185.8
           7.6°       1     17      33.0  134.0  <- chosen
            90°       1    123      62.5  617.0
      Cost = 4 × turns + 2 × m² crossed twice

      Mow at 7.6°: 818 m from the gate and back, with 17 turns.
      Lawn     360.00 m²  144,000 patches
      Cut      358.89 m²  143,555 patches
      To trim    1.11 m²      445 patches

      """,
  )
}

test "a corner that's a millimeter off the line makes two sides" with scenarios {
  expect_report(
    "lawn 0,0 8,1.001 16,2 16,12 8,11.001 0,10\ngate 0,5\n",
    "-w 0.5 --directions 2",
    """
      direction  pieces  turns  twice m²   cost
             0°       1     25      22.2  144.4  <- chosen
            90°       1     35      24.1  188.2
      Cost = 4 × turns + 2 × m² crossed twice

      Mow at 0°: 387 m from the gate and back, with 25 turns.
      Lawn     160.00 m²  64,000 patches
      Cut      159.52 m²  63,806 patches
      To trim    0.48 m²     194 patches

      """,
  )
}

test "a gate in a sharp corner is refused with what to do about it" with scenarios {
  expect run_on("lawn 0,0 10,0 5,8\ngate 0,0\n") == refusal(1, no_room)
  expect run_on("lawn 0,0 10,0 5,8\ngate 0.5,0\n").exit_code == 0
}

type Angle = Int where 30 <= it <= 120

test "whatever blocks a gate, the refusal's advice works" (
  corner: Angle,
  heading: u16,
  is_narrow: Bool,
) with scenarios {
  width = if is_narrow { 0.1 } else { 0.53 }
  (start, end) = (F64(heading), F64(Int(heading) + corner))
  (obstacle, is_in_the_way) =
    each(("", false), ("tree 0,0 {width}", true), ("bed circle 0,0 {width}", true))
  shapes = "lawn 0,0 {toward(start, 12 * width)} {toward(end, 12 * width)}\n{obstacle}"
  ran = run_on("{shapes}\ngate 0,0", "-w {width} --angle 0")
  if is_in_the_way or corner <= 60 or ran.exit_code != 0 { expect ran == refusal(1, no_room) }
  if not is_in_the_way and corner >= 85 { expect ran.exit_code == 0 }

  expect run_on("{shapes}\ngate {toward(start, 6 * width)}", "-w {width} --angle 0").exit_code == 0
}

fn toward(degrees: F64, meters: F64) -> Text {
  angle = degrees.to_radians()
  "{(meters * angle.cos()).to_fixed(3)},{(meters * angle.sin()).to_fixed(3)}"
}
