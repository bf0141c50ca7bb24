// These tests run the real main on a simulated machine. The ones here are about its options and its
// files. The other main_*.tests files use these helpers to try it on drawings.
import server/scenarios { CommandResult, read_file, run_command, write_file }

const plot = "lawn 0,0 10,0 10,6 0,6\ngate 0,0.8\n"

fn with_tool(scene: fn()) {
  scenarios.run(main, autostart: false, files: [("plot", plot.bytes)], scene)
}

pub fn refusal(exit_code: u8, message: Str) -> CommandResult {
  CommandResult { exit_code, stderr: "mow: {message}\n" }
}

// Runs the command on this drawing, on a machine of its own. Only a success may leave a picture.
pub fn run_on(text: Str, options: Str = "-w 0.5") -> CommandResult {
  var ran = CommandResult {}
  with_tool(() => {
    write_file("a.lawn", text)
    ran = run_command("a.lawn -o a.svg {options}")
    expect (read_file("a.svg") is not none) == (ran.exit_code == 0)
  })

  ran
}

pub fn expect_report(text: Str, options: Str, printed: Str) {
  expect run_on(text, options) == CommandResult { stdout: printed }
}

// The drawing is refused with one line, and there's no report or picture.
pub fn expect_mistake(text: Str, message: Str) {
  expect run_on(text) == refusal(1, "a.lawn: {message}")
}

pub const no_room = "the mower can't get in at the gate: there's no room for it within one width"
  + ", so move the gate away from any sharp corner, bed or tree"

test "the command prints how the directions compare" with scenarios {
  with_tool(() => {
    expect run_command("plot -o plan.svg -w 0.5 --directions 4") == CommandResult {
      stdout: """
        direction  pieces  turns  twice m²   cost
               0°       1     13       4.8   61.6  <- chosen
              45°       1     25      15.7  131.4
              90°       1     23      14.2  120.4
             135°       1     25      15.7  131.4
        Cost = 4 × turns + 2 × m² crossed twice

        Mow at 0°: 134 m from the gate and back, with 13 turns.
        Lawn     60.00 m²  24,000 patches
        Cut      59.92 m²  23,968 patches
        To trim   0.08 m²      32 patches

        """,
    }
  })
}

test "the user can choose the directions and the prices" with scenarios {
  with_tool(() => {
    printed = run_command(
      "plot -o plan.svg -w 0.5 --angle 270 --angle 12.5 --turn-cost 1 --twice-cost 0"
    ).stdout
    rows = printed.lines()[1..3].map(line => line.words().list())
    expect rows.map(row => row[0]) == ["12.5°", "90°"]
    expect rows.all(row => row[4] == "{row[2]}.0")
    expect printed.lines()[3] == "Cost = 1 × turns + 0 × m² crossed twice"
  })
}

test "a lawn that can't be mowed exits with 1, and a wrong command with 2" with scenarios {
  with_tool(() => {
    write_file("typo", "lawn 0,0 4,0 4,4\ntree 3;1 0.2\n")
    expect run_command("typo -o plan.svg -w 0.5")
      == refusal(1, "typo: line 2: expected a point, such as 3,4.5")
    expect run_command("plot -o plan.svg -w 7") == refusal(1, no_room)
    expect run_command("x -o plan.svg -w 0.5") == refusal(2, "\"x\": no such file or folder")
    expect run_command("plot -o plan.svg -w {each("53", "0.099")}")
      == refusal(2, "--width: must be from 0.1 to 20 meters (see --help)")
    expect run_command("plot -o plan.svg -w 0.5 --directions 0").exit_code == 2
    expect run_command("plot -o plan.svg -w 0.5 --paving-cost {each(-1, 65_536)}").exit_code == 2
    expect read_file("plan.svg") is none
  })
}

test "the command saves the picture, but never over the drawing" with scenarios {
  with_tool(() => {
    expect run_command("plot -o plan.svg -w 0.5").exit_code == 0
    expect read_file("plan.svg") is some(page) and page.contains("<title>Mow at 0°</title>")
    expect run_command("plot -o ./plot -w 0.5") == refusal(2, "--out would overwrite the drawing")
    expect read_file("plot") == plot
  })
}
