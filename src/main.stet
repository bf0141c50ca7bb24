// The command: reads a drawing, plans the mowing, saves the picture and prints the comparison.
import cli
import io
import system
import ./animation { Seconds }
import ./drawing
import ./exact
import ./gates
import ./lawn { Width }
import ./picture
import ./plan { DirectionCount, Prices }
import ./report
import ./site
import ./stripes { Degrees }

type Meters = Decimal(3) where 0.1 <= it <= 20, "must be from 0.1 to 20 meters"

// Plans how to mow a lawn in stripes.
data Options {
  lawn: cli.File,
  width: Meters,                    // the mower's cutting width
  out: cli.File,                    // where to save the animated SVG
  directions: DirectionCount = 12,  // try N evenly spaced directions, and the longest side's
  angles: List<Degrees>,            // try only these, counterclockwise from east
  turn_cost: u16 = 4,               // what a turn costs
  twice_cost: u16 = 2,              // what a square meter that's crossed twice costs
  paving_cost: u16 = 1,             // what a meter on paving costs
  seconds: Seconds = 45,            // how long the mowing takes in the picture
}

Options is cli.Cli {
  lawn as "LAWN", width as "-w --width METERS", out as "-o --out", angles as "--angle DEGREES"
}

const gate_blocked = "the mower can't get in at the gate: there's no room for it within one width"
  + ", so move the gate away from any sharp corner, bed or tree"

type WouldOverwrite {}

// What's drawn and printed is just what `gates.pick` returned, for the drawing that was read. So
// that function's claims hold of it.
claim before gates.pick(drawn, _, _, _) { drawing.parse returned drawn }

claim before picture.svg(drawn, picked, _) { gates.pick(drawn) returned picked }
claim before report.text(drawn, picked) { gates.pick(drawn) returned picked }
claim before io.save_or_print(_, _) { gates.pick returned _ }

// Planning takes memory for every patch of the rectangle around the lawn, so that's limited.
claim before plan.make(yard, width, _, _) {
  not exact.spans_more_than(yard.outline, 4_000_000 * width * width)
}

// An edge that crosses or touches itself doesn't say which ground is lawn.
claim before plan.make(yard, _, _, _) { not exact.meets_itself(yard.outline) }

fn run(options: Options) {
  if io.is_same_file(options.lawn.path(), options.out.path()) { fail WouldOverwrite {} }

  width = Width(options.width.units)
  drawn = drawing.parse(io.read_text(options.lawn.path()))
  drawing.check_size(drawn, width)

  directions = if options.angles.is_empty() {
    plan.usual_directions(drawn.outline, options.directions)
  } else {
    plan.distinct_directions(options.angles)
  }

  prices = Prices {
    turn: options.turn_cost,
    twice: options.twice_cost,
    paving: options.paving_cost,
  }

  picked = gates.pick(drawn, width, directions, prices)

  // Saving replaces the file, so this has to be asked first.
  prints_picture = io.is_same_file(options.out.path(), "/dev/stdout")
  io.save_or_print(options.out.path(), add => add(picture.svg(drawn, picked, options.seconds)))
  summary = report.text(drawn, picked)
  if prints_picture { io.print_error(summary.trim_suffix("\n")) } else { io.write_stdout(summary) }
}

fn main() -> u8 {
  options = cli.read<Options>("mow") catch e { return cli.report(e) }
  run(options) catch e {
    return match e {
      drawing.Mistake(mistake) => stop(1, "{options.lawn.text()}: {mistake.message()}")
      site.GateBlocked(_) => stop(1, gate_blocked)
      plan.NoGrassInReach(_) => stop(1, "the mower can't reach any grass")
      WouldOverwrite(_) => stop(2, "--out would overwrite the drawing")
      io.Error(reason) => stop(2, "{reason}")
    }
  }

  0
}

fn stop(exit_code: u8, message: Str) -> u8 {
  io.report(exit_code, "mow: {system.unquoted_line(message)}")
}
