// Puts a plan into words and a table.
import unicode
import ./geometry
import ./plan { Plan, Trial }
import ./stripes { Degrees }

pub const headings: List<Text> = ["direction", "pieces", "turns", "twice m²", "cost"]

pub fn degrees(direction: Degrees) -> Text { "{direction.text().without_trailing_zeros()}°" }

// One cell for each of `headings`.
pub fn cells(trial: Trial) -> List<Text> {
  [
    degrees(trial.direction),
    "{trial.tour.pieces.size}",
    "{trial.turns}",
    "{trial.area_twice}",
    "{trial.cost}",
  ]
}

pub fn formula(found: Plan) -> Text {
  "Cost = {found.prices.turn} × turns + {found.prices.twice} × m² crossed twice"
}

pub fn route_summary(found: Plan) -> Text {
  best = found.best()
  meters = geometry.nearest_int(best.tour.route.length() / 1000)
  "{meters.with_commas()} m from the gate and back, with {best.turns.with_noun("turn")}"
}

// Two places, since the scraps on a tidy lawn come to very little.
pub fn area(found: Plan, patch_count: Int) -> Text {
  "{(F64(patch_count) * F64(found.patch_side * found.patch_side) / 1e6).to_fixed(2)} m²"
}

pub fn text(found: Plan) -> Text {
  var rows: List<List<Text>> = [headings]
  for i, trial in found.trials {
    var row = cells(trial)
    if i == found.chosen { row.push("<- chosen") }
    rows.push(row)
  }

  coverage = found.best().coverage
  totals = [
    total(found, "Lawn", found.lawn_patches),
    total(found, "Cut", coverage.cut),
    total(found, "To trim", coverage.to_trim),
  ]

  """
    {unicode.format_table(rows, [:right, :right, :right, :right, :right])}{formula(found)}

    Mow at {degrees(found.best().direction)}: {route_summary(found)}.
    {unicode.format_table(totals, [:left, :right, :right])}
    """
}

fn total(found: Plan, name: Str, patch_count: Int) -> List<Text> {
  [name, area(found, patch_count), patch_count.with_noun("patch", "patches")]
}
