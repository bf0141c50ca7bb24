// Puts a plan into words and a table.
import unicode
import ./drawing { Drawing }
import ./gates { Pick }
import ./geometry
import ./plan { Plan, Trial }
import ./stripes { Degrees }

pub fn headings(found: Plan) -> List<Text> {
  var row: List<Text> = ["direction", "pieces", "turns", "twice m²"]
  if found.has_paving { row.push("paved m") }
  row.push("cost")
  row
}

pub fn degrees(direction: Degrees) -> Text { "{direction.text().without_trailing_zeros()}°" }

// One cell for each of `headings`.
pub fn cells(trial: Trial, found: Plan) -> List<Text> {
  var row: List<Text> = [
    degrees(trial.direction),
    "{trial.tour.pieces.size}",
    "{trial.turns}",
    "{trial.area_twice}",
  ]
  if found.has_paving { row.push("{trial.paved_meters}") }
  row.push("{trial.cost}")
  row
}

pub fn formula(found: Plan) -> Text {
  on_paving = if found.has_paving { " + {found.prices.paving} × m on paving" } else { "" }
  "Cost = {found.prices.turn} × turns + {found.prices.twice} × m² crossed twice{on_paving}"
}

// With one gate, there's nothing to say.
pub fn gate_advice(drawn: Drawing, picked: Pick) -> Text? {
  if drawn.gates.size == 1 { return none }
  "Use the gate on line {picked.gate.line_number}."
}

pub fn route_summary(found: Plan) -> Text {
  best = found.best()
  meters = geometry.nearest_int(best.tour.route.length() / 1000)
  "{meters.with_commas()} m from the gate and back, with {best.turns.with_noun("turn")}"
}

// In square meters. There are two places, since the scraps on a tidy lawn come to very little.
pub type Area = Decimal(2)

pub data Areas { lawn: Area, cut: Area, to_trim: Area, paving: Area }

// The cut area takes up the rounding, so that the stated figures add up.
pub fn areas(found: Plan) -> Areas {
  claim result.cut + result.to_trim == result.lawn
  claim result.lawn == plan.square_meters<Area>(found.lawn_patches, found.patch_side)
  claim result.to_trim == plan.square_meters<Area>(found.best().coverage.to_trim, found.patch_side)
  claim result.paving == plan.square_meters<Area>(found.paving_patches, found.patch_side)

  lawn = plan.square_meters<Area>(found.lawn_patches, found.patch_side)
  to_trim = plan.square_meters<Area>(found.best().coverage.to_trim, found.patch_side)
  paving = plan.square_meters<Area>(found.paving_patches, found.patch_side)
  Areas { lawn, cut: lawn - to_trim, to_trim, paving }
}

pub fn text(drawn: Drawing, picked: Pick) -> Text {
  found = picked.plan
  var rows: List<List<Text>> = [headings(found)]
  for i, trial in found.trials {
    var row = cells(trial, found)
    if i == found.chosen { row.push("<- chosen") }
    rows.push(row)
  }

  coverage = found.best().coverage
  area = areas(found)
  var totals: List<List<Text>> = [
    total("Lawn", area.lawn, found.lawn_patches),
    total("Cut", area.cut, coverage.cut),
    total("To trim", area.to_trim, coverage.to_trim),
  ]

  if found.has_paving {
    totals.push(total("Paving", area.paving, found.paving_patches))
  }

  advice = if gate_advice(drawn, picked) is some(sentence) { "{sentence}\n" } else { "" }
  """
    {unicode.format_table(rows, rows[0].map(_ => :right))}{formula(found)}

    {advice}Mow at {degrees(found.best().direction)}: {route_summary(found)}.
    {unicode.format_table(totals, [:left, :right, :right])}
    """
}

fn total(name: Str, area: Area, patch_count: Int) -> List<Text> {
  [name, "{area} m²", patch_count.with_noun("patch", "patches")]
}
