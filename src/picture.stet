// Lays out the page: the garden, with a key below it and the comparison of directions beside it.
import markup
import ./animation { Seconds }
import ./drawing { Drawing }
import ./garden { Frame }
import ./gates { Pick }
import ./geometry
import ./plan { Plan, Trial }
import ./report

const margin = 48
const top = 112
const map_width = 800
const map_height = 620
const row_height = 26
const chosen_color = "#d5eab9"
const turns_color = "#5b7fa6"
const twice_color = "#d9b44a"
const paved_color = "#8f887c"

// How much wider the comparison is for its column of meters on paving.
fn paved_column(found: Plan) -> Int {
  if found.has_paving { 62 } else { 0 }
}

fn panel_width(found: Plan) -> Int { 400 + paved_column(found) }

pub fn svg(drawn: Drawing, picked: Pick, seconds: Seconds) -> Text {
  yard = drawn.lawn_from(picked.gate)
  unused_gates = drawn.gates.filter(gate => gate != picked.gate).map(gate => gate.place)
  found = picked.plan
  best = found.best()
  frame = Frame.fit(yard, F64(margin), F64(top), F64(map_width), F64(map_height))
  key_top = geometry.nearest_int(frame.y(frame.bounds.low)) + 44
  panel_left = max(geometry.nearest_int(frame.x(frame.bounds.high)), 560) + margin
  page_width = panel_left + panel_width(found) + margin
  page_height = max(key_top + 30, top + row_height * (found.trials.size + 4)) + 36
  area = report.areas(found)
  title = "Mow at {report.degrees(best.direction)}"
  advice: Html = if report.gate_advice(drawn, picked) is some(sentence) {
    "<tspan dx='20' font-size='16'>{sentence}</tspan>"
  } else {
    ""
  }

  page: Html = """
    <svg xmlns="http://www.w3.org/2000/svg" viewBox="0 0 {page_width} {page_height}" width="{page_width}" height="{page_height}" font-family="sans-serif" font-size="13" fill="#33302a">
    <title>{title}</title>
    <rect width="100%" height="100%" fill="#f7f3e8"/>
    <text x="{margin}" y="48" font-size="26" font-weight="bold">{title}{advice}</text>
    <text x="{margin}" y="72" font-size="14">{report.route_summary(found)}. Of {area.lawn} m², it cuts {area.cut} m² and leaves {area.to_trim} m² to trim.</text>
    {garden.draw(yard, unused_gates, best.tour, found.width, frame, seconds)}
    <g transform="translate({margin} {key_top})">{key(frame, found)}</g>
    <g transform="translate({panel_left} {top})">{comparison(found)}</g>
    </svg>

    """
  page.xml()
}

fn swatch(x: Int, y: Int, color: Str, label: Str) -> Html {
  "<rect x='{x}' y='{y - 11}' width='13' height='13' rx='3' fill='{color}'/><text x='{x + 19}' y='{y}'>{label}</text>"
}

fn key(frame: Frame, found: Plan) -> Html {
  // The scale bar is a round length of at most 160 pixels.
  longest = 160 / frame.pixels_per_mm
  power = F64(10).pow(longest.log10().floor())
  millimeters = power * if longest >= 5 * power { 5 } else if longest >= 2 * power { 2 } else { 1 }
  length = (millimeters * frame.pixels_per_mm).to_fixed(1)
  paving: Html = if found.has_paving { swatch(332, 28, garden.stone, "paving") } else { "" }
  """
    {swatch(0, 0, garden.light, "out")}{swatch(58, 0, garden.dark, "back")}{swatch(126, 0, garden.edged, "edging")}{swatch(208, 0, garden.scrap, "trim by hand")}
    <circle cx="338" cy="-4.5" r="6.5" fill="#e3d5b8" stroke="#6b5b45"/><text x="351">gate</text>
    <text x="402">1, 2, 3 the pieces</text>
    <path d="M0 20v6h{length}v-6" fill="none" stroke="#33302a"/><text x="{length}" dx="8" y="28">{millimeters / 1000} m</text>{paving}
    """
}

// A table of the directions, with a bar for each that shows what its cost is made of.
fn comparison(found: Plan) -> Html {
  var rows: List<Html> = [
    "<g font-size='11' fill='#77705f'>{table_cells(report.headings(found))}</g>\n",
  ]
  highest = found.trials.map(trial => F64(trial.cost)).max() else panic("a plan has trials")
  for i, trial in found.trials {
    mark: Html = if i == found.chosen {
      "<rect x='-4' y='-17' width='{panel_width(found) + 8}' height='25' rx='5' fill='{chosen_color}'/>"
    } else {
      ""
    }

    bars: Html = if highest > 0 { cost_bar(trial, found, 110 / highest) } else { "" }
    rows.push("""
      <g transform="translate(0 {row_height * (i + 1)})">{mark}{table_cells(report.cells(trial, found))}{bars}</g>

      """)
  }

  below = row_height * (found.trials.size + 1) + 12
  paved_key: Html = if found.has_paving {
    swatch(192, below + 24, paved_color, "on paving")
  } else {
    ""
  }

  """
    {rows}<text y="{below}">{report.formula(found)}</text>
    {swatch(0, below + 24, turns_color, "turns")}{swatch(72, below + 24, twice_color, "crossed twice")}{paved_key}
    """
}

fn table_cells(cells: [Text]) -> List<Html> {
  right_edges = [50, 98, 146, 212, 274, 336]
  List.filled_by(cells.size, i => "<text x='{right_edges[i]}' text-anchor='end'>{cells[i]}</text>")
}

fn cost_bar(trial: Trial, found: Plan, scale: F64) -> Html {
  whole = (F64(trial.cost) * scale).to_fixed(1)
  turning = (F64(trial.turns * found.prices.turn) * scale).to_fixed(1)
  unpaved = (F64(trial.cost - trial.paved_meters * found.prices.paving) * scale).to_fixed(1)
  left = 286 + paved_column(found)

  // Each bar covers the start of the one before it.
  paved: Html = if found.has_paving { bar(left, whole, paved_color) } else { "" }
  "{paved}{bar(left, unpaved, twice_color)}{bar(left, turning, turns_color)}"
}

fn bar(left: Int, length: Str, color: Str) -> Html {
  """
    <rect x="{left}" y="-11" width="{length}" height="13" fill="{color}"/>
    """
}
