// Draws the lawn and its route as SVG. Inside the drawing, units are millimeters from the lawn's
// southwest corner, and y runs north.
import markup
import ./animation { Seconds, Timeline }
import ./geometry { Bounds, Point }
import ./lawn { Lawn, Width }
import ./route { Leg, Route, Track }
import ./tour { Tour }

pub const light = "#9ed66b"
pub const dark = "#4f9a3f"
pub const edged = "#74b853"
pub const scrap = "#ff7a1a"
pub const stone = "#cfc8ba"
const long_grass = "#4c5f2b"
const wheel_marks = "#6f685c"

// Where the lawn goes on the page, in pixels.
pub data Frame { bounds: Bounds, left: F64, top: F64, pixels_per_mm: F64 }

pub fn Frame.fit(yard: Lawn, left: F64, top: F64, max_width: F64, max_height: F64) -> Frame {
  bounds = Bounds.around(yard.outline)
  size = bounds.high.vector() - bounds.low.vector()
  pixels_per_mm = min(max_width / size.x, max_height / size.y)
  Frame { bounds, left, top, pixels_per_mm }
}

pub fn Frame.x(self, point: Point) -> F64 { @left + F64(point.x - @bounds.low.x) * @pixels_per_mm }

pub fn Frame.y(self, point: Point) -> F64 { @top + F64(@bounds.high.y - point.y) * @pixels_per_mm }

// The point's place in the drawing. Browsers lose precision on large numbers, and Chromium paints
// no grass at all on a lawn that's 100 km from the origin.
fn Frame.local(self, point: Point) -> Point {
  Point { x: point.x - @bounds.low.x, y: point.y - @bounds.low.y }
}

// The length in the drawing that shows as this many pixels.
fn Frame.mm(self, pixels: F64) -> Text { (pixels / @pixels_per_mm).to_fixed(2) }

table color(track: Track) -> Str {
  :stripe_out                      => light
  :stripe_back                     => dark
  :edging or :gateway or :crossing => edged
}

pub fn draw(
  yard: Lawn,
  unused_gates: [Point],
  found: Tour,
  width: Width,
  frame: Frame,
  seconds: Seconds,
) -> Html {
  timeline = Timeline { mowing_seconds: seconds, route_length: found.route.length() }
  origin = frame.bounds.low
  scale = frame.pixels_per_mm
  outline = path_data(yard.outline, frame) + "Z"
  """
    <g transform="matrix({scale} 0 0 {-scale} {frame.x(origin)} {frame.y(origin)})" fill="none" stroke-linecap="round" stroke-linejoin="round">
    <clipPath id="lawn"><path d="{outline}"/></clipPath>
    <path d="{outline}" stroke="#6b5b45" stroke-width="{frame.mm(8)}"/>
    {faint_gates(unused_gates, width, frame)}{gate(frame.local(yard.gate), width, frame)}
    <g clip-path="url(#lawn)">
    {grass(outline, found.route, width, frame, timeline)}{paving(yard, found.route, width, frame, timeline)}
    {beds(yard, frame)}
    {yard.trees.map(tree => draw_tree(frame.local(tree.center), tree.radius))}
    </g>
    {timeline.mower(width, ring_radius: 8 / scale)}
    </g>
    {piece_numbers(found.pieces, width, frame)}
    """
}

fn path_data(points: [Point], frame: Frame) -> Text {
  "M" + points.map(point => frame.local(point)).map(point => "{point.x} {point.y}").join(" ")
}

fn legs_data(legs: [Leg], frame: Frame) -> Text {
  path_data([legs[0].path.from] + legs.map(leg => leg.path.to), frame)
}

// At the end the whole lawn is painted as scrap, under the route at the mower's width. So what
// still shows is exactly what the mower missed. Edging lies on top of the stripes, as the laps
// leave it.
fn grass(outline: Str, route: Route, width: Width, frame: Frame, timeline: Timeline) -> Html {
  var striped = List<Html>(), edging = List<Html>(), driven = 0.0
  for legs in route.legs.chunks_by(leg => leg.track) {
    length = legs.sum(leg => leg.path.length())
    cut = timeline.growing_path(legs_data(legs, frame), color(legs[0].track), driven, length)
    if legs[0].track is :stripe_out | :stripe_back { striped.push(cut) } else { edging.push(cut) }
    driven += length
  }

  scraps: Html = """
    <path fill="{scrap}" d="{outline}"/>
    <path id="route" stroke="{edged}" d="{legs_data(route.legs, frame)}"/>
    """
  """
    <g stroke-width="{width}">
    <path fill="{long_grass}" d="{outline}"/>
    {timeline.when_done(scraps)}
    {striped}{edging}</g>
    """
}

// The paving hides the stripes and scraps under it, and shows the route as a thin line instead.
fn paving(yard: Lawn, route: Route, width: Width, frame: Frame, timeline: Timeline) -> Html {
  if yard.paving.is_empty() { return "" }

  shapes: List<Html> = yard.paving.map(shape => "<path d='{path_data(shape, frame)}Z'/>")
  line = timeline.growing_path(legs_data(route.legs, frame), wheel_marks, 0, route.length())
  """

    <g fill="{stone}">{shapes}</g>
    <clipPath id="paving">{shapes}</clipPath>
    <g clip-path="url(#paving)" stroke-width="{width / 16}">{line}</g>
    """
}

fn beds(yard: Lawn, frame: Frame) -> Html {
  shapes: List<Html> = yard.beds.map(bed => "<path d='{path_data(bed, frame)}Z'/>")
  """
    <pattern id="flowers" width="44" height="38" patternUnits="userSpaceOnUse" patternTransform="rotate(24) scale({frame.mm(1)})">
    <rect width="44" height="38" fill="#5a3e2b"/>
    <path d="M5 11l7-5M26 5l6 7M15 30l7-6M33 25l6 6M3 26l4 4" stroke="#4d7c3a" stroke-width="4"/>
    <path d="M8 8h0M36 28h0" stroke="#f48fb1" stroke-width="8"/>
    <path d="M29 9h0M5 29h0" stroke="#fff6e0" stroke-width="6"/>
    <path d="M19 26h0" stroke="#b39ddb" stroke-width="8"/>
    <path d="M8 8h0M36 28h0M29 9h0M5 29h0M19 26h0" stroke="#ffd54f" stroke-width="2.5"/>
    </pattern>
    <g fill="url(#flowers)">{shapes}</g>
    """
}

// A dotted ring with round dots makes a leafy edge, which stays inside the tree's own circle.
fn draw_tree(center: Point, radius: Int) -> Html {
  """
    <g transform="translate({center.x} {center.y}) scale({F64(radius) / 100})"><circle r="100" fill="#5a3e2b"/><circle r="66" fill="#1f6b3a" stroke="#1f6b3a" stroke-width="62" stroke-dasharray="0 59.2"/><circle cx="-6" cy="8" r="34" fill="#3f9455" stroke="#3f9455" stroke-width="44" stroke-dasharray="0 42.7"/></g>
    """
}

// A doorstep, whose inner half the lawn hides.
fn gate(place: Point, width: Width, frame: Frame) -> Html {
  radius = frame.mm((0.75 * F64(width) * frame.pixels_per_mm).clamp(9, 28))
  """
    <circle cx="{place.x}" cy="{place.y}" r="{radius}" fill="#e3d5b8" stroke="#6b5b45" stroke-width="{frame.mm(1.5)}"/>
    """
}

fn faint_gates(places: [Point], width: Width, frame: Frame) -> Html {
  if places.is_empty() { return "" }
  "<g opacity='0.35'>{places.map(place => gate(frame.local(place), width, frame))}</g>\n"
}

// A number is no taller than its stripe, so on a large lawn it takes zooming in to read them.
fn piece_numbers(middles: [Point], width: Width, frame: Frame) -> Html {
  size = min(11.0, 0.8 * F64(width) * frame.pixels_per_mm)
  labels: List<Html> = List.filled_by(middles.size, i => {
    x = frame.x(middles[i]).to_fixed(2)
    y = (frame.y(middles[i]) + 0.36 * size).to_fixed(2)
    "<text x='{x}' y='{y}'>{i + 1}</text>"
  })

  """
    <g font-size="{size.to_fixed(2)}" font-weight="bold" text-anchor="middle" fill="#fff" stroke="#24491f" stroke-width="{(size / 4).to_fixed(2)}" stroke-linejoin="round" paint-order="stroke">{labels}</g>
    """
}
