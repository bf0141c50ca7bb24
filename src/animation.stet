// Times the SVG animation. The picture opens on the finished lawn, which is also what a viewer that
// can't animate shows. Then the mower drives its route at a steady speed, rests, and starts again.
import markup
import ./lawn { Width }

pub type Seconds = u16 where it >= 1

const opening_seconds = 2.0
const resting_seconds = 5.0
const fading_seconds = 0.6

pub data Timeline { mowing_seconds: Seconds, route_length: F64 }

fn Timeline.cycle_seconds(self) -> F64 { F64(@mowing_seconds) + resting_seconds }

// The share of the cycle that has passed when the mower has come this far.
fn Timeline.time_at(self, distance: F64) -> F64 {
  distance / @route_length * F64(@mowing_seconds) / @cycle_seconds()
}

fn numbers(values: [F64]) -> Text {
  values.map(value => value.round_to(9).without_exponent()).join(";")
}

// The attributes that make an animation reach its steps at `times`, in every cycle.
fn Timeline.timing(self, times: [F64]) -> Text {
  "keyTimes='{numbers(times)}' begin='{opening_seconds}s' dur='{@cycle_seconds()}s' repeatCount='indefinite'"
}

// Html allows no data in an animation's attributes, so this and `follow_route` write theirs
// unescaped. That's safe for as long as they take only numbers and literals.
fn Timeline.animate(self, attribute: Literal, values: [F64], times: [F64]) -> Html {
  markup.any_html(
    "<animate attributeName='{attribute}' values='{numbers(values)}' {@timing(times)}/>"
  )
}

fn Timeline.follow_route(self) -> Html {
  timing = @timing([0, @time_at(@route_length), 1])
  markup.any_html("""
    <animateMotion keyPoints="0;1;1" calcMode="linear" rotate="auto" {timing}><mpath href="#route"/></animateMotion>
    """)
}

// Draws a part of the route, which begins `start` millimeters along it, as the mower drives it.
// The stroke is one long dash that slides in. Until its time, a gap covers the whole path.
pub fn Timeline.growing_path(self, path_data: Str, color: Str, start: F64, length: F64) -> Html {
  dash = (length + 1).ceil()
  (from, to) = (@time_at(start), @time_at(start + length))
  growth = @animate("stroke-dashoffset", [2 * dash, 2 * dash, dash, 0, 0], [0, from, from, to, 1])
  "<path stroke='{color}' stroke-dasharray='{dash} {3 * dash}' d='{path_data}'>{growth}</path>\n"
}

// Hides `content` while the mower works, and fades it in once the mower is home.
pub fn Timeline.when_done(self, content: Html) -> Html {
  home = @time_at(@route_length)
  fade = @animate("opacity", [0, 0, 1, 1], [0, home, home + fading_seconds / @cycle_seconds(), 1])
  "<g>{fade}\n{content}</g>"
}

// The mower, to scale, which follows the path whose id is "route". It faces along x, and is hidden
// until the animation begins. Where it's too small to spot, a ring shows from under it.
pub fn Timeline.mower(self, width: Width, ring_radius: F64) -> Html {
  """
    <g opacity="0">{@animate("opacity", [1, 1], [0, 1])}
    {@follow_route()}
    <circle r="{ring_radius}" stroke="#d7263d" stroke-width="{ring_radius / 4}"/>
    <g transform="scale({F64(width) / 100})">
    <circle r="48" fill="#d7263d" stroke="#fff" stroke-width="4"/>
    <path d="M14 32h14M14-32h14M-28 32h14M-28-32h14" stroke="#222" stroke-width="12"/>
    <circle r="17" fill="#333"/><path d="M26 10l11-10-11-10" stroke="#fff" stroke-width="6"/>
    </g></g>
    """
}
