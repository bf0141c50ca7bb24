// The path of the mower's center.
import math { pi }
import ./geometry { Point, Segment }
import ./lawn { Width }

// What the mower is following. A stripe runs `out` in the direction being tried, or `back`. A
// crossing goes over paving, and isn't meant to cut anything.
pub type Track = gateway | edging | stripe_out | stripe_back | crossing

pub fn Track.reversed(self) -> Track {
  match self {
    :stripe_out => :stripe_back
    :stripe_back => :stripe_out
    :gateway | :edging | :crossing => self
  }
}

pub data Leg { path: Segment, track: Track }

pub type Route { pub readonly start: Point, pub readonly end: Point, pub readonly legs: List<Leg> }
  // The route is unbroken: each leg begins where the one before it ended.
  claim every i in 1..@legs.size { @legs[i].path.from == @legs[i - 1].path.to }
  claim if @legs.size == 0 {
    @end == @start
  } else {
    @legs[0].path.from == @start and @legs[@legs.size - 1].path.to == @end
  }

pub fn Route.new(start: Point) -> Route { Route { start, end: start, legs: [] } }

pub fn Route.drive_to(edit self, to: Point, track: Track) {
  claim @start == old @start and @end == to

  if to == @end { return }
  @legs.push(Leg { path: Segment { from: @end, to }, track })
  @end = to
}

// In millimeters.
pub fn Route.length(self) -> F64 { @legs.sum(leg => leg.path.length()) }

// Adds up all the steering, left and right, where 180 degrees is one turn. Headings are taken over
// at least a tenth of the width, since rounding can point a tiny leg almost anywhere.
pub fn Route.turns(self, width: Width) -> Int {
  var chords = List<Segment>(), from = @start
  for leg in @legs {
    chord = Segment { from, to: leg.path.to }
    if chord.length() < F64(width) / 10 { continue }
    chords.push(chord)
    from = chord.to
  }

  var radians = 0.0
  for i in 1..chords.size {
    (before, after) = (chords[i - 1].vector(), chords[i].vector())
    radians += before.cross(after).atan2(before.dot(after)).abs()
  }

  geometry.nearest_int(radians / pi)
}
