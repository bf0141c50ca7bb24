// Why the rows and columns near a segment have every patch that a disc on it could cover.
part of patches

spec fn is_in_reach_at(segment: Segment, share: Share, x: Int, y: Int, reach: Int) -> Bool {
  Segment { from, to } = segment
  east = (x - from.x) * share.whole - (to.x - from.x) * share.done
  north = (y - from.y) * share.whole - (to.y - from.y) * share.done
  share.is_valid()
    and -reach * share.whole <= east <= reach * share.whole
    and -reach * share.whole <= north <= reach * share.whole
}

pub proof fn covered_is_in_reach(segment: Segment, x: Int, y: Int, diameter: Int, reach: Int) {
  require 0 <= diameter <= 2 * reach

  claim if goes_over(segment, x, y, diameter) { is_in_reach(segment, x, y, reach) }

  prove every share: Share {
    if covers_at(segment, share, x, y, diameter) { is_in_reach_at(segment, share, x, y, reach) }
  } by {
    east = (x - segment.from.x) * share.whole - (segment.to.x - segment.from.x) * share.done
    north = (y - segment.from.y) * share.whole - (segment.to.y - segment.from.y) * share.done
    geometry.disc_is_in_square(east, north, share.whole, diameter, reach)
  }
}

spec fn rounded_x(segment: Segment, y: Int) -> Int {
  require segment.from.y != segment.to.y

  Segment { from, to } = segment
  from.x + (to.x - from.x) * (y - from.y) / (to.y - from.y)
}

// The part of a sloping segment that's in reach of a row lies between two levels.
proof fn reach_is_by_slope(segment: Segment, x: Int, y: Int, reach: Int) {
  require segment.from.y != segment.to.y

  spec below = rounded_x(segment, max(y - reach, min(segment.from.y, segment.to.y)))
  spec above = rounded_x(segment, min(y + reach, max(segment.from.y, segment.to.y)))
  claim if is_in_reach(segment, x, y, reach) {
    min(below, above) - 1 - reach <= x <= max(below, above) + 1 + reach
  }

  Segment { from, to } = segment
  low = max(y - reach, min(from.y, to.y)) - from.y
  high = min(y + reach, max(from.y, to.y)) - from.y
  prove every share: Share {
    if is_in_reach_at(segment, share, x, y, reach) {
      min(below, above) - 1 - reach <= x <= max(below, above) + 1 + reach
    }
  } by {
    between_levels(to.x - from.x, to.y - from.y, low, high, share.done, share.whole)
  }
}

proof fn between_levels(dx: Int, dy: Int, low: Int, high: Int, done: Int, whole: Int) {
  require dy != 0 and whole > 0 and low * whole <= dy * done <= high * whole

  spec below = dx * low / dy
  spec above = dx * high / dy
  claim (min(below, above) - 1) * whole <= dx * done <= (max(below, above) + 1) * whole
}
