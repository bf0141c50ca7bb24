// Why a disc that stays clear of an outline's sides is wholly inside it or wholly outside it.
//
// Take the straight way from the path's start to any position that the disc covers. The disc covers
// all of that way at one time or another, so no side meets it. Then a side can only pass one end of
// the way and not the other by going into or out of the strip of ground to the west of the way. A
// closed outline goes in as often as it comes out, so it winds around both ends equally.
part of geometry

pub proof fn stays_on_its_side(path: Segment, outline: [Point], diameter: Int, glimpse: Glimpse) {
  require exact.stays_clear_of_all(path, outline, diameter) and glimpse.is_under(path, diameter)

  claim exact.winding(outline, glimpse.position) == exact.winding(outline, position_of(path.from))

  if outline.size > 0 { sides_so_far(path, outline, diameter, glimpse, outline.size) }
}

proof fn sides_so_far(
  path: Segment,
  outline: [Point],
  diameter: Int,
  glimpse: Glimpse,
  count: Int,
) {
  require exact.stays_clear_of_all(path, outline, diameter) and glimpse.is_under(path, diameter)
  require 0 <= count <= outline.size and outline.size > 0
  decreases count

  spec reached = outline[if count < outline.size { count } else { 0 }]
  claim range_list(0, count)
        .sum(corner => passing(side_of(outline, corner), position_of(path.from)))
      - range_list(0, count).sum(corner => passing(side_of(outline, corner), glimpse.position))
    == strip_of(path, glimpse, reached) - strip_of(path, glimpse, outline[0])

  if count == 0 { return }
  sides_so_far(path, outline, diameter, glimpse, count - 1)
  one_side(path, side_of(outline, count - 1), diameter, glimpse)
}

// A place, in units of one `scale`th of a millimeter.
spec data Fine { x: Int, y: Int }

spec fn fine(point: Point, scale: Int) -> Fine { Fine { x: point.x * scale, y: point.y * scale } }

spec fn left_of(from: Fine, to: Fine, place: Fine) -> Int {
  (to.x - from.x) * (place.y - from.y) - (to.y - from.y) * (place.x - from.x)
}

// The same as `passing`, from the heights of a side's ends and of a place that's `left` of it.
spec fn passes(from: Int, to: Int, y: Int, left: Int) -> Int {
  Int(from <= y < to and left <= 0) - Int(to <= y < from and left >= 0)
}

// 1 in the strip to the west of a way that runs north, and -1 if it runs south.
spec fn strip(from: Int, to: Int, y: Int, left: Int) -> Int {
  Int(from < y <= to and left > 0) - Int(to < y <= from and left < 0)
}

spec fn strip_of(path: Segment, glimpse: Glimpse, corner: Point) -> Int {
  opaque
  Position { x, y, scale } = glimpse.position
  (start, place) = (fine(path.from, scale), fine(corner, scale))
  strip(start.y, y, place.y, left_of(start, Fine { x, y }, place))
}

proof fn one_side(path: Segment, side: Segment, diameter: Int, glimpse: Glimpse) {
  require stays_clear(path, side, diameter) and glimpse.is_under(path, diameter)

  claim passing(side, position_of(path.from)) - passing(side, glimpse.position)
    == strip_of(path, glimpse, side.to) - strip_of(path, glimpse, side.from)

  Position { x, y, scale } = glimpse.position
  (start, end) = (fine(path.from, scale), Fine { x, y })
  (from, to) = (fine(side.from, scale), fine(side.to, scale))
  prove every pairing: Pairing { not meet_at(start, end, from, to, pairing) } by {
    meeting_is_close(path, side, diameter, glimpse, pairing)
  }

  unmet(start, end, from, to)
  in_fine_units(side, glimpse.position)
  in_fine_units(side, Position { x: start.x, y: start.y, scale })
  at_any_scale(side, path.from, scale)
}

proof fn in_fine_units(side: Segment, position: Position) {
  require position.scale > 0

  spec from = fine(side.from, position.scale)
  spec to = fine(side.to, position.scale)
  claim passing(side, position)
    == passes(from.y, to.y, position.y, left_of(from, to, Fine { x: position.x, y: position.y }))
}

proof fn at_any_scale(side: Segment, point: Point, scale: Int) {
  require scale > 0

  claim passing(side, Position { x: point.x * scale, y: point.y * scale, scale })
    == passing(side, position_of(point))
}

// The way from `start` to `end` and the side from `from` to `to` have this place in common.
spec fn meet_at(start: Fine, end: Fine, from: Fine, to: Fine, pairing: Pairing) -> Bool {
  Pairing { on_path, on_edge, whole } = pairing
  pairing.is_valid()
    and (from.x - start.x) * whole + (to.x - from.x) * on_edge == (end.x - start.x) * on_path
    and (from.y - start.y) * whole + (to.y - from.y) * on_edge == (end.y - start.y) * on_path
}

proof fn meeting_is_close(
  path: Segment,
  side: Segment,
  diameter: Int,
  glimpse: Glimpse,
  pairing: Pairing,
) {
  spec position = glimpse.position

  require glimpse.is_under(path, diameter)
  require meet_at(
    fine(path.from, position.scale),
    Fine { x: position.x, y: position.y },
    fine(side.from, position.scale),
    fine(side.to, position.scale),
    pairing,
  )

  claim not stays_clear(path, side, diameter)

  Position { x, y, scale } = position
  Pairing { on_path, on_edge, whole } = pairing
  east = x - path.from.x * scale - (path.to.x - path.from.x) * glimpse.done
  north = y - path.from.y * scale - (path.to.y - path.from.y) * glimpse.done
  close = Pairing {
    on_path: on_path * glimpse.done,
    on_edge: on_edge * scale,
    whole: whole * scale,
  }

  prove close.east(path, side) == on_path * east and close.north(path, side) == on_path * north
  nearer_is_covered(east, north, scale, diameter, on_path, whole * scale)
}

proof fn unmet(start: Fine, end: Fine, from: Fine, to: Fine) {
  require every pairing: Pairing { not meet_at(start, end, from, to, pairing) }

  claim passes(from.y, to.y, start.y, left_of(from, to, start))
      - passes(from.y, to.y, end.y, left_of(from, to, end))
    == strip(start.y, end.y, to.y, left_of(start, end, to))
      - strip(start.y, end.y, from.y, left_of(start, end, from))

  (p, q) = (left_of(from, to, start), left_of(from, to, end))
  (a, b) = (left_of(start, end, from), left_of(start, end, to))
  prove not straddle(p, q, a, b) by {
    sign = if p > q { 1 } else { -1 }
    prove not meet_at(start, end, from, to, Pairing {
      on_path: sign * p,
      on_edge: -sign * a,
      whole: sign * (p - q),
    })
  }

  prove not is_on(from.y, to.y, start.y, p) by {
    prove not meet_at(start, end, from, to, Pairing {
      on_path: 0,
      on_edge: (start.y - from.y).abs(),
      whole: (to.y - from.y).abs(),
    })
  }

  prove not is_on(from.y, to.y, end.y, q) by {
    whole = (to.y - from.y).abs()
    prove not meet_at(start, end, from, to, Pairing {
      on_path: whole,
      on_edge: (end.y - from.y).abs(),
      whole,
    })
  }

  by_signs(start.y, end.y, from.y, to.y, p, q, a, b)
}

// Each of two segments that aren't parallel has its ends on both sides of the other, or on it.
spec fn straddle(p: Int, q: Int, a: Int, b: Int) -> Bool {
  p != q and ((p >= 0 >= q and a <= 0 <= b) or (p <= 0 <= q and a >= 0 >= b))
}

spec fn is_on(from: Int, to: Int, y: Int, left: Int) -> Bool {
  left == 0 and (from <= y < to or to <= y < from)
}

// The way's ends are `p` and `q` to the left of the side, and the side's are `a` and `b` to the
// left of the way. The other four are their heights.
proof fn by_signs(start: Int, end: Int, from: Int, to: Int, p: Int, q: Int, a: Int, b: Int) {
  require p - q == b - a and p * end - q * start == b * from - a * to
  require not straddle(p, q, a, b) and not is_on(from, to, start, p) and not is_on(from, to, end, q)

  claim passes(from, to, start, p) - passes(from, to, end, q)
    == strip(start, end, to, b) - strip(start, end, from, a)

  prove p * (end - start) == b * (from - start) - a * (to - start)
  prove q * (end - start) == b * (from - end) - a * (to - end)
  prove a * (from - to) == p * (end - from) - q * (start - from)
  prove b * (from - to) == p * (end - to) - q * (start - to)
}

// Rounding a crossing up doesn't change which whole millimeters are at or east of it.
proof fn rounded_crossing(start: Int, run: Int, rise: Int, up: Int) {
  require rise > 0

  claim every position: Position {
    (start + (run * up).ceil_div(rise) <= position.x) == (run * up <= rise * (position.x - start))
  }
}
