import ./samples { at }

type Inside = Int where 0 <= it <= 40
type Anywhere = Int where -10 <= it <= 50

test "a path meets just the boxes that it ends in or touches a side of" (
  corners: List<(Anywhere, Anywhere, Anywhere, Anywhere)>,
  from: (Inside, Inside),
  to: (Inside, Inside),
) {
  boxes = corners.map(((x, y, far_x, far_y)) => Bounds.around([at(x, y), at(far_x, far_y)]))
  path = Segment { from: at(from.0, from.1), to: at(to.0, to.1) }
  met = Boxes(Bounds { low: at(0, 0), high: at(40, 40) }, boxes).met_by(path)
  expect met == List.filled_by(boxes.size, i => i).filter(i => {
    Bounds { low, high } = boxes[i]
    boxes[i].overlaps(Bounds.around([path.from]))
      or geometry.edges([low, at(high.x, low.y), high, at(low.x, high.y)]).any(side => {
        side.crosses(path)
          or [path.from, path.to].any(end => side.comes_within(end, 0))
          or path.comes_within(side.from, 0)
      })
  })
}
