// Helpers that several modules' tests share.
import ./geometry { Point }
import ./route { Route }

pub fn at(x: Int, y: Int) -> Point { Point { x, y } }

pub fn route_through(places: [(Int, Int)]) -> Route {
  var route = Route(at(places[0].0, places[0].1))
  for (x, y) in places { route.drive_to(at(x, y), :edging) }
  route
}
