// A ray, as for picking the object under the cursor.
import ./geometry { Bounds, Point, point }
import ./region { HalfSpace, Region, dot }

pub data Ray { origin: Point, direction: Point } where direction != point(0, 0, 0)

// Returns the endless ray from `origin` through `target`, or none if they're the same point.
pub fn through(origin: Point, target: Point) -> Ray? {
  direction = target.minus(origin)
  if direction == point(0, 0, 0) { none } else { Ray { origin, direction } }
}

// A box that the ray misses is either behind its origin along an axis, or beside its line when
// seen along an axis.
pub fn Ray.region(self) -> Region {
  Point { x, y, z } = @direction
  var normals = List<Point>()
  for axis in [point(1, 0, 0), point(0, 1, 0), point(0, 0, 1)] {
    if dot(axis, @direction) <= 0 { normals.push(axis) }
    if dot(axis, @direction) >= 0 { normals.push(axis.negated()) }
  }

  for across in [point(0, -z, y), point(z, 0, -x), point(-y, x, 0)] {
    normals.extend([across, across.negated()])
  }

  Region { sides: normals.map(normal => HalfSpace { normal, limit: dot(normal, @origin) }) }
}

// Returns how far the ray goes before it enters a box that it touches, to the nearest millimetre.
pub fn Ray.distance_to(self, bounds: Bounds) -> Int {
  to_low = bounds.low.minus(@origin)
  to_high = bounds.high.minus(@origin)
  var steps = 0.0
  for (step, low, high) in [
    (@direction.x, to_low.x, to_high.x),
    (@direction.y, to_low.y, to_high.y),
    (@direction.z, to_low.z, to_high.z),
  ] {
    if step != 0 {
      steps = max(steps, F64(if step > 0 { low } else { high }) / F64(step))
    }
  }

  (steps * @direction.vector().length()).round().to_int() else panic("the box is on the ray")
}
