// A ray, as for picking the object under the cursor.
part proofs/ray

import ./geometry { Bounds, Point, point }
import ./region { HalfSpace, Region, dot }

pub data Ray { origin: Point, direction: Point } where direction != point(0, 0, 0)

// Returns the endless ray from `origin` through `target`, or none if they're the same point.
pub fn through(origin: Point, target: Point) -> Ray? {
  direction = target.minus(origin)
  if direction == point(0, 0, 0) { none } else { Ray { origin, direction } }
}

// Along one axis, a ray is between a box's faces from time `entry / speed` to `exit / speed`.
spec data Crossing { entry: Int, exit: Int, speed: Int }

spec fn crossing(from: Int, step: Int, low: Int, high: Int) -> Crossing {
  if step >= 0 {
    Crossing { entry: low - from, exit: high - from, speed: step }
  } else {
    Crossing { entry: from - high, exit: from - low, speed: -step }
  }
}

spec fn Ray.along_x(self, bounds: Bounds) -> Crossing {
  crossing(@origin.x, @direction.x, bounds.low.x, bounds.high.x)
}

spec fn Ray.along_y(self, bounds: Bounds) -> Crossing {
  crossing(@origin.y, @direction.y, bounds.low.y, bounds.high.y)
}

spec fn Ray.along_z(self, bounds: Bounds) -> Crossing {
  crossing(@origin.z, @direction.z, bounds.low.z, bounds.high.z)
}

spec fn Crossing.is_ahead(self) -> Bool { @exit >= 0 and (@speed > 0 or @entry <= 0) }

spec fn Crossing.overlaps(self, other: Crossing) -> Bool {
  @entry * other.speed <= other.exit * @speed and other.entry * @speed <= @exit * other.speed
}

// The textbook test: at some time after it starts, the ray is between all three pairs of faces.
pub spec fn Ray.meets(self, bounds: Bounds) -> Bool {
  (x, y, z) = (@along_x(bounds), @along_y(bounds), @along_z(bounds))
  x.is_ahead()
    and y.is_ahead()
    and z.is_ahead()
    and x.overlaps(y)
    and y.overlaps(z)
    and z.overlaps(x)
}

// A box that the ray misses is either behind its origin along an axis, or beside its line when
// seen along an axis.
pub fn Ray.region(self) -> Region {
  claim every bounds: Bounds { result.touches(bounds) == @meets(bounds) }

  Point { x, y, z } = @direction
  proof sides_match_crossings(self)
  Region {
    sides: [
      @side(point(-x.sign(), 0, 0)),
      @side(point(0, -y.sign(), 0)),
      @side(point(0, 0, -z.sign())),
      @side(point(0, -z, y)),
      @side(point(0, z, -y)),
      @side(point(z, 0, -x)),
      @side(point(-z, 0, x)),
      @side(point(-y, x, 0)),
      @side(point(y, -x, 0)),
    ],
  }
}

fn Ray.side(self, normal: Point) -> HalfSpace { HalfSpace { normal, limit: dot(normal, @origin) } }

// Whether the ray goes at least `halves` half millimetres before it reaches one of the faces that
// the box turns toward it. It enters the box when it has reached all of those.
spec fn Ray.is_outside_until(self, bounds: Bounds, halves: Int) -> Bool {
  Point { x, y, z } = @direction
  (x > 0 and takes_at_least(@direction, bounds.low.x - @origin.x, x, halves))
    or (y > 0 and takes_at_least(@direction, bounds.low.y - @origin.y, y, halves))
    or (z > 0 and takes_at_least(@direction, bounds.low.z - @origin.z, z, halves))
    or (x < 0 and takes_at_least(@direction, @origin.x - bounds.high.x, -x, halves))
    or (y < 0 and takes_at_least(@direction, @origin.y - bounds.high.y, -y, halves))
    or (z < 0 and takes_at_least(@direction, @origin.z - bounds.high.z, -z, halves))
}

// Whether `gap / step` times the direction's length is at least `halves / 2`. Both are squared.
spec fn takes_at_least(direction: Point, gap: Int, step: Int, halves: Int) -> Bool {
  Point { x, y, z } = direction
  gap > 0 and 4 * gap * gap * (x * x + y * y + z * z) >= halves * halves * step * step
}

// Returns how far the ray goes before it enters a box that it touches, to the nearest millimetre.
pub fn Ray.distance_to(self, bounds: Bounds) -> Int {
  claim result >= 0 and not @is_outside_until(bounds, 2 * result + 1)
  claim result == 0 or @is_outside_until(bounds, 2 * result - 1)

  to_low = bounds.low.minus(@origin)
  to_high = bounds.high.minus(@origin)
  along_x = @distance_to_slab(@direction.x, to_low.x, to_high.x)
  along_y = @distance_to_slab(@direction.y, to_low.y, to_high.y)
  along_z = @distance_to_slab(@direction.z, to_low.z, to_high.z)
  max(along_x, max(along_y, along_z))
}

// `step` is the direction's part along one axis, and the box lies from `low` to `high` along it.
fn Ray.distance_to_slab(self, step: Int, low: Int, high: Int) -> Int {
  if step > 0 and low > 0 { return scaled_length(@direction, low, step) }
  if step < 0 and high < 0 { return scaled_length(@direction, -high, -step) }
  0
}

// Returns `gap / step` times the direction's length, to the nearest whole number.
fn scaled_length(direction: Point, gap: Int, step: Int) -> Int {
  require gap > 0, step > 0
  claim result >= 0
  claim every longer: Int {
    if longer >= result { not takes_at_least(direction, gap, step, 2 * longer + 1) }
  }

  claim result == 0 or takes_at_least(direction, gap, step, 2 * result - 1)

  halves_squared = times_square(4 * dot(direction, direction), gap, step)

  // Floats can fall on the wrong side of a half, so they only give a first guess.
  guess = F64(gap) / F64(step) * direction.vector().length()
  var length = guess.round().to_int(0, Int.max_value()) else panic("the box is on the ray")
  while squared(2 * length + 1) <= halves_squared { length += 1 }
  while length > 0 and squared(2 * length - 1) > halves_squared {
    invariant length >= 0 and (2 * length + 1) * (2 * length + 1) > halves_squared

    length -= 1
  }

  proof compare_squares(direction, gap, step, halves_squared, 2 * length - 1)
  length
}

// Returns `number` times the square of `gap / step`, rounded down. It divides in two stages, since
// the whole product can pass 128 bits, where `mul_div` is slow.
fn times_square(number: i128, gap: Int, step: Int) -> i128 {
  require number >= 0, gap > 0, step > 0
  claim result * (step * step) <= number * gap * gap < (result + 1) * (step * step)

  once = number * gap
  twice = once / step * gap + once % step * gap / step
  prove twice * step <= once * gap < (twice + 1) * step
  twice / step
}

fn squared(number: Int) -> i128 { i128(number) * number }
