// Points and boxes, in whole millimetres. Y is up.
import vectors { Vec3, vec3 }

// The map reaches 10,000 km from the origin along each axis.
pub const map_reach = 10_000_000_000

// This is far wider than the map, since loose bounds and a camera's view stick out of it.
pub type Coordinate = Int where -(1 << 52) <= it <= 1 << 52

pub data Point { x: Coordinate, y: Coordinate, z: Coordinate }

pub fn point(x: Coordinate, y: Coordinate, z: Coordinate) -> Point { Point { x, y, z } }

pub fn Point.plus(self, other: Point) -> Point { point(@x + other.x, @y + other.y, @z + other.z) }

pub fn Point.minus(self, other: Point) -> Point { point(@x - other.x, @y - other.y, @z - other.z) }

pub fn Point.negated(self) -> Point { point(-@x, -@y, -@z) }

pub fn Point.vector(self) -> Vec3<F64> { vec3(F64(@x), F64(@y), F64(@z)) }

pub fn Point.is_at_most(self, other: Point) -> Bool {
  @x <= other.x and @y <= other.y and @z <= other.z
}

pub fn Point.is_on_map(self) -> Bool {
  @x.abs() <= map_reach and @y.abs() <= map_reach and @z.abs() <= map_reach
}

// A box whose edges follow the axes. It includes its faces, and may be flat or a single point.
pub data Bounds { low: Point, high: Point } where low.is_at_most(high)

pub type MapBounds = Bounds where it.low.is_on_map() and it.high.is_on_map()

spec fn is_map_range(low: Int, high: Int) -> Bool {
  -10_000_000_000 <= low <= high <= 10_000_000_000
}

// Returns none if the corners are out of order or off the map.
pub fn map_bounds(low: Point, high: Point) -> MapBounds? {
  claim (result is not none)
    == (is_map_range(low.x, high.x) and is_map_range(low.y, high.y) and is_map_range(low.z, high.z))
  claim if result is some(bounds) { bounds.low == low and bounds.high == high }

  if not low.is_at_most(high) { return none }
  MapBounds.of(Bounds { low, high })
}

pub fn Bounds.contains(self, inner: Bounds) -> Bool {
  // The rules about cubes all rest on this, so it's spelled out without any helper.
  claim result
    == (@low.x <= inner.low.x
      and inner.high.x <= @high.x
      and @low.y <= inner.low.y
      and inner.high.y <= @high.y
      and @low.z <= inner.low.z
      and inner.high.z <= @high.z)

  @low.is_at_most(inner.low) and inner.high.is_at_most(@high)
}

pub fn Bounds.longest_edge(self) -> Int {
  claim [@high.x - @low.x, @high.y - @low.y, @high.z - @low.z].max() == result

  max(@high.x - @low.x, max(@high.y - @low.y, @high.z - @low.z))
}

pub fn Bounds.center(self) -> Point {
  point((@low.x + @high.x) >> 1, (@low.y + @high.y) >> 1, (@low.z + @high.z) >> 1)
}

pub spec fn is_offset(from: Point, to: Point, offset: Point) -> Bool {
  to.x - from.x == offset.x and to.y - from.y == offset.y and to.z - from.z == offset.z
}

// Returns none if the box would leave the map.
pub fn shifted(bounds: MapBounds, offset: Point) -> MapBounds? {
  claim if result is some(moved) {
    is_offset(bounds.low, moved.low, offset) and is_offset(bounds.high, moved.high, offset)
  }

  map_bounds(bounds.low.plus(offset), bounds.high.plus(offset))
}
