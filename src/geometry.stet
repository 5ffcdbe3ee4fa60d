// Points and boxes, in whole millimetres. Y is up.
import vectors { Vec3, vec3 }

// The map reaches 10,000 km from the origin along each axis.
pub const map_reach = 10_000_000_000

// This is far wider than the map, since loose bounds and a camera's view stick out of it.
pub type Coordinate = Int where -(1 << 52) <= it <= 1 << 52

pub data Point { x: Coordinate, y: Coordinate, z: Coordinate }

pub fn point(x: Coordinate, y: Coordinate, z: Coordinate) -> Point { Point { x, y, z } }

pub fn Point.plus(self, other: Point) -> Point { point(@x + other.x, @y + other.y, @z + other.z) }

pub fn Point.minus(self, other: Point) -> Point { point(@x - other.x, @y - other.y, @z - other.z) }

pub fn Point.negated(self) -> Point { point(-@x, -@y, -@z) }

pub fn Point.vector(self) -> Vec3<F64> { vec3(F64(@x), F64(@y), F64(@z)) }

pub fn Point.is_at_most(self, other: Point) -> Bool {
  @x <= other.x and @y <= other.y and @z <= other.z
}

pub fn Point.is_on_map(self) -> Bool {
  @x.abs() <= map_reach and @y.abs() <= map_reach and @z.abs() <= map_reach
}

// A box whose edges follow the axes. It includes its faces, and may be flat or a single point.
pub data Bounds { low: Point, high: Point } where low.is_at_most(high)

pub type MapBounds = Bounds where it.low.is_on_map() and it.high.is_on_map()

// Returns none if the corners are out of order or off the map.
pub fn map_bounds(low: Point, high: Point) -> MapBounds? {
  if not low.is_at_most(high) { return none }
  MapBounds.of(Bounds { low, high })
}

pub fn Bounds.contains(self, inner: Bounds) -> Bool {
  @low.is_at_most(inner.low) and inner.high.is_at_most(@high)
}

pub fn Bounds.longest_edge(self) -> Int {
  max(@high.x - @low.x, max(@high.y - @low.y, @high.z - @low.z))
}

pub fn Bounds.center(self) -> Point {
  point((@low.x + @high.x) >> 1, (@low.y + @high.y) >> 1, (@low.z + @high.z) >> 1)
}

// Returns none if the box would leave the map.
pub fn shifted(bounds: MapBounds, offset: Point) -> MapBounds? {
  map_bounds(bounds.low.plus(offset), bounds.high.plus(offset))
}
