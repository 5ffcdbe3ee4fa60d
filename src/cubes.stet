// The octree's cubes, and the rules for which one an object is filed in.
//
// All cubes come from one fixed grid, and are numbered depth first, so a cube and everything below
// it have consecutive numbers. A store's root is just one of these cubes. When it grows outward,
// every cube keeps its number, and so no object has to be re-filed.
import ./geometry { Bounds, MapBounds, Point, point }

const top_level = 20
const smallest_side = 1 << 15  // about 33 m

pub type Level = Int where 0 <= it <= top_level
type Octant = Int where 0 <= it < 8

// The number of cubes in a full tree, for each level of its top cube.
const tree_sizes = [
  0o1, 0o11, 0o111, 0o1111, 0o11111, 0o111111, 0o1111111, 0o11111111, 0o111111111, 0o1111111111,
  0o11111111111, 0o111111111111, 0o1111111111111, 0o11111111111111, 0o111111111111111,
  0o1111111111111111, 0o11111111111111111, 0o111111111111111111, 0o1111111111111111111,
  0o11111111111111111111, 0o111111111111111111111,
]

pub type CubeNumber = Int where 0 <= it < tree_sizes[top_level]

pub type Cube { pub readonly number: CubeNumber, pub readonly level: Level, corner: Point }

// The origin lies a third of the way along the grid, which is well inside a cube at every level.
// In the middle, two signs on either side of it would need the top cube as their root.
pub fn Cube.top() -> Cube {
  start = -(smallest_side << top_level) / 3
  Cube { number: 0, level: top_level, corner: point(start, start, start) }
}

pub fn Cube.numbered(number: CubeNumber) -> Cube {
  var cube = Cube.top()
  while cube.number != number { cube = cube.child_toward(number) }
  cube
}

pub fn Cube.side(self) -> Int { smallest_side << @level }

// Returns the highest number of any cube below this one.
pub fn Cube.last_number(self) -> Int { @number + tree_sizes[@level] - 1 }

// Returns whether the number is that of this cube, or of one below it.
pub fn Cube.spans(self, number: Int) -> Bool { @number <= number <= @last_number() }

// The loose bounds reach half a side beyond each face.
pub fn Cube.loose_bounds(self) -> Bounds {
  before = @side() / 2
  after = @side() + before
  Bounds {
    low: @corner.minus(point(before, before, before)),
    high: @corner.plus(point(after, after, after)),
  }
}

pub fn Cube.holds(self, bounds: Bounds) -> Bool { @loose_bounds().contains(bounds) }

fn Cube.child(self, octant: Octant) -> Cube {
  require @level > 0

  half = @side() / 2
  step = point(
    if octant % 2 == 1 { half } else { 0 },
    if octant % 4 >= 2 { half } else { 0 },
    if octant >= 4 { half } else { 0 },
  )
  Cube {
    number: @number + 1 + octant * tree_sizes[@level - 1],
    level: @level - 1,
    corner: @corner.plus(step),
  }
}

fn Cube.child_toward(self, number: Int) -> Cube {
  require @spans(number), number != @number

  @child((number - @number - 1) / tree_sizes[@level - 1])
}

fn Cube.child_around(self, spot: Point) -> Cube {
  require @level > 0

  half = @side() / 2
  within = spot.minus(@corner)
  @child(Int(within.x >= half) + 2 * Int(within.y >= half) + 4 * Int(within.z >= half))
}

// Returns the cube to file a box in: the smallest one around its center that's at least twice as
// long as the box. A cube just as long would hold it too, but might leave it no room to move.
pub fn home_of(bounds: MapBounds) -> Cube {
  center = bounds.center()
  edge = bounds.longest_edge()
  var cube = Cube.top()
  while cube.level > 0 and cube.side() >= 4 * edge { cube = cube.child_around(center) }
  cube
}

// Returns the cube for an object that was filed in `current`, and now has these bounds.
pub fn home_after_move(current: Cube, bounds: MapBounds) -> Cube {
  if current.holds(bounds) { current } else { home_of(bounds) }
}

// Returns the smallest cube that spans both the root and another cube.
pub fn grown_root(root: Cube, other: Cube) -> Cube {
  if root.spans(other.number) { return root }

  var cube = Cube.top()
  while cube.number != other.number {
    next = cube.child_toward(other.number)
    if not next.spans(root.number) { break }
    cube = next
  }

  cube
}
