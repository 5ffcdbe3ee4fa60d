// The octree's cubes, and the rules for which one an object is filed in.
//
// All cubes come from one fixed grid, and are numbered depth first, so a cube and everything below
// it have consecutive numbers. A store's root is just one of these cubes. When it grows outward,
// every cube keeps its number, and so no object has to be re-filed.
part proofs/cubes

import ./geometry { Bounds, MapBounds, Point, point }

const top_level = 20
const smallest_side = 1 << 15  // about 33 m
const grid_side = smallest_side << top_level

// The origin lies a third of the way along the grid, which is well inside a cube at every level.
// In the middle, two signs on either side of it would need the top cube as their root.
const grid_start = -grid_side / 3

pub type Level = Int where 0 <= it <= top_level
pub type Octant = Int where 0 <= it < 8

// The number of cubes in a full tree, for each level of its top cube.
const tree_sizes = [
  0o1, 0o11, 0o111, 0o1111, 0o11111, 0o111111, 0o1111111, 0o11111111, 0o111111111, 0o1111111111,
  0o11111111111, 0o111111111111, 0o1111111111111, 0o11111111111111, 0o111111111111111,
  0o1111111111111111, 0o11111111111111111, 0o111111111111111111, 0o1111111111111111111,
  0o11111111111111111111, 0o111111111111111111111,
]

pub type CubeNumber = Int where 0 <= it < tree_sizes[top_level]

pub type Cube { pub readonly number: CubeNumber, pub readonly level: Level, corner: Point }
  claim @number + tree_sizes[@level] <= tree_sizes[top_level]
  claim grid_start <= min(@corner.x, min(@corner.y, @corner.z))
  claim max(@corner.x, max(@corner.y, @corner.z)) + @side() <= grid_start + grid_side

pub fn Cube.top() -> Cube {
  Cube { number: 0, level: top_level, corner: point(grid_start, grid_start, grid_start) }
}

pub fn Cube.numbered(number: CubeNumber) -> Cube {
  claim result.number == number and result.is_on_grid()

  var cube = Cube.top()
  while cube.number != number {
    invariant cube.spans(number) and cube.is_on_grid()

    proof child_is_on_grid(cube, cube.octant_toward(number))
    cube = cube.child_toward(number)
  }

  cube
}

// The cube with this number, among those that `above` spans.
pub spec fn found_below(above: Cube, number: Int) -> Cube {
  decreases above.level
  claim above.holds(result.loose_bounds())

  if number == above.number or not above.spans(number) { return above }
  found_below(above.child_toward(number), number)
}

// Whether this is the cube that its number stands for. Only the number is saved.
pub spec fn Cube.is_on_grid(self) -> Bool { found_below(Cube.top(), @number) == self }

pub fn Cube.side(self) -> Int { smallest_side << @level }

// Returns the highest number of any cube below this one.
pub fn Cube.last_number(self) -> Int { @number + tree_sizes[@level] - 1 }

// Returns whether the number is that of this cube, or of one below it.
pub fn Cube.spans(self, number: Int) -> Bool { @number <= number <= @last_number() }

// The loose bounds reach half a side beyond each face.
pub fn Cube.loose_bounds(self) -> Bounds {
  before = @side() / 2
  after = @side() + before
  Bounds {
    low: @corner.minus(point(before, before, before)),
    high: @corner.plus(point(after, after, after)),
  }
}

pub fn Cube.holds(self, bounds: Bounds) -> Bool { @loose_bounds().contains(bounds) }

pub fn Cube.child(self, octant: Octant) -> Cube {
  require @level > 0

  half = @side() / 2
  step = point(
    if octant % 2 == 1 { half } else { 0 },
    if octant % 4 >= 2 { half } else { 0 },
    if octant >= 4 { half } else { 0 },
  )
  Cube {
    number: @number + 1 + octant * tree_sizes[@level - 1],
    level: @level - 1,
    corner: @corner.plus(step),
  }
}

pub fn Cube.octant_toward(self, number: Int) -> Octant {
  require @spans(number), number != @number
  claim @level > 0 and @child(result).spans(number)
  claim every octant: Octant {
    if @child(octant).spans(number) { octant == result }
  }

  (number - @number - 1) / tree_sizes[@level - 1]
}

fn Cube.child_toward(self, number: Int) -> Cube {
  require @spans(number), number != @number
  claim result.spans(number) and result.level == @level - 1
  claim @number < result.number and result.last_number() <= @last_number()

  @child(@octant_toward(number))
}

fn Cube.octant_around(self, spot: Point) -> Octant {
  half = @side() / 2
  within = spot.minus(@corner)
  Int(within.x >= half) + 2 * Int(within.y >= half) + 4 * Int(within.z >= half)
}

spec fn Cube.surrounds(self, spot: Point) -> Bool {
  @corner.is_at_most(spot)
    and spot.x < @corner.x + @side()
    and spot.y < @corner.y + @side()
    and spot.z < @corner.z + @side()
}

// Returns the cube to file a box in: the smallest one around its center that's at least twice as
// long as the box. A cube just as long would hold it too, but might leave it no room to move.
pub fn home_of(bounds: MapBounds) -> Cube {
  claim result.holds(bounds) and result.is_on_grid()

  // It can then move 8 m, or half its own length, in any direction and stay in this cube.
  claim every moved: MapBounds {
    if is_nudge(bounds, moved) { result.holds(moved) }
  }

  center = bounds.center()
  edge = bounds.longest_edge()
  var cube = Cube.top()
  while cube.level > 0 and cube.side() >= 4 * edge {
    invariant cube.is_on_grid() and cube.surrounds(center)
    invariant cube == Cube.top() or cube.side() >= 2 * edge

    octant = cube.octant_around(center)
    proof child_is_on_grid(cube, octant)
    cube = cube.child(octant)
  }

  cube
}

// Whether no face has moved outward by more than 8 m, or by half the box's length if that's more.
spec fn is_nudge(from: Bounds, to: Bounds) -> Bool {
  room = max(8000, from.longest_edge() / 2)
  from.low.x - to.low.x <= room
    and to.high.x - from.high.x <= room
    and from.low.y - to.low.y <= room
    and to.high.y - from.high.y <= room
    and from.low.z - to.low.z <= room
    and to.high.z - from.high.z <= room
}

// Returns the cube for an object that was filed in `current`, and now has these bounds.
pub fn home_after_move(current: Cube, bounds: MapBounds) -> Cube {
  claim result.holds(bounds)
  claim if current.holds(bounds) { result == current }
  claim if current.is_on_grid() { result.is_on_grid() }

  if current.holds(bounds) { current } else { home_of(bounds) }
}

// Returns the smallest cube that spans both the root and another cube.
pub fn grown_root(root: Cube, other: Cube) -> Cube {
  claim result.spans(other.number)
  claim if root.is_on_grid() { result.is_on_grid() }
  claim every number: Int {
    if root.spans(number) { result.spans(number) }
  }

  if root.spans(other.number) { return root }

  var cube = Cube.top()
  while cube.number != other.number {
    invariant cube.is_on_grid()

    proof child_is_on_grid(cube, cube.octant_toward(other.number))
    next = cube.child_toward(other.number)
    if not (next.spans(root.number) and next.spans(root.last_number())) { break }
    cube = next
  }

  cube
}
