// The part of space that a query asks about, and which of the octree's cubes it has to look in.
part proofs/region

import ./cubes { Cube, found_below }
import ./geometry { Bounds, Point, point }

// The points whose dot product with `normal` is at most `limit`.
pub data HalfSpace { normal: Point, limit: i128 }

// A convex region is where all its sides overlap, so one with no sides is everything.
//
// A box is only ruled out if it's wholly beyond one side. For that to be exact, the sides have to
// include every direction that could separate a box from the region, and not just its faces.
pub data Region { sides: List<HalfSpace> }

pub fn dot(a: Point, b: Point) -> i128 { i128(a.x) * b.x + i128(a.y) * b.y + i128(a.z) * b.z }

pub fn HalfSpace.touches(self, bounds: Bounds) -> Bool {
  deepest = point(
    if @normal.x >= 0 { bounds.low.x } else { bounds.high.x },
    if @normal.y >= 0 { bounds.low.y } else { bounds.high.y },
    if @normal.z >= 0 { bounds.low.z } else { bounds.high.z },
  )
  dot(@normal, deepest) <= @limit
}

pub fn Region.touches(self, bounds: Bounds) -> Bool { @sides.all(side => side.touches(bounds)) }

// A box that has a point in the region is never ruled out.
pub proof fn misses_nothing(region: Region, bounds: Bounds, spot: Point) {
  require bounds.low.is_at_most(spot), spot.is_at_most(bounds.high)
  require every side in region.sides { dot(side.normal, spot) <= side.limit }
  claim region.touches(bounds)
}

// Returns false only if no object that touches the region can be filed in a cube that `root` spans,
// with a number from `first` to `last`.
pub fn Region.reaches(self, root: Cube, first: Int, last: Int) -> Bool {
  decreases root.level
  claim terminates
  claim never panics except ["deep recursion"]
  claim every number: Int {
    if first <= number <= last
        and root.spans(number)
        and @touches(found_below(root, number).loose_bounds()) {
      result
    }
  }

  proof root_touches_first(self, root)
  if last < root.number or root.last_number() < first { return false }
  if not @touches(root.loose_bounds()) { return false }
  if first <= root.number { return true }

  // Only one child can start before the range and reach into it, so this follows a single path.
  for octant in 0..8 {
    invariant every number: Int {
      if first <= number <= last
          and root.spans(number)
          and @touches(found_below(root, number).loose_bounds()) {
        root.octant_toward(number) >= octant
      }
    }

    if @reaches(root.child(octant), first, last) { return true }
  }

  false
}
