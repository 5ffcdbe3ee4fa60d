// Values that several modules' tests build their inputs from.
import random
import ./camera { Camera }
import ./ray
import ./geometry { MapBounds, map_bounds, map_reach, point }

pub type MapCoordinate = Int where -map_reach <= it <= map_reach
pub type Corner = (MapCoordinate, MapCoordinate, MapCoordinate)

pub fn box_between(a: Corner, b: Corner) -> MapBounds {
  low = point(min(a.0, b.0), min(a.1, b.1), min(a.2, b.2))
  high = point(max(a.0, b.0), max(a.1, b.1), max(a.2, b.2))
  map_bounds(low, high) else panic("both corners are on the map")
}

// Returns a box with equal edges. All the arguments are in metres.
pub fn block(x: Int, y: Int, z: Int, edge: Int) -> MapBounds {
  box_between(
    (1000 * x, 1000 * y, 1000 * z),
    (1000 * (x + edge), 1000 * (y + edge), 1000 * (z + edge)),
  )
}

pub fn random_corner(edit rng: random.Rng, reach: Int) -> Corner {
  (
    rng.below(2 * reach + 1) - reach,
    rng.below(2 * reach + 1) - reach,
    rng.below(2 * reach + 1) - reach,
  )
}

// Returns a box within twice `reach` of the origin. Small and large boxes are equally likely.
pub fn random_box(edit rng: random.Rng, reach: Int) -> MapBounds {
  (x, y, z) = random_corner(edit rng, reach)
  shrink = rng.below(12)
  (width, height, depth) = random_corner(edit rng, reach >> shrink)
  box_between((x, y, z), (x + width, y + height, z + depth))
}

// Decides whether a ray meets a box in the textbook way, with exact fractions: it has to be between
// each pair of faces at one time, which isn't before it starts.
pub fn hits_box(origin: Corner, target: Corner, bounds: geometry.Bounds) -> Bool {
  var entries: List<(Int, Int)> = [(0, 1)], exits = List<(Int, Int)>()
  for (from, to, low, high) in [
    (origin.0, target.0, bounds.low.x, bounds.high.x),
    (origin.1, target.1, bounds.low.y, bounds.high.y),
    (origin.2, target.2, bounds.low.z, bounds.high.z),
  ] {
    if to > from {
      entries.push((low - from, to - from))
      exits.push((high - from, to - from))
    } else if to < from {
      entries.push((from - high, from - to))
      exits.push((from - low, from - to))
    } else if from < low or from > high {
      return false
    }
  }

  entries.all(entry => exits.all(exit => i128(entry.0) * exit.1 <= i128(exit.0) * entry.1))
}

pub fn random_camera(edit rng: random.Rng, reach: Int) -> Camera {
  (x, y, z) = random_corner(edit rng, reach)

  // Half of the directions come from a small grid, so that many are level or along an axis.
  spread = if rng.below(2) == 0 { 1 } else { 1000 }
  (dx, dy, dz) = random_corner(edit rng, spread)
  near = rng.below(reach / 4)
  Camera {
    gaze: ray.through(point(x, y, z), point(x + dx, y + dy, z + dz))
      else return random_camera(edit rng, reach),
    field_of_view: F64(1 + rng.below(179)),
    aspect: 0.25 + 3.0 * rng.float(),
    near,
    far: near + 1 + rng.below(2 * reach),
  }
}
