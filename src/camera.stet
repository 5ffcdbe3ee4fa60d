// A level camera's view, which is a pyramid with its tip cut off.
import vectors { Vec3, vec3 }
import ./geometry { Point, point }
import ./ray { Ray }
import ./region { HalfSpace, Region, dot }

// These limits keep the allowance for rounding, below, within 3 mm.
pub type FieldOfView = F64 where 0.0 < it <= 179.0, "has to be above 0 and at most 179"
pub type Aspect = F64 where 0.0 < it <= 100.0, "has to be above 0 and at most 100"
pub const farthest = 100_000_000_000
pub type Depth = Int where 0 <= it <= farthest

pub data Camera {
  gaze: Ray,
  field_of_view: FieldOfView,  // from the bottom of the picture to the top, in degrees
  aspect: Aspect,              // the picture's width over its height
  near: Depth,
  far: Depth,
} where near < far

const axes = [vec3(1.0, 0.0, 0.0), vec3(0.0, 1.0, 0.0), vec3(0.0, 0.0, 1.0)]

// A unit vector is scaled by this, so that it loses almost nothing when it's rounded.
const normal_length = F64(1 << 50)

// Floats misplace a side by up to about half of this, for each millimetre to the view's corners.
const rounding = 1.0 / F64(1 << 49)

// The sides are moved outward by what floats could lose, so that a box which grazes the view is in
// it. Everything after that is exact.
pub fn Camera.region(self) -> Region {
  forward = @gaze.direction.vector().normalize() else panic("a ray has a direction")

  // Looking straight up or down, the picture's width runs along X.
  right = forward.cross(axes[1]).normalize() else axes[0]
  up = right.cross(forward)
  half_height = (@field_of_view.to_radians() / 2.0).tan()
  half_width = half_height * @aspect
  edges = [(-1.0, -1.0), (1.0, -1.0), (1.0, 1.0), (-1.0, 1.0)].map(((across, above)) => {
    forward + right.scale(across * half_width) + up.scale(above * half_height)
  })

  corners = [@near, @far].flat_map(depth => edges.map(edge => edge.scale(F64(depth))))

  // If a box is outside the view, a gap shows along the normal of a face of one of them, or along a
  // direction that crosses an edge of each. The faces alone would let in boxes beside a corner.
  var directions = [forward] + axes[..]
  for sign in [-1.0, 1.0] {
    // Crossing two edges would give these too, but loses most of its digits in a narrow view.
    directions.push(right + forward.scale(sign * half_width))
    directions.push(up + forward.scale(sign * half_height))
  }

  for edge in edges + [right, up] {
    for axis in axes { directions.push(edge.cross(axis)) }
  }

  normals =
    directions.filter_map(direction => rounded((try direction.normalize()).scale(normal_length)))
  Region {
    sides: normals.flat_map(normal => [
      side_past(@gaze.origin, corners, normal),
      side_past(@gaze.origin, corners, normal.negated()),
    ]),
  }
}

// Returns the side with this normal that's just past every corner. They're measured from `origin`.
fn side_past(origin: Point, corners: [Vec3<F64>], normal: Point) -> HalfSpace {
  reaches =
    corners.map(corner => normal.vector().dot(corner) + normal_length * rounding * corner.length())
  reach = reaches.max() else panic("a view has corners")
  HalfSpace { normal, limit: dot(normal, origin) + i128(reach.ceil()) }
}

fn rounded(vector: Vec3<F64>) -> Point { point(whole(vector.x), whole(vector.y), whole(vector.z)) }

fn whole(number: F64) -> Int {
  number.round().to_int() else panic("a scaled unit vector fits")
}
