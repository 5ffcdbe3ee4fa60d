import random
import ./geometry { Bounds, map_reach }
import ./samples { block, box_between }

fn looking(direction: Point) -> Camera {
  gaze = Ray { origin: point(0, 0, 0), direction }
  Camera { gaze, field_of_view: 90.0, aspect: 2.0, near: 1000, far: 100_000 }
}

fn sees_point(camera: Camera, x: Int, y: Int, z: Int) -> Bool {
  camera.region().touches(box_between((x, y, z), (x, y, z)))
}

test "the view ends at each of its six faces" {
  camera = looking(point(0, 0, 1))
  expect sees_point(camera, 0, 0, 1000) and not sees_point(camera, 0, 0, 999)
  expect sees_point(camera, 0, 0, 100_000) and not sees_point(camera, 0, 0, 100_001)
  sign = each(-1, 1)
  expect sees_point(camera, sign * 19_999, 0, 10_000)
  expect not sees_point(camera, sign * 20_001, 0, 10_000)
  expect sees_point(camera, 0, sign * 9999, 10_000)
  expect not sees_point(camera, 0, sign * 10_001, 10_000)
}

test "a point that's only just inside the top of the picture is seen" {
  // At 100 m, the top is 36,397.02 mm up.
  camera = Camera { ..looking(point(1, 0, 0)), field_of_view: 40.0, near: 100, far: 1_000_000 }
  expect sees_point(camera, 100_000, 36_397, 0) and not sees_point(camera, 100_000, 36_398, 0)
}

test "looking straight up or down, the picture is wide along X" {
  y = each(-10_000, 10_000)
  camera = looking(point(0, y, 0))
  expect sees_point(camera, 15_000, y, 0) and not sees_point(camera, 0, y, 15_000)
}

test "a box around the whole view is in it" {
  expect looking(point(1, 2, 3)).region().touches(block(-500, -500, -500, 1000))
}

test "the most extreme cameras work" {
  corner = point(2 * map_reach, 2 * map_reach, 2 * map_reach)
  camera = Camera {
    gaze: Ray { origin: corner, direction: corner.negated() },
    field_of_view: each(1e-300, 179.0),
    aspect: each(1e-300, 100.0),
    near: 0,
    far: farthest,
  }

  expect camera.region().touches(block(-1, -1, -1, 2))
}

// Returns the part of a polygon where `height` isn't negative.
fn clipped(polygon: [Vec3<F64>], height: fn(Vec3<F64>) -> F64) -> List<Vec3<F64>> {
  var kept = List<Vec3<F64>>()
  for at, from in polygon {
    to = polygon[(at + 1) % polygon.size]
    if height(from) >= 0.0 { kept.push(from) }
    if (height(from) >= 0.0) != (height(to) >= 0.0) {
      kept.push(from.mix(to, height(from) / (height(from) - height(to))))
    }
  }

  kept
}

// Decides as a renderer would, by clipping each face of the box, after growing it by `margin`.
fn would_draw(camera: Camera, bounds: Bounds, margin: F64) -> Bool {
  low = bounds.low.minus(camera.gaze.origin).vector() - vec3(margin, margin, margin)
  high = bounds.high.minus(camera.gaze.origin).vector() + vec3(margin, margin, margin)
  if low.min(high) != low { return false }

  // If the box is around the whole view, none of its faces is in it.
  gaze = camera.gaze.direction.vector()
  middle = gaze.scale(F64(camera.far) / gaze.length())
  if middle.max(low).min(high) == middle { return true }

  yaw = gaze.x.atan2(gaze.z)
  pitch = gaze.y.atan2(gaze.xz().length())
  corners = List.filled_by(8, bits => {
    x = if bits % 2 == 0 { low.x } else { high.x }
    y = if bits / 2 % 2 == 0 { low.y } else { high.y }
    z = if bits / 4 == 0 { low.z } else { high.z }
    ahead = x * yaw.sin() + z * yaw.cos()
    vec3(
      x * yaw.cos() - z * yaw.sin(),
      y * pitch.cos() - ahead * pitch.sin(),
      y * pitch.sin() + ahead * pitch.cos(),
    )
  })

  slope = (camera.field_of_view.to_radians() / 2.0).tan()
  faces = [[0, 1, 3, 2], [4, 5, 7, 6], [0, 1, 5, 4], [2, 3, 7, 6], [0, 2, 6, 4], [1, 3, 7, 5]]
  faces.any(face => {
    var polygon = face.map(at => corners[at])
    polygon = clipped(polygon, spot => spot.z - F64(camera.near))
    polygon = clipped(polygon, spot => F64(camera.far) - spot.z)
    for sign in [-1.0, 1.0] {
      polygon = clipped(polygon, spot => spot.z * slope * camera.aspect + sign * spot.x)
      polygon = clipped(polygon, spot => spot.z * slope + sign * spot.y)
    }

    not polygon.is_empty()
  })
}

// How far outside the view a listed box may be. That's a micrometre, and grows to 3 mm for the
// largest view, whose corners are over a billion kilometres away.
fn allowance(camera: Camera) -> F64 {
  slope = (camera.field_of_view.to_radians() / 2.0).tan()
  to_corner = F64(camera.far) * vec3(1.0, slope, slope * camera.aspect).length()
  max(0.001, 3.0 * to_corner / 1.146e15)
}

fn expect_as_drawn(camera: Camera, region: Region, bounds: Bounds) {
  if region.touches(bounds) {
    expect would_draw(camera, bounds, allowance(camera))
  } else {
    expect not would_draw(camera, bounds, -0.001)  // The renderer rounds too.
  }
}

type Scale = Int where 10 <= it <= 32

test "the view has the boxes that a renderer would draw" (seed: u64, scale: Scale) {
  var rng = random.new(seed)
  reach = 1 << scale
  camera = samples.random_camera(edit rng, reach)
  region = camera.region()
  for _ in 0..100 {
    bounds = if rng.below(2) == 0 {
      samples.random_box(edit rng, reach)
    } else {
      box_between(samples.random_corner(edit rng, reach), samples.random_corner(edit rng, reach))
    }

    expect_as_drawn(camera, region, bounds)
  }
}

// Returns the point that's `depth` ahead, at a place in the picture from -1 to 1 each way.
fn in_picture(camera: Camera, across: F64, above: F64, depth: F64) -> Point {
  gaze = camera.gaze.direction.vector()
  yaw = gaze.x.atan2(gaze.z)
  pitch = gaze.y.atan2(gaze.xz().length())
  half_height = depth * (camera.field_of_view.to_radians() / 2.0).tan()
  x = across * half_height * camera.aspect
  y = above * half_height
  ahead = depth * pitch.cos() - y * pitch.sin()
  offset = vec3(
    x * yaw.cos() + ahead * yaw.sin(),
    depth * pitch.sin() + y * pitch.cos(),
    ahead * yaw.cos() - x * yaw.sin(),
  )
  camera.gaze.origin.plus(rounded(offset))
}

// Random boxes are seldom this close to the view's surface.
test "the view agrees with a renderer on small boxes at its faces, edges and corners, with any lens" (
  seed: u64,
  scale: Scale,
) {
  var rng = random.new(seed)
  usual = samples.random_camera(edit rng, 1 << scale)
  camera = Camera {
    ..usual,
    field_of_view: try rng.choice([usual.field_of_view, 0.001, 179.0]),
    aspect: try rng.choice([usual.aspect, 0.001, 100.0]),
    far: try rng.choice([usual.far, farthest]),
  }

  region = camera.region()
  for _ in 0..200 {
    across = try rng.choice([-1.0, 1.0, 2.0 * rng.float() - 1.0])
    above = try rng.choice([-1.0, 1.0, 2.0 * rng.float() - 1.0])
    depth =
      try rng.choice([camera.near, camera.far, camera.near + rng.below(usual.far - usual.near)])
    (x, y, z) = samples.random_corner(edit rng, 12)
    low = in_picture(camera, across, above, F64(depth)).plus(point(x - 4, y - 4, z - 4))
    bounds = geometry.map_bounds(low, low.plus(point(8, 8, 8))) else continue
    expect_as_drawn(camera, region, bounds)
  }
}

// An angle whose sine and cosine are these fractions of `whole`.
data Angle { sine: Int, cosine: Int, whole: Int }
type Side = Int where 1 <= it <= 12
type Sign = Int where -1 <= it <= 1

fn angle(a: Side, b: Side) -> Angle {
  Angle { sine: a * a - b * b, cosine: 2 * a * b, whole: a * a + b * b }
}

// With such angles and a 90 degree lens, points of the view's surface have whole coordinates.
test "a point that's exactly on a face, an edge or a corner is in the view" (
  origin: samples.Corner,
  turns: (Side, Side, Side, Side),
  aspect: Side,
  depths: (u8, u8),
  across: Sign,
  above: Sign,
) {
  (yaw, pitch) = (angle(turns.0, turns.1), angle(turns.2, turns.3))
  forward = [yaw.sine * pitch.cosine, yaw.whole * pitch.sine, yaw.cosine * pitch.cosine]
  right = [yaw.cosine * pitch.whole, 0, -yaw.sine * pitch.whole]
  up = [-yaw.sine * pitch.sine, yaw.whole * pitch.cosine, -yaw.cosine * pitch.sine]
  length = yaw.whole * pitch.whole

  (near, far) = (Int(depths.0), Int(depths.0) + depths.1 + 2)
  from = point(origin.0, origin.1, origin.2)
  camera = Camera {
    gaze: Ray { origin: from, direction: point(forward[0], forward[1], forward[2]) },
    field_of_view: 90.0,
    aspect: F64(aspect),
    near: near * length + each(0, 1) * (length - 1),
    far: far * length + each(0, 1),
  }

  region = camera.region()
  for depth in [near, near + 1, far].filter(depth => depth * length >= camera.near) {
    offset = List.filled_by(3, axis => {
      depth * (forward[axis] + across * aspect * right[axis] + above * up[axis])
    })

    spot = from.plus(point(offset[0], offset[1], offset[2]))
    expect region.touches(Bounds { low: spot, high: spot })
  }
}

test "a very narrow view leaves out a box that's 4 mm beside it" {
  camera = Camera {
    gaze: Ray {
      origin: point(1_593_007_290, 2_382_884_761, -3_462_776_427),
      direction: point(291, -920, 662),
    },
    field_of_view: 0.001,
    aspect: 0.001,
    near: 944_263_066,
    far: farthest,
  }

  low = point(2_149_678_710, 622_929_678, -2_196_396_728)
  bounds = Bounds { low, high: low.plus(point(8, 8, 8)) }
  expect not would_draw(camera, bounds, 4.0) and not camera.region().touches(bounds)
}
