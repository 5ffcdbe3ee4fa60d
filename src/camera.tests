import random
import ./geometry { Bounds, map_reach }
import ./samples { block, box_between }

fn looking(direction: Point) -> Camera {
  gaze = Ray { origin: point(0, 0, 0), direction }
  Camera { gaze, field_of_view: 90.0, aspect: 2.0, near: 1000, far: 100_000 }
}

fn sees_point(camera: Camera, x: Int, y: Int, z: Int) -> Bool {
  camera.region().touches(box_between((x, y, z), (x, y, z)))
}

test "the view ends at each of its six faces" {
  camera = looking(point(0, 0, 1))
  expect sees_point(camera, 0, 0, 1000) and not sees_point(camera, 0, 0, 999)
  expect sees_point(camera, 0, 0, 100_000) and not sees_point(camera, 0, 0, 100_001)
  sign = each(-1, 1)
  expect sees_point(camera, sign * 19_999, 0, 10_000)
  expect not sees_point(camera, sign * 20_001, 0, 10_000)
  expect sees_point(camera, 0, sign * 9999, 10_000)
  expect not sees_point(camera, 0, sign * 10_001, 10_000)
}

test "looking straight down, the picture is wide along X" {
  camera = looking(point(0, -1, 0))
  expect sees_point(camera, 15_000, -10_000, 0) and not sees_point(camera, 0, -10_000, 15_000)
}

test "a box around the whole view is in it" {
  expect looking(point(1, 2, 3)).region().touches(block(-500, -500, -500, 1000))
}

test "the most extreme cameras work" {
  corner = point(2 * map_reach, 2 * map_reach, 2 * map_reach)
  camera = Camera {
    gaze: Ray { origin: corner, direction: corner.negated() },
    field_of_view: each(1e-300, 179.0),
    aspect: each(1e-300, 100.0),
    near: 0,
    far: farthest,
  }

  expect camera.region().touches(block(-1, -1, -1, 2))
}

// Returns the part of a polygon where `height` isn't negative.
fn clipped(polygon: [Vec3<F64>], height: fn(Vec3<F64>) -> F64) -> List<Vec3<F64>> {
  var kept = List<Vec3<F64>>()
  for at, from in polygon {
    to = polygon[(at + 1) % polygon.size]
    if height(from) >= 0.0 { kept.push(from) }
    if (height(from) >= 0.0) != (height(to) >= 0.0) {
      kept.push(from.mix(to, height(from) / (height(from) - height(to))))
    }
  }

  kept
}

// Decides as a renderer would, by clipping each face of the box, after growing it by `margin`.
fn would_draw(camera: Camera, bounds: Bounds, margin: F64) -> Bool {
  low = bounds.low.minus(camera.gaze.origin).vector() - vec3(margin, margin, margin)
  high = bounds.high.minus(camera.gaze.origin).vector() + vec3(margin, margin, margin)
  if low.min(high) != low { return false }

  // If the box is around the whole view, none of its faces is in it.
  gaze = camera.gaze.direction.vector()
  middle = gaze.scale(F64(camera.far) / gaze.length())
  if middle.max(low).min(high) == middle { return true }

  yaw = gaze.x.atan2(gaze.z)
  pitch = gaze.y.atan2(gaze.xz().length())
  corners = List.filled_by(8, bits => {
    x = if bits % 2 == 0 { low.x } else { high.x }
    y = if bits / 2 % 2 == 0 { low.y } else { high.y }
    z = if bits / 4 == 0 { low.z } else { high.z }
    ahead = x * yaw.sin() + z * yaw.cos()
    vec3(
      x * yaw.cos() - z * yaw.sin(),
      y * pitch.cos() - ahead * pitch.sin(),
      y * pitch.sin() + ahead * pitch.cos(),
    )
  })

  slope = (camera.field_of_view.to_radians() / 2.0).tan()
  faces = [[0, 1, 3, 2], [4, 5, 7, 6], [0, 1, 5, 4], [2, 3, 7, 6], [0, 2, 6, 4], [1, 3, 7, 5]]
  faces.any(face => {
    var polygon = face.map(at => corners[at])
    polygon = clipped(polygon, spot => spot.z - F64(camera.near))
    polygon = clipped(polygon, spot => F64(camera.far) - spot.z)
    for sign in [-1.0, 1.0] {
      polygon = clipped(polygon, spot => spot.z * slope * camera.aspect + sign * spot.x)
      polygon = clipped(polygon, spot => spot.z * slope + sign * spot.y)
    }

    not polygon.is_empty()
  })
}

type Scale = Int where 10 <= it <= 32

test "the view has the boxes that a renderer would draw, to within 3 mm" (seed: u64, scale: Scale) {
  var rng = random.new(seed)
  reach = 1 << scale
  camera = samples.random_camera(edit rng, reach)
  region = camera.region()
  for _ in 0..100 {
    bounds = if rng.below(2) == 0 {
      samples.random_box(edit rng, reach)
    } else {
      box_between(samples.random_corner(edit rng, reach), samples.random_corner(edit rng, reach))
    }

    if region.touches(bounds) {
      expect would_draw(camera, bounds, 3.0)
    } else {
      expect not would_draw(camera, bounds, -3.0)
    }
  }
}
