import ./samples { Corner, block, box_between, hits_box }

type Small = Int where -3 <= it <= 3
type SmallCorner = (Small, Small, Small)

fn expect_right_answer(origin: Corner, target: Corner, bounds: Bounds) {
  ray = through(point(origin.0, origin.1, origin.2), point(target.0, target.1, target.2)) else {
    expect origin == target
    return
  }

  expect ray.region().touches(bounds) == hits_box(origin, target, bounds)
}

// On a small grid, rays often graze an edge or run along a face.
test "a ray touches just the boxes that it passes through" (
  origin: SmallCorner,
  a: SmallCorner,
  b: SmallCorner,
) {
  for x in -2..=2 {
    for y in -2..=2 {
      for z in -2..=2 { expect_right_answer(origin, (x, y, z), box_between(a, b)) }
    }
  }
}

test "a ray touches just the boxes that it passes through, anywhere on the map" (
  origin: Corner,
  target: Corner,
  a: Corner,
  b: Corner,
) {
  expect_right_answer(origin, target, box_between(a, b))
  expect_right_answer(origin, target, box_between(target, target))
}

test "a ray across the map tells a hit from a miss by a millimetre" {
  far = geometry.map_reach
  region = (try through(point(-far, 0, -far), point(1, 0, 1))).region()
  expect region.touches(box_between((far, 0, far), (far, 0, far)))
  expect not region.touches(box_between((far - 1, 0, far), (far - 1, 0, far)))
}

test "the distance is to where the ray enters, and is 0 from inside" {
  ray = try through(point(0, 0, 0), point(-3, 0, 4))
  expect ray.distance_to(block(-5, -1, 3, 2)) == 5000
  expect ray.distance_to(block(-1, -1, -1, 2)) == 0
}

fn distance_to_point(x: Int, y: Int, z: Int) -> Int {
  ray = through(point(0, 0, 0), point(x, y, z)) else panic("the point isn't the origin")
  ray.distance_to(box_between((x, y, z), (x, y, z)))
}

test distance_to_point {
  1, 1, 0                          => 1  // 1.41
  1, -1, 1                         => 2  // 1.73

  // These are just short of a half, by less than a float can tell.
  100_000_000, 0, 10_000           => 100_000_000
  -5_951_401_686, 7_311_516_896, 0 => 9_427_484_359

  // This is just over one.
  100_000_000, 1, 10_000           => 100_000_001
}

test "a distance of exactly a half is rounded up" {
  ray = try through(point(0, 0, 0), point(3, 0, 4))
  expect ray.distance_to(box_between((0, 0, 2), (9, 0, 9))) == 3
}

test "the longest ray's distance is right" {
  far = geometry.map_reach
  ray = try through(point(-2 * far, -2 * far, -2 * far), point(2 * far, 2 * far, 2 * far))
  expect ray.distance_to(box_between((far, far, far), (far, far, far))) == 51_961_524_227
}

// Finds where a ray enters a box by halving the stretch in which it has to.
fn measured_distance(ray: Ray, bounds: Bounds, inside: Point) -> F64 {
  low = bounds.low.minus(ray.origin).vector()
  high = bounds.high.minus(ray.origin).vector()
  var before = point(0, 0, 0).vector(), after = inside.minus(ray.origin).vector()
  for _ in 0..80 {
    middle = before.mix(after, 0.5)
    if middle.max(low).min(high) == middle { after = middle } else { before = middle }
  }

  after.length()
}

test "the distance is within half a millimetre of where the ray enters" (
  origin: Corner,
  a: Corner,
  b: Corner,
) {
  bounds = box_between(a, b)
  ray = through(point(origin.0, origin.1, origin.2), bounds.center()) else return
  expect (F64(ray.distance_to(bounds)) - measured_distance(ray, bounds, bounds.center())).abs()
    < 0.501
}
