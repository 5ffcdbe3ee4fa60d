import ./samples { Corner, block, box_between, hits_box }

type Small = Int where -3 <= it <= 3
type SmallCorner = (Small, Small, Small)

fn expect_right_answer(origin: Corner, target: Corner, bounds: Bounds) {
  ray = through(point(origin.0, origin.1, origin.2), point(target.0, target.1, target.2)) else {
    expect origin == target
    return
  }

  expect ray.region().touches(bounds) == hits_box(origin, target, bounds)
}

// On a small grid, rays often graze an edge or run along a face.
test "a ray touches just the boxes that it passes through" (
  origin: SmallCorner,
  a: SmallCorner,
  b: SmallCorner,
) {
  for x in -2..=2 {
    for y in -2..=2 {
      for z in -2..=2 { expect_right_answer(origin, (x, y, z), box_between(a, b)) }
    }
  }
}

test "the same goes for the whole map" (origin: Corner, target: Corner, a: Corner, b: Corner) {
  expect_right_answer(origin, target, box_between(a, b))
  expect_right_answer(origin, target, box_between(target, target))
}

test "a ray across the map tells a hit from a miss by a millimetre" {
  far = geometry.map_reach
  region = (try through(point(-far, 0, -far), point(1, 0, 1))).region()
  expect region.touches(box_between((far, 0, far), (far, 0, far)))
  expect not region.touches(box_between((far - 1, 0, far), (far - 1, 0, far)))
}

test "the distance is to where the ray enters, and is 0 from inside" {
  ray = try through(point(0, 0, 0), point(-3, 0, 4))
  expect ray.distance_to(block(-5, -1, 3, 2)) == 5000
  expect ray.distance_to(block(-1, -1, -1, 2)) == 0
}
