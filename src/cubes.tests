import ./geometry { map_reach, shifted }
import ./samples { Corner, block, box_between }

test "the depth follows the object's size" {
  expect home_of(block(5, 0, 5, 2)).side() == 32_768       // a sign
  expect home_of(block(5, 0, 5, 20)).side() == 65_536      // a barn
  expect home_of(block(5, 0, 5, 400)).side() == 1_048_576  // a bridge
}

test "the position picks the cube, and doesn't change the depth" (x: i16, z: i16) {
  here = home_of(block(x, 0, z, 2))
  there = home_of(block(Int(x) + 33, 0, z, 2))
  expect here.level == 0 and there.level == 0 and here.number != there.number
}

test "any box's cube holds it, and is found again by its number" (a: Corner, b: Corner) {
  bounds = box_between(a, b)
  home = home_of(bounds)
  expect home.holds(bounds) and Cube.numbered(home.number) == home
}

test "the map's corners, and a box as large as the map, have cubes" {
  corner = (each(-map_reach, map_reach), each(-map_reach, map_reach), each(-map_reach, map_reach))
  dot = box_between(corner, corner)
  expect home_of(dot).level == 0 and home_of(dot).holds(dot)
  whole = box_between(corner, (-corner.0, -corner.1, -corner.2))
  expect home_of(whole) == Cube.top() and Cube.top().holds(whole)
}

test "an object is re-filed only when it crosses its cube's loose bounds" {
  sign = block(0, 0, 0, 2)
  home = home_of(sign)
  room = home.loose_bounds().high.x - sign.high.x
  at_the_edge = try shifted(sign, point(room, 0, 0))
  expect home_of(at_the_edge) != home and home_after_move(home, at_the_edge) == home
  over_it = try shifted(sign, point(room + 1, 0, 0))
  expect home_after_move(home, over_it) == home_of(over_it)
}

test "the root grows no further than it has to" (a: CubeNumber, b: CubeNumber) {
  root = grown_root(Cube.numbered(a), Cube.numbered(b))
  expect root.spans(a) and root.spans(b)
  expect root.level == 0 or [0, 1, 2, 3, 4, 5, 6, 7].all(octant => {
    not (root.child(octant).spans(a) and root.child(octant).spans(b))
  })
}

test "a village around the origin has a small root" {
  root = grown_root(home_of(block(-50, -50, -50, 2)), home_of(block(50, 50, 50, 2)))
  expect root.side() == 262_144
}
