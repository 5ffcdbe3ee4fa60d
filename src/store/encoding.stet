// How objects and cubes are written in the trees' entries.
part of store

fn index_key(id: Id) -> Key { (Int.wrap(id), 0) }

fn octree_key(cube: Cube, id: Id) -> Key { (cube.number, Int.wrap(id)) }

fn encode_bounds(bounds: MapBounds) -> List<u8> {
  claim decode_bounds(result) == bounds

  var value = List<u8>()
  for corner in [bounds.low, bounds.high] {
    for coordinate in [corner.x, corner.y, corner.z] { value.put_le_i64(coordinate) }
  }

  value
}

fn decode_bounds(value: [u8]) -> MapBounds? {
  geometry.map_bounds(try decode_point(value, 0), try decode_point(value, 24))
}

fn decode_point(value: [u8], at: Int) -> Point? {
  point(
    try geometry.Coordinate.of(try value.le_i64(at)),
    try geometry.Coordinate.of(try value.le_i64(at + 8)),
    try geometry.Coordinate.of(try value.le_i64(at + 16)),
  )
}

spec fn is_entry_of(key: Key, value: [u8], object: Object) -> Bool {
  u64.wrap(key.1) == object.id and decode_bounds(value) == object.bounds
}

fn decode_object(key: Key, value: [u8]) -> Object {
  claim every object: Object {
    if succeeds { is_entry_of(key, value, object) == (object == result) }
  }

  id = u64.wrap(key.1)
  Object { id, bounds: decode_bounds(value) else fail damaged_object(id, "has an impossible box") }
}

fn decode_cube(id: Id, number: Int) -> Cube {
  claim if succeeds { result.number == number and result.is_on_grid() }

  Cube.numbered(CubeNumber.of(number) else fail damaged_object(id, "has an impossible cube"))
}
