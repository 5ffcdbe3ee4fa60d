import ./samples { Corner, box_between }

test metres {
  0       => "0"
  -1      => "-0.001"
  1500    => "1.5"
  100_000 => "100"
}

test "an object's line reads back, and selects it" (id: Id, a: Corner, b: Corner) {
  object = Object { id, bounds: box_between(a, b) }
  expect read_object(object_text(object)) == object
  expect read_ids(object_text(object)) == [id]
}

test "a ray's line selects just its object, at any distance" (id: Id, a: Corner, distance: Size) {
  line = "{object_text(Object { id, bounds: box_between(a, a) })} {metres(distance)}"
  expect read_ids(line) == [id]
  expect read_object(line) fails Mistake.wrong_shape
}

test "blank lines and comments are skipped" {
  line = each("", " \t", "# 1 0,0,0 1,1,1")
  expect read_object(line) is none and read_ids(line).is_empty()
}

test "a comment in a Czech code page is skipped" {
  expect read_object(concat(["# stodola u ", [0xf8], "eky"])) is none
}

test "a comment with any bytes at all is skipped" (comment: List<u8>) {
  line = concat([each("#", " \t#"), comment])
  expect read_object(line) is none and read_ids(line).is_empty()
}

test "each mistake is named" {
  expect read_object([0xff]) fails Mistake.not_utf8
  expect read_object(each("1 0,0,0", "1 0,0,0 1,1,1 barn")) fails Mistake.wrong_shape
  expect read_object("{each("x", "-1", "18446744073709551616")} 0,0,0 1,1,1") fails Mistake.bad_id
  corner = each("1,1", "1,1,1,1", "1,,1", "1,1,nan", "1,1,0.0001", "1,1,10000000.001")
  expect read_object("1 0,0,0 {corner}") fails Mistake.bad_corner
  expect read_object("1 0,2,0 1,1,1") fails Mistake.inside_out
  expect read_ids(each("barn", "1 barn", "1 2 # both")) fails Mistake.bad_id
}

test "a listed object needs a box that add would accept, and one distance at most" {
  expect read_ids("barn 0,0,0 1,1,1") fails Mistake.bad_id
  expect read_ids("1 0,2,0 1,1,1") fails Mistake.inside_out
  for line in ["1 0,0,0 1,1", "1 0,0,0 1,1,10000000.001 2", "1 2 3,4,5"] {
    expect read_ids(line) fails Mistake.bad_corner
  }

  for line in ["1,2,3", "1 2,3", "1 0,0,0", "1 2 0,0,0 1,1,1"] {
    expect read_ids(line) fails Mistake.bad_selection
  }

  for ending in ["barn", "-2", "0.0001", "2 3", "2,2,2"] {
    expect read_ids("1 0,0,0 1,1,1 {ending}") fails Mistake.bad_selection
  }
}

test "an offset can cross the whole map, and no more" {
  expect Triple.read("-20000000,0,0.25")?.point == point(-2 * map_reach, 0, 250)
  expect Triple.read(each("20000000.001,0,0", "99999999999999999999,0,0")) is none
}
