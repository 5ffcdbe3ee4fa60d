// How points and objects are written. Lengths are in metres, with up to three decimal places.
import ./geometry { Bounds, Point, map_reach, point }
import ./store { Id, Object }

pub type Metres = Decimal(3)

pub fn metres(millimetres: Int) -> Text {
  Metres.units(millimetres).text().without_trailing_zeros()
}

// An offset can be as long as the map is wide.
fn read_coordinate(text: Str) -> geometry.Coordinate? {
  millimetres = (try Metres.read(text)).units
  if -2 * map_reach <= millimetres <= 2 * map_reach { millimetres } else { none }
}

fn read_point(text: Str) -> Point? {
  [x, y, z] = text.split(',').list() else return none
  point(try read_coordinate(x), try read_coordinate(y), try read_coordinate(z))
}

fn point_text(spot: Point) -> Text { "{metres(spot.x)},{metres(spot.y)},{metres(spot.z)}" }

// A position or an offset on the command line.
pub data Triple { point: Point }

pub Triple is Shown {
  fn text(self) -> Text { point_text(@point) }
}

pub Triple is FromText {
  misfit = "must be X,Y,Z in metres, each within 20,000 km and with up to three decimals"

  fn read(text: Str) -> Triple? { Triple { point: try read_point(text) } }
}

// A number on the command line. It's kept as it was written, since it may be too large for an Int.
pub data WholeNumber { digits: Text }

pub WholeNumber is Shown {
  fn text(self) -> Text { @digits }
}

pub WholeNumber is FromText {
  misfit = "must be a whole number"

  fn read(text: Str) -> WholeNumber? {
    if text.is_empty() or not text.bytes.all(byte => byte.is_digit()) { return none }
    WholeNumber { digits: text }
  }
}

pub fn bounds_text(bounds: Bounds) -> Text { "{point_text(bounds.low)} {point_text(bounds.high)}" }

pub fn object_text(object: Object) -> Text { "{object.id} {bounds_text(object.bounds)}" }

pub table Mistake | message: Str {
  cut_short       | "it lacks a newline, so the input may be cut short"
  not_utf8        | "it isn't UTF-8"
  wrong_shape     | "expected an id and two corners, as in: 7 0,0,0 1.5,3,0.2"
  bad_selection   | "expected only ids, or one object as list, view or ray prints it"
  bad_id          | "an id is a whole number from 0 to 18446744073709551615"
  bad_corner      | "a corner is X,Y,Z in metres, within 10,000 km and with up to three decimals"
  inside_out      | "the first corner has to be the lower one on every axis"
}

// Returns none for a blank line, or for a comment in any encoding.
fn words_of(line: [u8]) -> List<Str>? {
  if (try line.words().first()).starts_with("#") { return none }
  (line.utf8() else fail Mistake.not_utf8).words().list()
}

fn read_corner(word: Str) -> Point {
  corner = read_point(word) else fail Mistake.bad_corner
  if not corner.is_on_map() { fail Mistake.bad_corner }
  corner
}

fn object_from(id: Str, low: Str, high: Str) -> Object {
  Object {
    id: id.to_u64() else fail Mistake.bad_id,
    bounds: geometry.map_bounds(read_corner(low), read_corner(high)) else fail Mistake.inside_out,
  }
}

pub fn read_object(line: [u8]) -> Object? {
  [id, low, high] = try words_of(line) else fail Mistake.wrong_shape
  object_from(id, low, high)
}

fn is_distance(word: Str) -> Bool { Metres.read(word) is some(length) and length.units >= 0 }

// Returns the id of an object that's written as a query prints it.
fn listed_id(words: [Str]) -> Id {
  match words {
    [id, low, high] => object_from(id, low, high).id
    [id, low, high, distance] if is_distance(distance) => object_from(id, low, high).id
    else => fail Mistake.bad_selection
  }
}

spec fn is_listed(words: [Str]) -> Bool {
  3 <= words.size <= 4 and read_point(words[1]) is not none and read_point(words[2]) is not none
}

// Returns the ids that a line selects. It's either all ids, or a line of a query's output.
pub fn read_ids(line: [u8]) -> List<Id> {
  // Unless the line is a listed object, each of its words is an id, and is selected.
  claim if succeeds {
    every words_of(_) returned found {
      if found is some(words) {
        (result.size == words.size or (result.size == 1 and is_listed(words)))
          and every at in 0..result.size { words[at].to_u64() == result[at] }
      }
    }
  }

  words = words_of(line) else return []
  if line.has(',') { return [listed_id(words)] }
  words.map(word => word.to_u64() else fail Mistake.bad_id)
}
