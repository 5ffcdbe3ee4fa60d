// What a step did to each object, and the records that this is saved as.
import bytes { Bytes }
import ./geometry { Coordinate, MapBounds, point }
import ./history { Direction }
import ./store { Id }

// A box is none while there's no such object.
pub data Alteration { id: Id, before: MapBounds?, after: MapBounds? }

pub fn Alteration.directed(self, direction: Direction) -> Alteration {
  match direction {
    :undo => Alteration { id: @id, before: @after, after: @before }
    :redo => self
  }
}

// What a run of alterations comes to, as one for each object.
pub type NetEffect = Map<Id, Alteration>

// Whether the run takes an object from one box to another.
pub spec fn leads(net: NetEffect, id: Id, from: MapBounds?, to: MapBounds?) -> Bool {
  if net.get(id) is some(change) {
    change.before == from and change.after == to
  } else {
    from == to
  }
}

// Adds an alteration to the run. Returns false if it doesn't start where the run left its object.
pub fn chain(edit net: NetEffect, next: Alteration) -> Bool {
  claim result == not ((old net).get(next.id) is some(earlier) and earlier.after != next.before)
  claim every other: Id { other == next.id or net.get(other) == (old net).get(other) }
  claim every start: MapBounds? {
    if leads(old net, next.id, start, next.before) { leads(net, next.id, start, next.after) }
  }

  edit so_far = net.get_or_insert(next.id, Alteration { ..next, after: next.before })
  if so_far.after != next.before { return false }

  so_far.after = next.after
  true
}

// A box's low corner and then its size, which takes fewer bytes than its high corner would. In an
// array, each number would take as many bytes as the largest.
type PackedBox = (Coordinate, Coordinate, Coordinate, Coordinate, Coordinate, Coordinate)

data Record { id: u64, before: PackedBox?, after: PackedBox? }
Record is Bytes { is_saved = true }

fn pack(bounds: MapBounds) -> PackedBox {
  size = bounds.high.minus(bounds.low)
  (bounds.low.x, bounds.low.y, bounds.low.z, size.x, size.y, size.z)
}

fn unpack(packed: PackedBox) -> MapBounds? {
  (x, y, z, width, height, depth) = packed
  high =
    point(try Coordinate.of(x + width), try Coordinate.of(y + height), try Coordinate.of(z + depth))
  geometry.map_bounds(point(x, y, z), high)
}

fn Alteration.record(self) -> Record {
  claim result.alteration() == self

  Record { id: @id, before: @before.map(pack), after: @after.map(pack) }
}

fn Record.alteration(self) -> Alteration? {
  Alteration {
    id: @id,
    before: if @before is some(packed) { try unpack(packed) } else { none },
    after: if @after is some(packed) { try unpack(packed) } else { none },
  }
}

// The step that a command is making. It's kept as records, which take far less memory.
pub type Draft { pub readonly count: Size, pub readonly records: List<u8> }

pub fn Draft.new() -> Draft { Draft { count: 0, records: [] } }

// An object that ends as it began isn't part of the step.
pub fn Draft.note(edit self, alteration: Alteration) {
  claim @count == old @count + Int(alteration.before != alteration.after)

  if alteration.before == alteration.after { return }

  bytes.encode_to(alteration.record(), edit @records)
  @count += 1
}

pub fn Draft.into_records(take self) -> List<u8> { take @records }

pub fn decode(records: [u8]) -> List<Alteration>? {
  var alterations = List<Alteration>(), at = 0
  while at < records.size {
    record = try bytes.try_decode_at<Record>(records, edit at)
    alterations.push(try record.alteration())
  }

  alterations
}
