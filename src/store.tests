import system { FakeDisk }
import ./samples { Corner, block, box_between }

with Fs, Disk, FileInfo, FileControl = FakeDisk.new()

fn writer() -> Store { open("map", :writing) }
fn reader() -> Store { open("map", :reading) }

fn locate(id: Id) -> Filed {
  var store = reader()
  store.locate(id)
}

fn sign(id: Id, x: Int) -> Object { Object { id, bounds: block(x, 0, 0, 2) } }

fn start_with(objects: [Object]) {
  create("map")
  _ = writer().add(objects)
}

// Returns signs along a road, with ids from 0.
fn road(count: Int, spacing: Int) -> List<Object> {
  List.filled_by(count, at => sign(u64(at), at * spacing))
}

test "any object reads back, from a cube that holds it" (id: Id, a: Corner, b: Corner) {
  object = Object { id, bounds: box_between(a, b) }
  start_with([object])
  expect locate(id).object == object and locate(id).cube.holds(object.bounds)
  expect reader().all() == [object] and reader().check().objects == 1
}

test "sparse cubes share a page" {
  start_with(road(60, 1000))
  expect reader().check() == Census { objects: 60, cubes: 60, pages: 4, free_pages: 0 }
}

test "a crowded cube takes several pages" {
  start_with(road(150, 0))
  expect reader().check() == Census { objects: 150, cubes: 1, pages: 7, free_pages: 0 }
  expect reader().all() == road(150, 0)
}

test "the root grows outward in any direction, and nothing is re-filed" {
  start_with([sign(1, 0)])
  home = locate(1).cube
  expect reader().root == home

  _ = writer().add([sign(2, each(-90_000, 90_000))])
  root = try reader().root
  expect root.level > 10 and root.spans(home.number) and root.spans(locate(2).cube.number)
  expect locate(1).cube == home
}

test "an id that's taken or repeated refuses the whole group" {
  start_with([sign(5, 0)])
  expect writer().add([sign(1, 0), sign(5, 9)]) fails Refusal.taken(5)
  expect writer().add([sign(2, 0), sign(1, 0), sign(2, 9)]) fails Refusal.repeated(2)
  expect reader().all() == [sign(5, 0)]
  expect locate(1) fails Refusal.unknown(1)
}

table Sabotage | problem: Str {
  sticks_out   | "object 1 sticks out of its cube"
  outside_root | "object 2 is outside the root"
  unindexed    | "the index disagrees with the octree"
}

test "the check finds a misfiled object" {
  start_with([sign(1, 0)])
  home = locate(1).cube
  far = block(500, 0, 0, 2)
  sabotage = each(Sabotage.all)
  (key, bounds) = match sabotage {
    :sticks_out => (octree_key(home, 1), far)
    :outside_root => (octree_key(cubes.home_of(far), 2), far)
    :unindexed => (octree_key(home, 2), block(0, 0, 0, 2))
  }

  var store = writer()
  octree.put(edit store.pages, key, encode_bounds(bounds))
  expect store.check() fails Damaged(damage) and damage.problem == sabotage.problem
}
