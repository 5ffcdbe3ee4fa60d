// The object store, which keeps two B+ trees. The octree is sorted by cube number and then id, so a
// cube's objects are together, and a page holds as many neighboring cubes as fit. The index gives
// each id's cube. It doesn't name a page, so only re-filing an object changes it.
//
// Each change takes the Store and commits once, so a refused group can't be half saved.
import bytes { Bytes }
import ./btree { Tree }
import ./cubes { Cube, CubeNumber }
import ./geometry { MapBounds, Point, point }
import ./node { Key }
import ./page { Damaged, Page, damaged_page }
import ./pager { Access, Commit, Pager }
import ./ray { Ray }
import ./region { Region }

pub type Id = u64
pub data Object { id: Id, bounds: MapBounds }
pub data Filed { cube: Cube, object: Object }

pub type Refusal = unknown(Id) | taken(Id) | repeated(Id) | off_map(Id)

const summary_page = 1
const octree = Tree { root: 2, leaf_kind: :objects }
const index = Tree { root: 3, leaf_kind: :ids }

data Summary { root: CubeNumber? = none }
Summary is Bytes { is_saved = true }

fn Summary.page(self) -> Page { Page { kind: :summary, body: bytes.encode(self) } }

// The root spans every cube that has an object. It's none until the first is added.
pub type Store { pages: Pager, root: Cube? }
  claim if @root is some(root) { root.is_on_grid() }

pub fn create(folder: Path) {
  pager.create(folder, [Summary {}.page(), octree.empty_root(), index.empty_root()])
}

pub fn open(folder: Path, access: Access) -> Store {
  pages = pager.open(folder, access)
  summary = bytes.try_decode<Summary>(pages.peek(summary_page).body)
    else fail damaged_page(summary_page, "isn't a summary")
  Store { pages, root: summary.root.map(number => Cube.numbered(number)) }
}

fn index_key(id: Id) -> Key { (Int.wrap(id), 0) }

fn octree_key(cube: Cube, id: Id) -> Key { (cube.number, Int.wrap(id)) }

fn damaged_object(id: Id, problem: Str) -> Damaged { Damaged { problem: "object {id} {problem}" } }

fn encode_bounds(bounds: MapBounds) -> List<u8> {
  var value = List<u8>()
  for corner in [bounds.low, bounds.high] {
    for coordinate in [corner.x, corner.y, corner.z] { value.put_le_i64(coordinate) }
  }

  value
}

fn decode_bounds(value: [u8]) -> MapBounds? {
  geometry.map_bounds(try decode_point(value, 0), try decode_point(value, 24))
}

fn decode_point(value: [u8], at: Int) -> Point? {
  point(
    try geometry.Coordinate.of(try value.le_i64(at)),
    try geometry.Coordinate.of(try value.le_i64(at + 8)),
    try geometry.Coordinate.of(try value.le_i64(at + 16)),
  )
}

fn decode_object(key: Key, value: [u8]) -> Object {
  id = u64.wrap(key.1)
  Object { id, bounds: decode_bounds(value) else fail damaged_object(id, "has an impossible box") }
}

fn decode_cube(id: Id, number: Int) -> Cube {
  claim if succeeds { result.is_on_grid() }

  Cube.numbered(CubeNumber.of(number) else fail damaged_object(id, "has an impossible cube"))
}

// Every box is written through here.
fn Store.file(edit self, cube: Cube, object: Object) {
  proved require cube.is_on_grid() and cube.holds(object.bounds)
  claim if succeeds { @root is some(root) and root.spans(cube.number) }

  octree.put(edit @pages, octree_key(cube, object.id), encode_bounds(object.bounds))
  grown = cubes.grown_root(@root else cube, cube)
  if @root != grown {
    @root = grown
    @pages.put(summary_page, Summary { root: grown.number }.page())
  }
}

fn Store.index(edit self, id: Id, cube: Cube) {
  index.put(edit @pages, index_key(id), node.number_value(cube.number))
}

pub fn Store.locate(edit self, id: Id) -> Filed {
  claim if succeeds { result.cube.is_on_grid() }

  entry = index.get(edit @pages, index_key(id)) else fail Refusal.unknown(id)
  cube = decode_cube(id, node.number_at(entry, 0))
  key = octree_key(cube, id)
  value = octree.get(edit @pages, key) else fail damaged_object(id, "isn't in its cube")
  Filed { cube, object: decode_object(key, value) }
}

// Returns the objects in order of id, and refuses two that share one.
fn in_id_order(objects: [Object]) -> List<Object> {
  sorted = objects.sorted_by(object => object.id)
  for at in 1..sorted.size {
    if sorted[at].id == sorted[at - 1].id { fail Refusal.repeated(sorted[at].id) }
  }

  sorted
}

// Each tree gets its records in its own order, which leaves its pages fuller.
pub fn Store.add(take self, objects: [Object]) -> Commit {
  var homes = List<Filed>()
  for object in in_id_order(objects) {
    if index.get(edit @pages, index_key(object.id)) is not none { fail Refusal.taken(object.id) }

    cube = cubes.home_of(object.bounds)
    @index(object.id, cube)
    homes.push(Filed { cube, object })
  }

  homes.sort_by_int(home => home.cube.number)
  for home in homes { @file(home.cube, home.object) }
  (take @pages).commit()
}

// A selection is a set, so an object that's named twice is still moved once.
fn selection(ids: [Id]) -> List<Id> {
  var distinct_ids = ids.sorted()
  distinct_ids.dedup()
  distinct_ids
}

pub data Moves { objects: Int, refiled: Int, commit: Commit }

pub fn Store.shift(take self, ids: [Id], offset: Point) -> Moves {
  selected = selection(ids)
  var refiled = 0
  for id in selected {
    filed = @locate(id)
    bounds = geometry.shifted(filed.object.bounds, offset) else fail Refusal.off_map(id)
    if @move(filed, bounds) { refiled += 1 }
  }

  Moves { objects: selected.size, refiled, commit: (take @pages).commit() }
}

// Gives each object a new box, as after a group is turned or scaled.
pub fn Store.place(take self, objects: [Object]) -> Moves {
  var refiled = 0
  for object in in_id_order(objects) {
    filed = @locate(object.id)
    if @move(filed, object.bounds) { refiled += 1 }
  }

  Moves { objects: objects.size, refiled, commit: (take @pages).commit() }
}

// Returns whether the object had to be re-filed.
fn Store.move(edit self, filed: Filed, bounds: MapBounds) -> Bool {
  proved require filed.cube.is_on_grid()
  claim if succeeds { result == not filed.cube.holds(bounds) }
  claim if filed.cube.holds(bounds) { Tree.remove never called and Store.index never called }
  claim before Store.file(_, cube, _) { cube == filed.cube or not filed.cube.holds(bounds) }

  id = filed.object.id
  home = cubes.home_after_move(filed.cube, bounds)
  is_refiled = home != filed.cube
  if is_refiled {
    _ = octree.remove(edit @pages, octree_key(filed.cube, id))
    @index(id, home)
  }

  @file(home, Object { id, bounds })
  is_refiled
}

pub data Removal { objects: Int, commit: Commit }

pub fn Store.remove(take self, ids: [Id]) -> Removal {
  selected = selection(ids)
  for id in selected {
    filed = @locate(id)
    _ = octree.remove(edit @pages, octree_key(filed.cube, id))
    _ = index.remove(edit @pages, index_key(id))
  }

  Removal { objects: selected.size, commit: (take @pages).commit() }
}

// Returns the objects whose boxes touch the region, in order of id.
pub fn Store.find(self, region: Region) -> List<Object> {
  claim if succeeds {
    every at in 1..result.size { result[at - 1].id <= result[at].id }
  }

  root = @root else return []
  var found = List<Object>()
  octree.scan(
    @pages,
    (first, last) => region.reaches(root, first.0, last.0),
    (key, value) => {
      object = decode_object(key, value)
      if region.touches(object.bounds) { found.push(object) }
    },
  )

  found.sort_by(object => object.id)
  found
}

pub fn Store.all(self) -> List<Object> { @find(Region { sides: [] }) }

pub data Hit { distance: Int, object: Object }

spec fn may_precede(first: Hit, second: Hit) -> Bool {
  first.distance < second.distance
    or (first.distance == second.distance and first.object.id <= second.object.id)
}

// Returns the objects along a ray, nearest first, and in order of id where they're equally near.
pub fn Store.cast(self, ray: Ray) -> List<Hit> {
  claim if succeeds {
    every at in 1..result.size { may_precede(result[at - 1], result[at]) }
  }

  var hits =
    @find(ray.region()).map(object => Hit { distance: ray.distance_to(object.bounds), object })
  hits.sort_by_int(hit => hit.distance)
  hits
}

pub data Census { objects: Int, cubes: Int, pages: Int, free_pages: Int, root: Cube? }

// Reads the whole store, and fails if any rule about its contents is broken.
pub fn Store.check(self) -> Census {
  used = octree.check(@pages) + index.check(@pages) + [summary_page]
  @pages.check_usage(used)

  var filings = List<(Int, Int)>(), occupied = 0, last_cube = -1
  octree.scan(
    @pages,
    (_, _) => true,
    (key, value) => {
      object = decode_object(key, value)
      cube = decode_cube(object.id, key.0)
      if not cube.holds(object.bounds) { fail damaged_object(object.id, "sticks out of its cube") }
      if not (@root is some(root) and root.spans(cube.number)) {
        fail damaged_object(object.id, "is outside the root")
      }

      if cube.number != last_cube { occupied += 1 }
      last_cube = cube.number
      filings.push((key.1, cube.number))
    },
  )

  var entries = List<(Int, Int)>()
  index.scan(
    @pages,
    (_, _) => true,
    (key, value) => entries.push((key.0, node.number_at(value, 0))),
  )
  filings.sort()
  if entries != filings {
    fail Damaged { problem: "the index disagrees with the octree" }
  }

  pages = @pages.page_count()
  Census {
    objects: filings.size,
    cubes: occupied,
    pages,
    free_pages: pages - 1 - used.size,
    root: @root,
  }
}
