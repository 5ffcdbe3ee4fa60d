// The object store, which keeps two B+ trees. The octree is sorted by cube number and then id, so a
// cube's objects are together, and a page holds as many neighboring cubes as fit. The index gives
// each id's cube. It doesn't name a page, so only re-filing an object changes it.
//
// Each change takes the Store and commits once, so a refused group can't be half saved.
part undo, proofs/store

import bytes { Bytes }
import io
import ./alteration { Alteration, Draft, NetEffect, leads }
import ./btree { Tree }
import ./cubes { Cube, CubeNumber }
import ./geometry { MapBounds, Point, point }
import ./history { Action, Direction, History, Trip }
import ./history_damage { DamagedHistory }
import ./history_files { Revision }
import ./journal { Journal }
import ./node { Key }
import ./page { Damaged, Page, damaged_page }
import ./pager { Commit, Pager, peeks_agree }
import ./ray { Ray }
import ./region { Region }
import ./store_files { Access }

pub type Id = u64
pub data Object { id: Id, bounds: MapBounds }
pub data Filed { cube: Cube, object: Object }

pub type Refusal = unknown(Id) | taken(Id) | repeated(Id) | off_map(Id)

const summary_page = 1
const octree = Tree { root: 2, leaf_kind: :objects }
const index = Tree { root: 3, leaf_kind: :ids }

data Summary { root: CubeNumber? = none }
Summary is Bytes { is_saved = true }

fn Summary.page(self) -> Page { Page { kind: :summary, body: bytes.encode(self) } }

// The root spans every cube that has an object. It's none until the first is added.
pub type Store { pages: Pager, root: Cube? }
  claim if @root is some(root) { root.is_on_grid() }

pub fn create(path: Path) {
  pager.create(path, [Summary {}.page(), octree.empty_root(), index.empty_root()])
}

pub fn open(take folder: io.Folder, access: Access) -> Store {
  claim before pager.recover(_, _, _) { access == :writing }

  pages = pager.open(folder, access)
  summary = bytes.try_decode<Summary>(pages.peek(summary_page).body)
    else fail damaged_page(summary_page, "isn't a summary")
  Store { pages, root: summary.root.map(number => Cube.numbered(number)) }
}

fn index_key(id: Id) -> Key { (Int.wrap(id), 0) }

fn octree_key(cube: Cube, id: Id) -> Key { (cube.number, Int.wrap(id)) }

fn damaged_object(id: Id, problem: Str) -> Damaged { Damaged { problem: "object {id} {problem}" } }

fn encode_bounds(bounds: MapBounds) -> List<u8> {
  claim decode_bounds(result) == bounds

  var value = List<u8>()
  for corner in [bounds.low, bounds.high] {
    for coordinate in [corner.x, corner.y, corner.z] { value.put_le_i64(coordinate) }
  }

  value
}

fn decode_bounds(value: [u8]) -> MapBounds? {
  geometry.map_bounds(try decode_point(value, 0), try decode_point(value, 24))
}

fn decode_point(value: [u8], at: Int) -> Point? {
  point(
    try geometry.Coordinate.of(try value.le_i64(at)),
    try geometry.Coordinate.of(try value.le_i64(at + 8)),
    try geometry.Coordinate.of(try value.le_i64(at + 16)),
  )
}

fn decode_object(key: Key, value: [u8]) -> Object {
  claim every object: Object {
    if succeeds { is_entry_of(key, value, object) == (object == result) }
  }

  id = u64.wrap(key.1)
  Object { id, bounds: decode_bounds(value) else fail damaged_object(id, "has an impossible box") }
}

fn decode_cube(id: Id, number: Int) -> Cube {
  claim if succeeds { result.number == number and result.is_on_grid() }

  Cube.numbered(CubeNumber.of(number) else fail damaged_object(id, "has an impossible cube"))
}

// Every box is written through here.
fn Store.file(edit self, cube: Cube, object: Object) {
  proved require cube.is_on_grid() and cube.holds(object.bounds)
  claim if succeeds { Tree.put returned _ }
  claim before Tree.put(tree, _, key, value) {
    tree == octree and key.0 == cube.number and is_entry_of(key, value, object)
  }

  claim if succeeds { @root is some(root) and root.spans(cube.number) }

  // The root never lets go of a cube, whose objects no query would find again.
  claim every number: Int {
    if old @root is some(former) and former.spans(number) {
      @root is some(root) and root.spans(number)
    }
  }

  octree.put(edit @pages, octree_key(cube, object.id), encode_bounds(object.bounds))
  grown = cubes.grown_root(@root else cube, cube)
  if @root != grown {
    @root = grown
    @pages.put(summary_page, Summary { root: grown.number }.page())
  }
}

fn Store.set_cube_of(edit self, id: Id, cube: Cube) {
  claim before Tree.put(tree, _, _, _) { tree == index }

  index.put(edit @pages, index_key(id), node.number_value(cube.number))
}

fn Store.erase(edit self, tree: Tree, key: Key) {
  if not tree.remove(edit @pages, key) { panic("the entry was just located") }
}

pub fn Store.locate(edit self, id: Id) -> Filed {
  claim if succeeds { result.cube.is_on_grid() and result.object.id == id }

  @look_up(id) else fail Refusal.unknown(id)
}

fn Store.look_up(edit self, id: Id) -> Filed? {
  claim if succeeds and result is some(filed) { filed.cube.is_on_grid() and filed.object.id == id }

  entry = try index.get(edit @pages, index_key(id))
  cube = decode_cube(id, node.number_at(entry, 0))
  key = octree_key(cube, id)
  value = octree.get(edit @pages, key) else fail damaged_object(id, "isn't in its cube")
  Filed { cube, object: decode_object(key, value) }
}

// Returns the objects in order of id, and refuses two that share one.
fn in_id_order(objects: [Object]) -> List<Object> {
  claim if succeeds {
    every object in objects { result.has(object) }
  }

  sorted = objects.sorted_by(object => object.id)
  for at in 1..sorted.size {
    if sorted[at].id == sorted[at - 1].id { fail Refusal.repeated(sorted[at].id) }
  }

  sorted
}

pub fn Store.history(self) -> History { @pages.history() }

spec fn was_noted(id: Id, before: MapBounds?, after: MapBounds?) -> Bool {
  Draft.note(_, Alteration { id, before, after }) returned _
}

spec fn moves_were_noted() -> Bool {
  every Store.move(_, filed, bounds) returned _ {
    was_noted(filed.object.id, filed.object.bounds, bounds)
  }
}

// Commits a command's change, which is a step if it altered anything.
fn Store.commit(take self, action: Action, take draft: Draft) -> Commit {
  claim before Pager.commit(_, revision) {
    if revision is some(added) { added.records == old draft.records } else { old draft.count == 0 }
  }

  if draft.count == 0 { return (take @pages).commit() }

  revision = Revision.adding(@history(), action, draft)
  (take @pages).commit(revision)
}

pub fn Store.add(take self, objects: [Object]) -> Commit {
  // main's claims about commits rest on these.
  claim before Pager.commit(_) { not Pager.commit called }
  claim if succeeds { Pager.commit returned _ }
  claim if fails and not (fails pager.Unconfirmed) { Journal.save never called }

  claim before Pager.commit(_) {
    every object in objects { was_noted(object.id, none, object.bounds) }
  }

  @insert(objects)
  var draft = Draft()
  for object in objects {
    draft.note(Alteration { id: object.id, before: none, after: object.bounds })
  }

  @commit(:add, draft)
}

// Each tree gets its entries in its own order, which leaves its pages fuller.
fn Store.insert(edit self, objects: [Object]) {
  var homes = List<Filed>()
  for object in in_id_order(objects) {
    invariant every home in homes {
      home.cube.is_on_grid() and home.cube.holds(home.object.bounds)
    }

    if index.get(edit @pages, index_key(object.id)) is not none { fail Refusal.taken(object.id) }

    cube = cubes.home_of(object.bounds)
    @set_cube_of(object.id, cube)
    homes.push(Filed { cube, object })
  }

  homes.sort_by_int(home => home.cube.number)
  for home in homes { @file(home.cube, home.object) }
}

// A selection is a set, so an object that's named twice is still moved once.
fn selection(ids: [Id]) -> List<Id> {
  var distinct_ids = ids.sorted()
  distinct_ids.dedup()
  distinct_ids
}

pub data Moves { objects: Int, refiled: Int, commit: Commit }

spec fn was_shifted(id: Id, offset: Point) -> Bool {
  any Store.move(_, filed, bounds) returned _ {
    filed.object.id == id
      and geometry.is_offset(filed.object.bounds.low, bounds.low, offset)
      and geometry.is_offset(filed.object.bounds.high, bounds.high, offset)
  }
}

pub fn Store.shift(take self, ids: [Id], offset: Point) -> Moves {
  // Nothing is committed until the whole group has moved.
  claim before Pager.commit(_) {
    every id in ids { was_shifted(id, offset) }
  }

  claim before Pager.commit(_) { moves_were_noted() }

  @move_group(:move, selection(ids), id => id, (_, from) => geometry.shifted(from, offset))
}

spec fn was_placed(object: Object) -> Bool {
  any Store.move(_, filed, bounds) returned _ {
    filed.object.id == object.id and bounds == object.bounds
  }
}

// Gives each object a new box, as after a group is turned or scaled.
pub fn Store.place(take self, objects: [Object]) -> Moves {
  claim before Pager.commit(_) {
    every object in objects { was_placed(object) }
  }

  claim before Pager.commit(_) { moves_were_noted() }

  @move_group(:place, in_id_order(objects), object => object.id, (object, _) => object.bounds)
}

// `new_box` is given a member and its old box, and returns none if it would leave the map.
fn Store.move_group<T>(
  take self,
  action: Action,
  group: [T],
  id_of: fn(T) -> Id,
  new_box: fn(T, MapBounds) -> MapBounds?,
) -> Moves {
  claim before Pager.commit(_) {
    every member in group {
      any Store.move(_, filed, bounds) returned _ {
        filed.object.id == id_of(member) and new_box(member, filed.object.bounds) == bounds
      }
    }
  }

  claim before Pager.commit(_) { moves_were_noted() }

  var refiled = 0, draft = Draft()
  for member in group {
    id = id_of(member)
    filed = @locate(id)
    bounds = new_box(member, filed.object.bounds) else fail Refusal.off_map(id)
    if @move(filed, bounds) { refiled += 1 }
    draft.note(Alteration { id, before: filed.object.bounds, after: bounds })
  }

  Moves { objects: group.size, refiled, commit: @commit(action, draft) }
}

// Returns whether the object had to be re-filed.
fn Store.move(edit self, filed: Filed, bounds: MapBounds) -> Bool {
  proved require filed.cube.is_on_grid()
  claim if succeeds { result == not filed.cube.holds(bounds) }
  claim if filed.cube.holds(bounds) { Tree.remove never called and Store.set_cube_of never called }
  claim before Store.file(_, cube, _) { cube == filed.cube or not filed.cube.holds(bounds) }

  // The new box is filed. If that's in another cube, the old box goes and the index is told.
  claim if succeeds {
    any Store.file(_, cube, object) returned _ {
      object == Object { id: filed.object.id, bounds }
        and (cube == filed.cube or Store.set_cube_of(_, object.id, cube) returned _)
    }
  }

  claim if succeeds and result {
    Tree.remove(octree, _, octree_key(filed.cube, filed.object.id)) returned true
  }

  id = filed.object.id
  home = cubes.home_after_move(filed.cube, bounds)
  is_refiled = home != filed.cube
  if is_refiled {
    @erase(octree, octree_key(filed.cube, id))
    @set_cube_of(id, home)
  }

  @file(home, Object { id, bounds })
  is_refiled
}

pub data Removal { objects: Int, commit: Commit }

pub fn Store.remove(take self, ids: [Id]) -> Removal {
  claim before Pager.commit(_) {
    every Store.delete(_, filed) returned _ {
      was_noted(filed.object.id, filed.object.bounds, none)
    }
  }

  selected = selection(ids)
  var draft = Draft()
  for id in selected {
    filed = @locate(id)
    @delete(filed)
    draft.note(Alteration { id, before: filed.object.bounds, after: none })
  }

  Removal { objects: selected.size, commit: @commit(:remove, draft) }
}

fn Store.delete(edit self, filed: Filed) {
  @erase(octree, octree_key(filed.cube, filed.object.id))
  @erase(index, index_key(filed.object.id))
}

spec fn is_entry_of(key: Key, value: [u8], object: Object) -> Bool {
  u64.wrap(key.1) == object.id and decode_bounds(value) == object.bounds
}

// Whether any leaf of the octree has this object.
spec fn is_stored(stored: [Page], object: Object) -> Bool {
  any key: Key, value: List<u8> {
    octree.has(stored, key, value) and is_entry_of(key, value, object)
  }
}

// Whether the octree is in order, and each object is under the root and inside its cube.
spec fn is_sound(stored: [Page], root: Cube?) -> Bool {
  octree.is_ordered(stored) and every key: Key, value: List<u8>, object: Object {
    if octree.has(stored, key, value) and is_entry_of(key, value, object) {
      is_well_filed(root, key.0, object)
    }
  }
}

spec fn is_well_filed(root: Cube?, number: Int, object: Object) -> Bool {
  root is some(top)
    and top.spans(number)
    and cubes.found_below(Cube.top(), number).holds(object.bounds)
}

// Returns the objects whose boxes touch the region, in order of id.
pub fn Store.find(self, region: Region) -> List<Object> {
  // In a sound store, these are just the objects that testing every box would find.
  claim every stored: List<Page>, object: Object {
    if succeeds and peeks_agree(stored) and is_sound(stored, @root) {
      result.has(object) == (is_stored(stored, object) and region.touches(object.bounds))
    }
  }

  claim if succeeds {
    every at in 1..result.size { result[at - 1].id < result[at].id }
  }

  root = @root else return []
  leaves = octree.leaves(@pages, (first, last) => region.reaches(root, first.0, last.0))
  prove every stored: List<Page>, key: Key, value: List<u8>, object: Object {
    if peeks_agree(stored)
        and is_sound(stored, @root)
        and octree.has(stored, key, value)
        and is_entry_of(key, value, object)
        and region.touches(object.bounds) {
      btree.is_among(stored, leaves, key, value)
    }
  } by {
    is_reached(region, root, key, object)
  }

  var found = List<Object>()
  for done, number in leaves {
    invariant every stored: List<Page>, object: Object {
      if peeks_agree(stored) and found.has(object) {
        is_stored(stored, object) and region.touches(object.bounds)
      }
    }

    invariant every stored: List<Page>, key: Key, value: List<u8>, object: Object {
      if peeks_agree(stored)
          and btree.is_among(stored, leaves[..done], key, value)
          and is_entry_of(key, value, object)
          and region.touches(object.bounds) {
        found.has(object)
      }
    }

    leaf = octree.leaf(@pages, number)
    proof leaf_has(leaves, done, leaf)
    found.append(matches_in(leaf, region))
  }

  found.sort_by(object => object.id)

  // An older copy of a leaf can still have an object that has since been re-filed.
  for at in 1..found.size {
    if found[at - 1].id == found[at].id { fail damaged_object(found[at].id, "is filed twice") }
  }

  found
}

fn matches_in(leaf: Page, region: Region) -> List<Object> {
  claim every object: Object {
    if succeeds {
      result.has(object)
        == (is_in_leaf(leaf, node.count(leaf), object) and region.touches(object.bounds))
    }
  }

  var found = List<Object>()
  for slot in 0..node.count(leaf) {
    invariant every other: Object {
      found.has(other) == (is_in_leaf(leaf, slot, other) and region.touches(other.bounds))
    }

    object = decode_object(node.key(leaf, slot), node.value(leaf, slot))
    if region.touches(object.bounds) { found.push(object) }
  }

  found
}

spec fn is_in_leaf(leaf: Page, count: Int, object: Object) -> Bool {
  any slot in 0..count {
    is_entry_of(node.key_in(leaf, slot), node.value_in(leaf, slot), object)
  }
}

pub fn Store.all(self) -> List<Object> {
  claim every stored: List<Page>, object: Object {
    if succeeds and peeks_agree(stored) and is_sound(stored, @root) {
      result.has(object) == is_stored(stored, object)
    }
  }

  claim if succeeds {
    every at in 1..result.size { result[at - 1].id < result[at].id }
  }

  @find(Region { sides: [] })
}

pub data Hit { distance: Int, object: Object }

spec fn may_precede(first: Hit, second: Hit) -> Bool {
  first.distance < second.distance
    or (first.distance == second.distance and first.object.id < second.object.id)
}

// Returns the objects along a ray, nearest first, and in order of id where they're equally near.
pub fn Store.cast(self, ray: Ray) -> List<Hit> {
  claim every stored: List<Page>, object: Object {
    if succeeds and peeks_agree(stored) and is_sound(stored, @root) {
      result.any(hit => hit.object == object)
        == (is_stored(stored, object) and ray.meets(object.bounds))
    }
  }

  claim if succeeds {
    every hit in result { hit.distance == ray.distance_to(hit.object.bounds) }
  }

  claim if succeeds {
    every at in 1..result.size { may_precede(result[at - 1], result[at]) }
  }

  var hits =
    @find(ray.region()).map(object => Hit { distance: ray.distance_to(object.bounds), object })
  hits.sort_by_int(hit => hit.distance)
  hits
}

fn Store.check_filing(self, leaf: Page) {
  claim every object: Object {
    every slot in 0..node.count(leaf) {
      if succeeds and is_entry_of(node.key_in(leaf, slot), node.value_in(leaf, slot), object) {
        is_well_filed(@root, node.key_in(leaf, slot).0, object)
      }
    }
  }

  for slot in 0..node.count(leaf) {
    key = node.key(leaf, slot)
    object = decode_object(key, node.value(leaf, slot))
    cube = decode_cube(object.id, key.0)
    if not cube.holds(object.bounds) { fail damaged_object(object.id, "sticks out of its cube") }
    if not (@root is some(root) and root.spans(cube.number)) {
      fail damaged_object(object.id, "is outside the root")
    }
  }
}

pub data Census { objects: Int, cubes: Int, pages: Int, free_pages: Int, root: Cube? }

// Reads the whole store, and fails if any rule about its contents is broken.
pub fn Store.check(self) -> Census {
  claim every stored: List<Page> {
    if succeeds and peeks_agree(stored) { is_sound(stored, @root) }
  }

  used = octree.check(@pages) + index.check(@pages) + [summary_page]
  @pages.check_usage(used)

  var filings = List<(Int, Int)>(), occupied = 0, last_cube = -1
  leaves = octree.leaves(@pages, (_, _) => true)
  for done, number in leaves {
    invariant every stored: List<Page>, key: Key, value: List<u8>, object: Object {
      if peeks_agree(stored)
          and btree.is_among(stored, leaves[..done], key, value)
          and is_entry_of(key, value, object) {
        is_well_filed(@root, key.0, object)
      }
    }

    leaf = octree.leaf(@pages, number)
    prove every stored: List<Page> {
      if peeks_agree(stored) { stored.get(number) == leaf }
    }

    @check_filing(leaf)
    for slot in 0..node.count(leaf) {
      (cube_number, id) = node.key(leaf, slot)
      if cube_number != last_cube { occupied += 1 }
      last_cube = cube_number
      filings.push((id, cube_number))
    }
  }

  var entries = List<(Int, Int)>()
  index.scan(
    @pages,
    (_, _) => true,
    (key, value) => entries.push((key.0, node.number_at(value, 0))),
  )
  filings.sort()
  if entries != filings {
    fail Damaged { problem: "the index disagrees with the octree" }
  }

  pages = @pages.page_count()
  Census {
    objects: filings.size,
    cubes: occupied,
    pages,
    free_pages: pages - 1 - used.size,
    root: @root,
  }
}
