// The object store, which keeps two B+ trees. The octree is sorted by cube number and then id, so a
// cube's objects are together, and a page holds as many neighboring cubes as fit. The index gives
// each id's cube. It doesn't name a page, so only re-filing an object changes it.
//
// Each change takes the Store and commits once, so a refused group can't be half saved.
part store/encoding, store/queries, store/undo, proofs/store

import bytes { Bytes }
import io
import ./alteration { Alteration, Draft, NetEffect, leads }
import ./btree { Tree }
import ./cubes { Cube, CubeNumber }
import ./geometry { MapBounds, Point, point }
import ./history { Action, Direction, History, Trip }
import ./history_damage { DamagedHistory }
import ./history_files { Revision }
import ./journal { Journal }
import ./node { Key }
import ./page { Damaged, Page, damaged_page }
import ./pager { Commit, Pager, peeks_agree }
import ./ray { Ray }
import ./region { Region }
import ./store_files { Access }

pub type Id = u64
pub data Object { id: Id, bounds: MapBounds }
pub data Filed { cube: Cube, object: Object }

pub type Refusal = unknown(Id) | taken(Id) | repeated(Id) | off_map(Id)

const summary_page = 1
const octree = Tree { root: 2, leaf_kind: :objects }
const index = Tree { root: 3, leaf_kind: :ids }

data Summary { root: CubeNumber? = none }
Summary is Bytes { is_saved = true }

fn Summary.page(self) -> Page { Page { kind: :summary, body: bytes.encode(self) } }

// The root spans every cube that has an object. It's none until the first is added.
pub type Store { pages: Pager, root: Cube? }
  claim if @root is some(root) { root.is_on_grid() }

pub fn create(path: Path) {
  pager.create(path, [Summary {}.page(), octree.empty_root(), index.empty_root()])
}

pub fn open(take folder: io.Folder, access: Access) -> Store {
  claim before pager.recover(_, _, _) { access == :writing }

  pages = pager.open(folder, access)
  summary = bytes.try_decode<Summary>(pages.peek(summary_page).body)
    else fail damaged_page(summary_page, "isn't a summary")
  Store { pages, root: summary.root.map(number => Cube.numbered(number)) }
}

fn damaged_object(id: Id, problem: Str) -> Damaged { Damaged { problem: "object {id} {problem}" } }

// Every box is written through here.
fn Store.file(edit self, cube: Cube, object: Object) {
  proved require cube.is_on_grid() and cube.holds(object.bounds)
  claim if succeeds { Tree.put returned _ }
  claim before Tree.put(tree, _, key, value) {
    tree == octree and key.0 == cube.number and is_entry_of(key, value, object)
  }

  claim if succeeds { @root is some(root) and root.spans(cube.number) }

  // The root never lets go of a cube, whose objects no query would find again.
  claim every number: Int {
    if old @root is some(former) and former.spans(number) {
      @root is some(root) and root.spans(number)
    }
  }

  octree.put(edit @pages, octree_key(cube, object.id), encode_bounds(object.bounds))
  grown = cubes.grown_root(@root else cube, cube)
  if @root != grown {
    @root = grown
    @pages.put(summary_page, Summary { root: grown.number }.page())
  }
}

fn Store.set_cube_of(edit self, id: Id, cube: Cube) {
  claim before Tree.put(tree, _, _, _) { tree == index }

  index.put(edit @pages, index_key(id), node.number_value(cube.number))
}

fn Store.erase(edit self, tree: Tree, key: Key) {
  if not tree.remove(edit @pages, key) { panic("the entry was just located") }
}

pub fn Store.locate(edit self, id: Id) -> Filed {
  claim if succeeds { result.cube.is_on_grid() and result.object.id == id }

  @look_up(id) else fail Refusal.unknown(id)
}

fn Store.look_up(edit self, id: Id) -> Filed? {
  claim if succeeds and result is some(filed) { filed.cube.is_on_grid() and filed.object.id == id }

  entry = try index.get(edit @pages, index_key(id))
  cube = decode_cube(id, node.number_at(entry, 0))
  key = octree_key(cube, id)
  value = octree.get(edit @pages, key) else fail damaged_object(id, "isn't in its cube")
  Filed { cube, object: decode_object(key, value) }
}

// Returns the objects in order of id, and refuses two that share one.
fn in_id_order(objects: [Object]) -> List<Object> {
  claim if succeeds {
    every object in objects { result.has(object) }
  }

  sorted = objects.sorted_by(object => object.id)
  for at in 1..sorted.size {
    if sorted[at].id == sorted[at - 1].id { fail Refusal.repeated(sorted[at].id) }
  }

  sorted
}

pub fn Store.history(self) -> History { @pages.history() }

spec fn was_noted(id: Id, before: MapBounds?, after: MapBounds?) -> Bool {
  Draft.note(_, Alteration { id, before, after }) returned _
}

spec fn moves_were_noted() -> Bool {
  every Store.move(_, filed, bounds) returned _ {
    was_noted(filed.object.id, filed.object.bounds, bounds)
  }
}

// Commits a command's change, which is a step if it altered anything.
fn Store.commit(take self, action: Action, take draft: Draft) -> Commit {
  claim before Pager.commit(_, revision) {
    if revision is some(added) { added.records == old draft.records } else { old draft.count == 0 }
  }

  if draft.count == 0 { return (take @pages).commit() }

  revision = Revision.adding(@history(), action, draft)
  (take @pages).commit(revision)
}

pub fn Store.add(take self, objects: [Object]) -> Commit {
  // main's claims about commits rest on these.
  claim before Pager.commit(_) { not Pager.commit called }
  claim if succeeds { Pager.commit returned _ }
  claim if fails and not (fails pager.Unconfirmed) { Journal.save never called }

  claim before Pager.commit(_) {
    every object in objects { was_noted(object.id, none, object.bounds) }
  }

  @insert(objects)
  var draft = Draft()
  for object in objects {
    draft.note(Alteration { id: object.id, before: none, after: object.bounds })
  }

  @commit(:add, draft)
}

// Each tree gets its entries in its own order, which leaves its pages fuller.
fn Store.insert(edit self, objects: [Object]) {
  var homes = List<Filed>()
  for object in in_id_order(objects) {
    invariant every home in homes {
      home.cube.is_on_grid() and home.cube.holds(home.object.bounds)
    }

    if index.get(edit @pages, index_key(object.id)) is not none { fail Refusal.taken(object.id) }

    cube = cubes.home_of(object.bounds)
    @set_cube_of(object.id, cube)
    homes.push(Filed { cube, object })
  }

  homes.sort_by_int(home => home.cube.number)
  for home in homes { @file(home.cube, home.object) }
}

// A selection is a set, so an object that's named twice is still moved once.
fn selection(ids: [Id]) -> List<Id> {
  var distinct_ids = ids.sorted()
  distinct_ids.dedup()
  distinct_ids
}

pub data Moves { objects: Int, refiled: Int, commit: Commit }

spec fn was_shifted(id: Id, offset: Point) -> Bool {
  any Store.move(_, filed, bounds) returned _ {
    filed.object.id == id
      and geometry.is_offset(filed.object.bounds.low, bounds.low, offset)
      and geometry.is_offset(filed.object.bounds.high, bounds.high, offset)
  }
}

pub fn Store.shift(take self, ids: [Id], offset: Point) -> Moves {
  // Nothing is committed until the whole group has moved.
  claim before Pager.commit(_) {
    every id in ids { was_shifted(id, offset) }
  }

  claim before Pager.commit(_) { moves_were_noted() }

  @move_group(:move, selection(ids), id => id, (_, from) => geometry.shifted(from, offset))
}

spec fn was_placed(object: Object) -> Bool {
  any Store.move(_, filed, bounds) returned _ {
    filed.object.id == object.id and bounds == object.bounds
  }
}

// Gives each object a new box, as after a group is turned or scaled.
pub fn Store.place(take self, objects: [Object]) -> Moves {
  claim before Pager.commit(_) {
    every object in objects { was_placed(object) }
  }

  claim before Pager.commit(_) { moves_were_noted() }

  @move_group(:place, in_id_order(objects), object => object.id, (object, _) => object.bounds)
}

// `new_box` is given a member and its old box, and returns none if it would leave the map.
fn Store.move_group<T>(
  take self,
  action: Action,
  group: [T],
  id_of: fn(T) -> Id,
  new_box: fn(T, MapBounds) -> MapBounds?,
) -> Moves {
  claim before Pager.commit(_) {
    every member in group {
      any Store.move(_, filed, bounds) returned _ {
        filed.object.id == id_of(member) and new_box(member, filed.object.bounds) == bounds
      }
    }
  }

  claim before Pager.commit(_) { moves_were_noted() }

  var refiled = 0, draft = Draft()
  for member in group {
    id = id_of(member)
    filed = @locate(id)
    bounds = new_box(member, filed.object.bounds) else fail Refusal.off_map(id)
    if @move(filed, bounds) { refiled += 1 }
    draft.note(Alteration { id, before: filed.object.bounds, after: bounds })
  }

  Moves { objects: group.size, refiled, commit: @commit(action, draft) }
}

// Returns whether the object had to be re-filed.
fn Store.move(edit self, filed: Filed, bounds: MapBounds) -> Bool {
  proved require filed.cube.is_on_grid()
  claim if succeeds { result == not filed.cube.holds(bounds) }
  claim if filed.cube.holds(bounds) { Tree.remove never called and Store.set_cube_of never called }
  claim before Store.file(_, cube, _) { cube == filed.cube or not filed.cube.holds(bounds) }

  // The new box is filed. If that's in another cube, the old box goes and the index is told.
  claim if succeeds {
    any Store.file(_, cube, object) returned _ {
      object == Object { id: filed.object.id, bounds }
        and (cube == filed.cube or Store.set_cube_of(_, object.id, cube) returned _)
    }
  }

  claim if succeeds and result {
    Tree.remove(octree, _, octree_key(filed.cube, filed.object.id)) returned true
  }

  id = filed.object.id
  home = cubes.home_after_move(filed.cube, bounds)
  is_refiled = home != filed.cube
  if is_refiled {
    @erase(octree, octree_key(filed.cube, id))
    @set_cube_of(id, home)
  }

  @file(home, Object { id, bounds })
  is_refiled
}

pub data Removal { objects: Int, commit: Commit }

pub fn Store.remove(take self, ids: [Id]) -> Removal {
  claim before Pager.commit(_) {
    every Store.delete(_, filed) returned _ {
      was_noted(filed.object.id, filed.object.bounds, none)
    }
  }

  selected = selection(ids)
  var draft = Draft()
  for id in selected {
    filed = @locate(id)
    @delete(filed)
    draft.note(Alteration { id, before: filed.object.bounds, after: none })
  }

  Removal { objects: selected.size, commit: @commit(:remove, draft) }
}

fn Store.delete(edit self, filed: Filed) {
  @erase(octree, octree_key(filed.cube, filed.object.id))
  @erase(index, index_key(filed.object.id))
}

// Whether the octree is in order, and each object is under the root and inside its cube.
spec fn is_sound(stored: [Page], root: Cube?) -> Bool {
  octree.is_ordered(stored) and every key: Key, value: List<u8>, object: Object {
    if octree.has(stored, key, value) and is_entry_of(key, value, object) {
      is_well_filed(root, key.0, object)
    }
  }
}

spec fn is_well_filed(root: Cube?, number: Int, object: Object) -> Bool {
  root is some(top)
    and top.spans(number)
    and cubes.found_below(Cube.top(), number).holds(object.bounds)
}

fn Store.check_filing(self, leaf: Page) {
  claim every object: Object {
    every slot in 0..node.count(leaf) {
      if succeeds and is_entry_of(node.key_in(leaf, slot), node.value_in(leaf, slot), object) {
        is_well_filed(@root, node.key_in(leaf, slot).0, object)
      }
    }
  }

  for slot in 0..node.count(leaf) {
    key = node.key(leaf, slot)
    object = decode_object(key, node.value(leaf, slot))
    cube = decode_cube(object.id, key.0)
    if not cube.holds(object.bounds) { fail damaged_object(object.id, "sticks out of its cube") }
    if not (@root is some(root) and root.spans(cube.number)) {
      fail damaged_object(object.id, "is outside the root")
    }
  }
}

pub data Census { objects: Int, cubes: Int, pages: Int, free_pages: Int, root: Cube? }

// Reads the whole store, and fails if any rule about its contents is broken.
pub fn Store.check(self) -> Census {
  claim every stored: List<Page> {
    if succeeds and peeks_agree(stored) { is_sound(stored, @root) }
  }

  used = octree.check(@pages) + index.check(@pages) + [summary_page]
  @pages.check_usage(used)

  var filings = List<(Int, Int)>(), occupied = 0, last_cube = -1
  leaves = octree.leaves(@pages, (_, _) => true)
  for done, number in leaves {
    invariant every stored: List<Page>, key: Key, value: List<u8>, object: Object {
      if peeks_agree(stored)
          and btree.is_among(stored, leaves[..done], key, value)
          and is_entry_of(key, value, object) {
        is_well_filed(@root, key.0, object)
      }
    }

    leaf = octree.leaf(@pages, number)
    prove every stored: List<Page> {
      if peeks_agree(stored) { stored.get(number) == leaf }
    }

    @check_filing(leaf)
    for slot in 0..node.count(leaf) {
      (cube_number, id) = node.key(leaf, slot)
      if cube_number != last_cube { occupied += 1 }
      last_cube = cube_number
      filings.push((id, cube_number))
    }
  }

  var entries = List<(Int, Int)>()
  index.scan(
    @pages,
    (_, _) => true,
    (key, value) => entries.push((key.0, node.number_at(value, 0))),
  )
  filings.sort()
  if entries != filings {
    fail Damaged { problem: "the index disagrees with the octree" }
  }

  pages = @pages.page_count()
  Census {
    objects: filings.size,
    cubes: occupied,
    pages,
    free_pages: pages - 1 - used.size,
    root: @root,
  }
}
