// The object store, which keeps two B+ trees. The octree is sorted by cube number and then id, so a
// cube's objects are together, and a page holds as many neighboring cubes as fit. The index gives
// each id's cube. It doesn't name a page, so only re-filing an object changes it.
//
// Each change takes the Store and commits once, so a refused group can't be half saved.
part store/encoding, store/filing, store/queries, store/undo, store/checking, proofs/store

import bytes { Bytes }
import io
import ./alteration { Alteration, Draft, NetEffect, leads }
import ./btree { Tree }
import ./cubes { Cube, CubeNumber }
import ./geometry { MapBounds, Point, point }
import ./history { Action, Direction, History, Trip }
import ./history_damage { DamagedHistory }
import ./history_files { Revision }
import ./journal { Journal }
import ./node { Key }
import ./page { Damaged, Page, damaged_page }
import ./pager { Commit, Pager, peeks_agree }
import ./ray { Ray }
import ./region { Region }
import ./store_files { Access }

pub type Id = u64
pub data Object { id: Id, bounds: MapBounds }
pub data Filed { cube: Cube, object: Object }

pub type Refusal = unknown(Id) | taken(Id) | repeated(Id) | off_map(Id)

const summary_page = 1
const octree = Tree { root: 2, leaf_kind: :objects }
const index = Tree { root: 3, leaf_kind: :ids }

data Summary { root: CubeNumber? = none }
Summary is Bytes { is_saved = true }

fn Summary.page(self) -> Page { Page { kind: :summary, body: bytes.encode(self) } }

// The root spans every cube that has an object. It's none until the first is added.
pub type Store { pages: Pager, root: Cube? }
  claim if @root is some(root) { root.is_on_grid() }

pub fn create(path: Path) {
  pager.create(path, [Summary {}.page(), octree.empty_root(), index.empty_root()])
}

pub fn open(take folder: io.Folder, access: Access) -> Store {
  claim before pager.recover(_, _, _) { access == :writing }

  pages = pager.open(folder, access)
  summary = bytes.try_decode<Summary>(pages.peek(summary_page).body)
    else fail damaged_page(summary_page, "isn't a summary")
  Store { pages, root: summary.root.map(number => Cube.numbered(number)) }
}

fn damaged_object(id: Id, problem: Str) -> Damaged { Damaged { problem: "object {id} {problem}" } }

pub fn Store.locate(edit self, id: Id) -> Filed {
  claim if succeeds { result.cube.is_on_grid() and result.object.id == id }

  @look_up(id) else fail Refusal.unknown(id)
}

fn Store.look_up(edit self, id: Id) -> Filed? {
  claim if succeeds and result is some(filed) { filed.cube.is_on_grid() and filed.object.id == id }

  entry = try index.get(edit @pages, index_key(id))
  cube = decode_cube(id, node.number_at(entry, 0))
  key = octree_key(cube, id)
  value = octree.get(edit @pages, key) else fail damaged_object(id, "isn't in its cube")
  Filed { cube, object: decode_object(key, value) }
}

// Returns the objects in order of id, and refuses two that share one.
fn in_id_order(objects: [Object]) -> List<Object> {
  claim if succeeds {
    every object in objects { result.has(object) }
  }

  sorted = objects.sorted_by(object => object.id)
  for at in 1..sorted.size {
    if sorted[at].id == sorted[at - 1].id { fail Refusal.repeated(sorted[at].id) }
  }

  sorted
}

pub fn Store.history(self) -> History { @pages.history() }

spec fn was_noted(id: Id, before: MapBounds?, after: MapBounds?) -> Bool {
  Draft.note(_, Alteration { id, before, after }) returned _
}

spec fn moves_were_noted() -> Bool {
  every Store.move(_, filed, bounds) returned _ {
    was_noted(filed.object.id, filed.object.bounds, bounds)
  }
}

// Commits a command's change, which is a step if it altered anything.
fn Store.commit(take self, action: Action, take draft: Draft) -> Commit {
  claim before Pager.commit(_, revision) {
    if revision is some(added) { added.records == old draft.records } else { old draft.count == 0 }
  }

  if draft.count == 0 { return (take @pages).commit() }

  revision = Revision.adding(@history(), action, draft)
  (take @pages).commit(revision)
}

pub fn Store.add(take self, objects: [Object]) -> Commit {
  // main's claims about commits rest on these.
  claim before Pager.commit(_) { not Pager.commit called }
  claim if succeeds { Pager.commit returned _ }
  claim if fails and not (fails pager.Unconfirmed) { Journal.save never called }

  claim before Pager.commit(_) {
    every object in objects { was_noted(object.id, none, object.bounds) }
  }

  @insert(objects)
  var draft = Draft()
  for object in objects {
    draft.note(Alteration { id: object.id, before: none, after: object.bounds })
  }

  @commit(:add, draft)
}

// A selection is a set, so an object that's named twice is still moved once.
fn selection(ids: [Id]) -> List<Id> {
  var distinct_ids = ids.sorted()
  distinct_ids.dedup()
  distinct_ids
}

pub data Moves { objects: Int, refiled: Int, commit: Commit }

spec fn was_shifted(id: Id, offset: Point) -> Bool {
  any Store.move(_, filed, bounds) returned _ {
    filed.object.id == id
      and geometry.is_offset(filed.object.bounds.low, bounds.low, offset)
      and geometry.is_offset(filed.object.bounds.high, bounds.high, offset)
  }
}

pub fn Store.shift(take self, ids: [Id], offset: Point) -> Moves {
  // Nothing is committed until the whole group has moved.
  claim before Pager.commit(_) {
    every id in ids { was_shifted(id, offset) }
  }

  claim before Pager.commit(_) { moves_were_noted() }

  @move_group(:move, selection(ids), id => id, (_, from) => geometry.shifted(from, offset))
}

spec fn was_placed(object: Object) -> Bool {
  any Store.move(_, filed, bounds) returned _ {
    filed.object.id == object.id and bounds == object.bounds
  }
}

// Gives each object a new box, as after a group is turned or scaled.
pub fn Store.place(take self, objects: [Object]) -> Moves {
  claim before Pager.commit(_) {
    every object in objects { was_placed(object) }
  }

  claim before Pager.commit(_) { moves_were_noted() }

  @move_group(:place, in_id_order(objects), object => object.id, (object, _) => object.bounds)
}

// `new_box` is given a member and its old box, and returns none if it would leave the map.
fn Store.move_group<T>(
  take self,
  action: Action,
  group: [T],
  id_of: fn(T) -> Id,
  new_box: fn(T, MapBounds) -> MapBounds?,
) -> Moves {
  claim before Pager.commit(_) {
    every member in group {
      any Store.move(_, filed, bounds) returned _ {
        filed.object.id == id_of(member) and new_box(member, filed.object.bounds) == bounds
      }
    }
  }

  claim before Pager.commit(_) { moves_were_noted() }

  var refiled = 0, draft = Draft()
  for member in group {
    id = id_of(member)
    filed = @locate(id)
    bounds = new_box(member, filed.object.bounds) else fail Refusal.off_map(id)
    if @move(filed, bounds) { refiled += 1 }
    draft.note(Alteration { id, before: filed.object.bounds, after: bounds })
  }

  Moves { objects: group.size, refiled, commit: @commit(action, draft) }
}

pub data Removal { objects: Int, commit: Commit }

pub fn Store.remove(take self, ids: [Id]) -> Removal {
  claim before Pager.commit(_) {
    every Store.delete(_, filed) returned _ {
      was_noted(filed.object.id, filed.object.bounds, none)
    }
  }

  selected = selection(ids)
  var draft = Draft()
  for id in selected {
    filed = @locate(id)
    @delete(filed)
    draft.note(Alteration { id, before: filed.object.bounds, after: none })
  }

  Removal { objects: selected.size, commit: @commit(:remove, draft) }
}
