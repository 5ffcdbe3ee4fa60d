// The object store, which keeps two B+ trees. The octree is sorted by cube number and then id, so a
// cube's objects are together, and a page holds as many neighboring cubes as fit. The index gives
// each id's cube. It doesn't name a page, so only re-filing an object changes it.
//
// Each change takes the Store and commits once, so a refused group can't be half saved.
part store/encoding
part store/filing
part store/changes
part store/queries
part store/undo
part store/checking
part proofs/store

import bytes { Bytes }
import io
import ./alteration { Alteration, Draft, NetEffect, leads }
import ./btree { Tree }
import ./cubes { Cube, CubeNumber }
import ./geometry { MapBounds, Point, point }
import ./history { Action, Direction, History, Trip }
import ./history_damage { DamagedHistory }
import ./history_files { Revision }
import ./journal { Journal }
import ./node { Key }
import ./page { Damaged, Page, damaged_page }
import ./pager { Commit, Pager, peeks_agree }
import ./ray { Ray }
import ./region { Region }
import ./store_files { Access }

pub type Id = u64
pub data Object { id: Id, bounds: MapBounds }
pub data Filed { cube: Cube, object: Object }

pub type Refusal = unknown(Id) | taken(Id) | repeated(Id) | off_map(Id)

const summary_page = 1
const octree = Tree { root: 2, leaf_kind: :objects }
const index = Tree { root: 3, leaf_kind: :ids }

data Summary { root: CubeNumber? = none }
Summary is Bytes { is_saved = true }

fn Summary.page(self) -> Page { Page { kind: :summary, body: bytes.encode(self) } }

// The root spans every cube that has an object. It's none until the first is added.
pub type Store { pages: Pager, root: Cube? }
  claim if @root is some(root) { root.is_on_grid() }

pub fn create(path: Path) {
  pager.create(path, [Summary {}.page(), octree.empty_root(), index.empty_root()])
}

pub fn open(take folder: io.Folder, access: Access) -> Store {
  claim before pager.recover(_, _, _) { access == :writing }

  pages = pager.open(folder, access)
  summary = bytes.try_decode<Summary>(pages.peek(summary_page).body)
    else fail damaged_page(summary_page, "isn't a summary")
  Store { pages, root: summary.root.map(number => Cube.numbered(number)) }
}

fn damaged_object(id: Id, problem: Str) -> Damaged { Damaged { problem: "object {id} {problem}" } }

pub fn Store.locate(edit self, id: Id) -> Filed {
  claim if succeeds { result.cube.is_on_grid() and result.object.id == id }

  @look_up(id) else fail Refusal.unknown(id)
}

fn Store.look_up(edit self, id: Id) -> Filed? {
  claim if succeeds and result is some(filed) { filed.cube.is_on_grid() and filed.object.id == id }

  entry = try index.get(edit @pages, index_key(id))
  cube = decode_cube(id, node.number_at(entry, 0))
  key = octree_key(cube, id)
  value = octree.get(edit @pages, key) else fail damaged_object(id, "isn't in its cube")
  Filed { cube, object: decode_object(key, value) }
}

pub fn Store.history(self) -> History { @pages.history() }
