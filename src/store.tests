import io
import random
import system { FakeDisk }
import ./page { page_size }
import ./geometry { Bounds }
import ./history { NeededForRedo }
import ./samples { Corner, block, box_between }

with Fs, Disk, FileInfo, FileControl = FakeDisk.new()

fn writer() -> Store { open(store_files.open_folder("map", :writing), :writing) }
fn reader() -> Store { open(store_files.open_folder("map", :reading), :reading) }

fn locate(id: Id) -> Filed {
  var store = reader()
  store.locate(id)
}

fn sign(id: Id, x: Int) -> Object { Object { id, bounds: block(x, 0, 0, 2) } }

fn start_with(objects: [Object]) {
  create("map")
  _ = writer().add(objects)
}

// Returns signs along a road, with ids from 0.
fn road(count: Int, spacing: Int) -> List<Object> {
  List.filled_by(count, at => sign(u64(at), at * spacing))
}

test "any object reads back, from a cube that holds it" (id: Id, a: Corner, b: Corner) {
  object = Object { id, bounds: box_between(a, b) }
  start_with([object])
  expect locate(id).object == object and locate(id).cube.holds(object.bounds)
  expect reader().all() == [object] and reader().check().objects == 1
}

test "sparse cubes share a page" {
  start_with(road(60, 1000))
  expect reader().check() is Census { objects: 60, cubes: 60, pages: 4, free_pages: 0, .. }
}

test "a crowded cube takes several pages" {
  start_with(road(150, 0))
  expect reader().check() is Census { objects: 150, cubes: 1, pages: 7, free_pages: 0, .. }
  expect reader().all() == road(150, 0)
}

test "the root grows outward in any direction, and nothing is re-filed" {
  start_with([sign(1, 0)])
  home = locate(1).cube
  expect reader().root == home

  _ = writer().add([sign(2, each(-90_000, 90_000))])
  root = try reader().root
  expect root.level > 10 and root.spans(home.number) and root.spans(locate(2).cube.number)
  expect locate(1).cube == home
}

test "the root doesn't shrink, whatever size of object comes or goes" {
  start_with([sign(1, -9_999_000), sign(2, 9_999_000)])
  root = reader().root
  _ = writer().add([Object { id: 3, bounds: block(0, 0, 0, 9 << each(0..=20)) }])
  expect reader().root == root and reader().all().size == 3
  _ = writer().remove([1, 2, 3])
  expect reader().root == root
}

test "an id that's taken or repeated refuses the whole group" {
  start_with([sign(5, 0)])
  expect writer().add([sign(1, 0), sign(5, 9)]) fails Refusal.taken(5)
  expect writer().add([sign(2, 0), sign(1, 0), sign(2, 9)]) fails Refusal.repeated(2)
  expect reader().all() == [sign(5, 0)]
  expect locate(1) fails Refusal.unknown(1)
}

table Sabotage | problem: Str {
  sticks_out   | "object 1 sticks out of its cube"
  outside_root | "object 2 is outside the root"
  unindexed    | "the index disagrees with the octree"
}

test "the check finds a misfiled object" {
  start_with([sign(1, 0)])
  home = locate(1).cube
  far = block(500, 0, 0, 2)
  sabotage = each(Sabotage.all)
  (key, bounds) = match sabotage {
    :sticks_out => (octree_key(home, 1), far)
    :outside_root => (octree_key(cubes.home_of(far), 2), far)
    :unindexed => (octree_key(home, 2), block(0, 0, 0, 2))
  }

  var store = writer()
  octree.put(edit store.pages, key, encode_bounds(bounds))
  expect store.check() fails Damaged(damage) and damage.problem == sabotage.problem
}

fn check_store() -> Census { reader().check() }

type Harm = grow(u16) | cut(u16) | flip(u16) | copy_page(from: u8, to: u8)

test "the check notices any harm to the file, even to a free page or past the end" (harm: Harm) {
  start_with(road(200, 50))
  _ = writer().remove(List.filled_by(100, at => u64(at)))
  census = check_store()
  good = io.read("map/pages")
  expect census.free_pages > 0

  edit file = Fs.files["map/pages"]
  match harm {
    :grow(count) => file.grow_by(count, 0)
    :cut(count) => file.truncate(good.size - count % good.size)
    :flip(at) => file[at % good.size] ^= 1
    :copy_page(from, to) => {
      image = good[from % census.pages * page_size..][..page_size]
      file[to % census.pages * page_size..][..page_size].copy_from(image)
    }
  }

  if file != good { expect check_store() fails Damaged { .. } }
}

// Compares the file itself, and doesn't rely on what the commit reports.
fn pages_changed_by(change: fn()) -> Int {
  before = io.read("map/pages")
  change()
  after = io.read("map/pages")
  expect after.size == before.size
  List
    .filled_by(before.size / page_size, number => number * page_size)
    .count(at => before[at..at + page_size] != after[at..at + page_size])
}

type Nudge = Int where -8000 <= it <= 8000

test "a nudge changes one page" (id: u8, x: Nudge, y: Nudge, z: Nudge) {
  start_with(road(256, 7))
  before = locate(id)
  offset = point(x, y, z)
  changed = pages_changed_by(() => { expect writer().shift([u64(id)], offset).refiled == 0 })
  expect changed == Int(offset != point(0, 0, 0))
  expect locate(id).cube == before.cube
  expect locate(id).object.bounds.low == before.object.bounds.low.plus(offset)
}

test "an object keeps its cube up to the loose bounds, and is re-filed just past them" {
  start_with([sign(1, 0)])
  home = locate(1).cube
  room = home.loose_bounds().high.x - 2000
  expect writer().shift([1], point(room, 0, 0)).refiled == 0 and locate(1).cube == home
  expect writer().shift([1], point(1, 0, 0)).refiled == 1 and locate(1).cube != home
  expect reader().check().objects == 1
}

test "an object that grows is re-filed higher, and stays there if it shrinks" {
  start_with([sign(1, 0)])
  expect writer().place([Object { id: 1, bounds: block(0, 0, 0, 400) }]).refiled == 1
  expect writer().place([sign(1, 0)]).refiled == 0
  expect locate(1).cube.level == 5 and reader().all() == [sign(1, 0)]
}

test "an object that's selected twice moves once" {
  start_with([sign(1, 0)])
  expect writer().shift([1, 1], point(5000, 0, 0)).objects == 1
  expect reader().all() == [sign(1, 5)]
}

test "if one of a group can't move, none does" {
  group = [sign(1, 0), sign(2, 9_999_998)]
  start_with(group)
  expect writer().shift([1, 2], point(1, 0, 0)) fails Refusal.off_map(2)
  expect writer().shift([1, 3], point(1, 0, 0)) fails Refusal.unknown(3)
  expect writer().place([sign(1, 5), sign(3, 5)]) fails Refusal.unknown(3)
  expect writer().place([sign(1, 5), sign(1, 6)]) fails Refusal.repeated(1)
  expect writer().remove([1, 3]) fails Refusal.unknown(3)
  expect reader().all() == group
}

// A step acts on the ids in its range that it can, and `scale` sets how far things go.
data Step { action: Action, first: u8, count: u8, scale: Scale, seed: u64 }
type Scale = Int where 8 <= it <= 29
type Steps = List<Step> where it.size <= 10

// The ids run up from `base`, across 2^63 or around 2^64, where a signed order would differ.
table Ids  | base: Id {
  small    | 0
  middle   | 0x7fff_ffff_ffff_ff80
  wrapping | 0xffff_ffff_ffff_ff80
}

type Boxes = Map<Id, MapBounds>

// Takes the step in both the store and the model.
fn Step.run(self, numbering: Ids, edit model: Boxes) {
  var rng = random.new(@seed)
  reach = 1 << @scale
  ids = List
    .filled_by(@count, at => numbering.base +% u64(at + @first))
    .filter(id => model.has(id) == (@action != :add))
  objects = ids.map(id => Object { id, bounds: samples.random_box(edit rng, reach) })
  match @action {
    :add | :place => {
      if @action == :add { _ = writer().add(objects) } else { _ = writer().place(objects) }
      for object in objects { model[object.id] = object.bounds }
    }
    :move => {
      (x, y, z) = samples.random_corner(edit rng, reach)
      _ = writer().shift(ids, point(x, y, z))
      for id in ids {
        Bounds { low, high } = model[id]
        model[id] =
          box_between((low.x + x, low.y + y, low.z + z), (high.x + x, high.y + y, high.z + z))
      }
    }
    :remove => {
      _ = writer().remove(ids)
      for id in ids { _ = model.swap_remove(id) }
    }
  }
}

fn cubes_of(model: Boxes) -> Map<Id, Cube> {
  var store = reader()
  Map.of(model.keys(), id => (id, store.locate(id).cube))
}

// An object has to keep its cube if that still holds it, and otherwise be filed afresh.
fn expect_objects(model: Boxes, cubes_before: Map<Id, Cube>) {
  var store = reader()
  expect store.check().objects == model.size
  expect store.all() == model.keys().sorted().map(id => Object { id, bounds: model[id] })
  for id, bounds in model {
    if cubes_before.get(id) is some(cube) and cube.holds(bounds) {
      expect store.locate(id).cube == cube
    } else {
      expect store.locate(id).cube == cubes.home_of(bounds)
    }
  }
}

test "a store agrees with a plain map" (steps: Steps, numbering: Ids) {
  start_with([])
  var model: Boxes = Map()
  for step in steps {
    cubes_before = cubes_of(model)
    step.run(numbering, edit model)
    expect_objects(model, cubes_before)
  }
}

type Event = change(Step) | undo_through(u8) | redo_through(u8) | forget_through(u8)
type Events = List<Event> where it.size <= 16

// The model of a history keeps the whole map from before and after each step.
data Snapshots { number: Int, action: Action, before: Boxes, after: Boxes, is_done: Bool = true }

fn Snapshots.count(self) -> Int {
  Set.of(@before.keys() + @after.keys()).count(id => @before.get(id) != @after.get(id))
}

test "undo, redo and forget agree with keeping a copy of every map" (
  events: Events,
  numbering: Ids,
) {
  start_with([])
  var model: Boxes = Map(), kept = List<Snapshots>(), last_number = 0
  first = Step { action: :add, first: 0, count: 100, scale: 20, seed: 1 }
  for event in [Event.change(first)] + events {
    cubes_before = cubes_of(model)
    match event {
      :change(step) => {
        before = copy model
        step.run(numbering, edit model)
        if model != before {
          last_number += 1
          kept.retain(entry => entry.is_done)
          kept.push(Snapshots { number: last_number, action: step.action, before, after: model })
        }
      }
      :undo_through(_) | :redo_through(_) | :forget_through(_) if kept.is_empty() => {}
      :undo_through(choice) => {
        number = kept[choice % kept.size].number
        _ = travel(:undo, number)
        for edit entry in reverse kept {
          if entry.is_done and entry.number >= number {
            model = entry.before
            entry.is_done = false
          }
        }
      }
      :redo_through(choice) => {
        number = kept[choice % kept.size].number
        _ = travel(:redo, number)
        for edit entry in kept {
          if not entry.is_done and entry.number <= number {
            model = entry.after
            entry.is_done = true
          }
        }
      }
      :forget_through(choice) => {
        Snapshots { number, is_done, .. } = kept[choice % kept.size]
        if is_done or number == last_number {
          expect pages_changed_by(() => forget_through(number)) == 0
          kept.retain(entry => entry.number > number)
          if kept.is_empty() { last_number = 0 }
        } else {
          expect forget_through(number) fails NeededForRedo { .. }
        }
      }
    }

    expect_objects(model, cubes_before)
    saved = reader().history()
    expect saved.steps.size == kept.size
    for at, entry in kept {
      step = saved.steps[at]
      expect step.number == entry.number and step.action == entry.action
      expect step.count == entry.count() and (at < saved.done_count) == entry.is_done
    }
  }
}

fn travel(direction: Direction, number: Int) -> Commit {
  store = writer()
  trip = store.history().trip_through(direction, number) else panic("the test keeps this step")
  store.travel(trip)
}

fn forget_through(number: Int) {
  store = writer()
  kept = store.history().without_steps_through(number) else panic("the test keeps this step")
  _ = store.forget_all_but(kept)
}

test "undoing or redoing a nudge changes one page" {
  start_with(road(256, 7))
  _ = writer().shift([100], point(8000, 0, -8000))
  for direction in Direction.all {
    expect pages_changed_by(() => { expect travel(direction, 2).page_count == 1 }) == 1
  }
}

// Returns how many times a nudge, its undo and its redo read from the disk and change it.
fn cost_of_nudge() -> (Int, Int) {
  (reads, changes) = (Disk.read_at.calls.size + Fs.read.calls.size, Disk.changes_tried)
  _ = writer().shift([100], point(1, 0, 0))
  number = reader().history().steps.size
  for direction in Direction.all { _ = travel(direction, number) }
  (Disk.read_at.calls.size + Fs.read.calls.size - reads, Disk.changes_tried - changes)
}

test "a nudge costs the same beside large steps as beside none" {
  start_with(road(5000, 7))
  _ = writer().shift(List.filled_by(5000, at => u64(at)), point(1, 0, 0))
  with_large_steps = cost_of_nudge()
  _ = writer().forget_all_but(History {})
  expect cost_of_nudge() == with_large_steps
}

test "an object keeps its cube if its final box fits, wherever the steps took it" {
  start_with([Object { id: 1, bounds: block(0, 0, 0, 400) }])
  _ = writer().place([sign(1, 0)])
  _ = writer().shift([1], point(90_000_000, 0, 0))
  _ = writer().remove([1])
  _ = writer().add([Object { id: 1, bounds: block(0, 0, 0, 900) }])
  large_cube = locate(1).cube
  expect travel(:undo, 3).page_count == 1
  expect locate(1) == Filed { cube: large_cube, object: sign(1, 0) }
}

test "an object that comes back is filed afresh" {
  start_with([Object { id: 1, bounds: block(0, 0, 0, 400) }])
  _ = writer().place([sign(1, 0)])
  _ = writer().remove([1])
  _ = travel(:undo, 3)
  expect locate(1).cube.level == 0
}

test "steps that cancel out change no page, but are still undone" {
  start_with([sign(1, 0)])
  _ = writer().add([sign(2, 0)])
  _ = writer().shift([1, 2], point(500_000, 0, 0))
  _ = writer().shift([1], point(-500_000, 0, 0))
  _ = writer().remove([2])
  expect travel(:undo, 2).page_count == 0 and reader().history().done_count == 1
}

// Fills a store with boxes of all sizes, and then pushes many against their cubes' loose bounds,
// where a query is likeliest to overlook them.
fn scatter(edit rng: random.Rng, reach: Int) -> List<Object> {
  objects =
    List.filled_by(1000, at => Object { id: u64(at), bounds: samples.random_box(edit rng, reach) })
  start_with(objects)
  pushed = objects.map(object => {
    loose = cubes.home_of(object.bounds).loose_bounds()
    offset = match rng.below(3) {
      0 => loose.low.minus(object.bounds.low)
      1 => loose.high.minus(object.bounds.high)
      else => point(0, 0, 0)
    }

    Object { ..object, bounds: geometry.shifted(object.bounds, offset) else object.bounds }
  })

  expect writer().place(pushed).refiled == 0
  pushed
}

test "a ray finds what testing every box does" (seed: u64, scale: Scale) {
  var rng = random.new(seed)
  objects = scatter(edit rng, 4 << scale)
  store = reader()
  for _ in 0..10 {
    origin = samples.random_corner(edit rng, 4 << scale)
    bounds = objects[rng.below(objects.size)].bounds
    target = if rng.below(2) == 0 { bounds.low } else { bounds.high }
    hits = store.cast(ray.through(point(origin.0, origin.1, origin.2), target) else continue)
    expect hits.map(hit => hit.distance).is_sorted()
    expect hits.map(hit => hit.object).sorted_by(object => object.id) == objects.filter(
      object => samples.hits_box(origin, (target.x, target.y, target.z), object.bounds)
    )
  }
}

test "a ray's hits are ordered by the distance that's printed, and then by id" {
  // The ray enters these after 1,000.0005 mm and 1,000.1 mm.
  nearer = Object { id: 2, bounds: box_between((1000, 0, 0), (2000, 9, 9)) }
  farther = Object { id: 1, bounds: box_between((0, 1, 0), (2000, 9, 9)) }
  start_with([nearer, farther])
  expect reader().cast(try ray.through(point(0, 0, 0), point(10_001, 10, 0)))
    == [Hit { distance: 1000, object: farther }, Hit { distance: 1000, object: nearer }]
}

test "a query reads few of a large store's pages" {
  start_with(road(10_000, 10))
  store = reader()
  reads_before = Disk.read_at.calls.size
  hits = store.cast(try ray.through(point(50_001_000, 9000, 1000), point(50_001_000, 0, 1000)))
  expect hits == [Hit { distance: 7000, object: sign(5000, 50_000) }]
  expect 0 < Disk.read_at.calls.size - reads_before < 25 and store.pages.page_count() > 280
}

test "a view finds what testing every box does" (seed: u64, scale: Scale) {
  var rng = random.new(seed)
  objects = scatter(edit rng, 4 << scale)
  store = reader()
  for _ in 0..5 {
    view = samples.random_camera(edit rng, 4 << scale).region()
    expect store.find(view) == objects.filter(object => view.touches(object.bounds))
  }
}
