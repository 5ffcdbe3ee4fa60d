import system { FakeDisk }
import tasks
import ./alteration { Draft }
import ./page { Damaged }
import ./samples { block }

with Fs, Disk, FileInfo, FileControl = FakeDisk.new()

pub fn map_folder() -> io.Folder { io.Folder.open_to_edit("map") }

pub fn open_map(access: Access) -> Pager { open(store_files.open_folder("map", access), access) }

pub fn marked(mark: u8) -> Page { Page { kind: :summary, body: [mark] } }

// Returns the mark of each page after the header.
pub fn marks() -> List<u8> {
  pages = open_map(:reading)
  List.filled_by(pages.page_count() - 1, index => pages.peek(index + 1).body[0])
}

// Changes the marks from 1, 2 to 3, 4, 5.
fn change_all() -> Commit {
  var pages = open_map(:writing)
  pages.put(1, marked(3))
  pages.change(2).body[0] = 4
  _ = pages.allocate(marked(5))
  pages.commit()
}

// Marks page 1, and records a step whose object has that mark as its id.
pub fn mark_and_record(mark: u8) -> Commit {
  var pages = open_map(:writing), draft = Draft()
  pages.put(1, marked(mark))
  draft.note(Alteration { id: mark, before: none, after: block(0, 0, 0, 1) })
  revision = Revision.adding(pages.history(), :add, draft)
  pages.commit(revision)
}

pub fn recorded_marks() -> List<u64> {
  pages = open_map(:reading)
  pages.history().steps.map(step => pages.alterations(step, :done)[0].id)
}

// Leaves the change of `change_all` in the journal, with the page file as it was.
pub fn interrupt_change() {
  pages = [(0, FileHeader { page_count: 4 }.page()), (1, marked(3)), (2, marked(4)), (3, marked(5))]
  Journal {
    old_page_count: 3,
    pages: pages.map(((number, content)) => (PageNumber(number), content)),
    replaced: Map.of_pairs([
      (0, FileHeader { page_count: 3 }.page().fingerprint()),
      (1, marked(1).fingerprint()),
      (2, marked(2).fingerprint()),
    ]),
  }.save(map_folder())
}

test "a commit saves its pages, and leaves no journal" {
  create("map", [marked(1), marked(2)])
  expect change_all() == Commit { page_count: 4 }
  expect marks() == [3, 4, 5] and not io.exists("map/journal")
}

test "changes that aren't committed are dropped" {
  create("map", [marked(1)])
  var pages = open_map(:writing)
  pages.put(1, marked(9))
  _ = take pages
  expect marks() == [1]
}

test "free pages are used again before the file grows" {
  create("map", [marked(1), marked(2)])
  var pages = open_map(:writing)
  pages.release(1)
  pages.release(2)
  _ = pages.commit()

  var later = open_map(:writing)
  expect List.filled_by(3, _ => later.allocate(marked(0))) == [2, 1, 3]
}

test "readers share a store, and a writer has it to itself" {
  create("map", [marked(1)])
  holder = each(Access.all)
  _pages = open_map(holder)
  expect io.lock("map/", wait: 1s) fails io.Error { reason: :busy, .. }
  if holder == :reading {
    expect marks() == [1]
  } else {
    expect io.lock("map/", wait: 1s, shared: true) fails io.Error { reason: :busy, .. }
  }
}

// Runs one query after another for ten seconds, as a viewport would.
fn keep_reading(start: Duration, query_time: Duration) {
  _ = tasks.sleep(start)
  end = Clock.monotonic() + 10s
  while Clock.monotonic() < end {
    _pages = open_map(:reading)
    _ = tasks.sleep(query_time)
  }
}

// Returns how long a writer that comes at `start` has to wait.
fn writer_wait(start: Duration) -> Duration {
  _ = tasks.sleep(start)
  asked = Clock.monotonic()
  _ = open_map(:writing)
  Clock.monotonic() - asked
}

test "a writer gets its turn between two readers whose queries always overlap" {
  create("map", [marked(1)])
  (_, _, waited) = tasks.all(
    () => keep_reading(0ms, 100ms),
    () => keep_reading(50ms, 100ms),
    () => writer_wait(1s),
  )

  expect waited < 110ms
}

data Viewport { start_ms: u8, query_ms: QueryMs }
type QueryMs = Int where 100 <= it <= 500
type Viewports = List<Viewport> where it.size <= 4

test "a writer waits only for the queries that had begun when it came" (
  viewports: Viewports,
  start_ms: u8,
) {
  create("map", [marked(1)])
  (_, waited) = tasks.all(
    () => tasks.map(viewports, viewport => {
      keep_reading(Duration.from_ms(viewport.start_ms), Duration.from_ms(viewport.query_ms))
    }),
    () => writer_wait(Duration.from_ms(start_ms)),
  )

  longest_query = viewports.map(viewport => viewport.query_ms).max() else 0
  expect waited < Duration.from_ms(longest_query) + 10ms
}

test "a power cut leaves all of a change or none, and all if it was confirmed" {
  create("map", [marked(1), marked(2)])
  Disk.power_loss_after = each(0..16)
  var is_confirmed = true
  _ = change_all() catch _ { is_confirmed = false }
  Disk.restart(each(0..10))
  Disk.power_loss_after = -1

  seen = marks()
  expect seen == [3, 4, 5] or (seen == [1, 2] and not is_confirmed)
  _ = open_map(:writing)
  expect marks() == seen
}

test "a damaged, misplaced or missing page is reported" {
  create("map", [marked(1), marked(2)])
  good = io.read("map/pages")
  Fs.files["map/pages"][page_size + 16] = 9
  expect marks() fails Damaged { problem: "page 1 is corrupt" }
  Fs.files["map/pages"] = good[..2 * page_size] + good[page_size..2 * page_size]
  expect marks() fails Damaged { problem: "page 2 holds page 1" }
  Fs.files["map/pages"] = good[..2 * page_size]
  expect marks() fails Damaged { problem: "page 2 is past the end of the file" }
}

test "a page that's in use is never handed out as a free one" {
  create("map", [marked(1)])
  var pages = open_map(:writing)
  pages.release(1)
  pages.change(1).kind = each(page.Kind.objects, :ids, :branch, :summary)
  expect pages.allocate(marked(2)) fails Damaged { problem: "page 1 is listed as free, but isn't" }
}

test "a new store doesn't replace an old one, or inherit its journal" {
  create("map", [marked(1), marked(2)])
  expect create("map", []) fails io.Error { reason: :exists, .. }
  interrupt_change()
  io.remove("map/pages")
  expect create("map", []) fails io.Error { reason: :exists, .. }
}

test "a power cut leaves the pages and the history both changed, or neither" {
  create("map", [marked(0)])
  _ = mark_and_record(1)
  Disk.power_loss_after = each(0..24)
  var is_confirmed = true
  _ = mark_and_record(2) catch _ { is_confirmed = false }
  Disk.restart(each(0..10))
  Disk.power_loss_after = -1

  seen = (marks(), recorded_marks())
  expect seen == ([2], [1, 2]) or (seen == ([1], [1]) and not is_confirmed)
  _ = open_map(:writing)
  expect (marks(), recorded_marks()) == seen
}

test "a new store doesn't drop an old one's history, or inherit it" {
  create("map", [marked(0)])
  _ = mark_and_record(1)
  expect create("map", []) fails io.Error { reason: :exists, .. }
  expect recorded_marks() == [1]
  io.remove("map/pages")
  for name in ["history.index", "history.1.step"] {
    expect create("map", []) fails io.Error(refusal) and refusal.path == "map/{name}"
    map_folder().remove(name)
  }

  create("map", [])
  expect recorded_marks() == []
}
