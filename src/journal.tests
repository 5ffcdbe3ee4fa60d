// A journal is left, and then the pager has to finish it, read through it or refuse it.
import system { FakeDisk }
import ./pager {
  Commit, create, interrupt_change, map_folder, mark_and_record, marked, marks, open_map,
  recorded_marks,
}
import ./store_files { Access }

with Fs, Disk, FileInfo, FileControl = FakeDisk.new()

// There are few marks and pages, so that two histories often agree about a page.
type Small = u8 where it < 3
type Edit = mark(from_end: Small, Small) | grow(Small)
type Edits = List<Edit> where it.size <= 3

fn commit_edits(edits: [Edit]) -> Commit {
  var pages = open_map(:writing)
  for step in edits {
    match step {
      :mark(from_end, mark) => pages.put(pages.page_count() - 1 - from_end, marked(mark))
      :grow(mark) => _ = pages.allocate(marked(mark))
    }
  }

  pages.commit()
}

// Makes a change whose pages are written but not synced, so that its journal is left.
fn leave_journal(change: fn() -> Commit) {
  Disk.syncs_before_failure = 2
  expect change().delay is not none
  Disk.syncs_before_failure = none
}

test "a reader sees an interrupted change, and a writer finishes it" {
  create("map", [marked(1), marked(2)])
  interrupt_change()
  expect marks() == [3, 4, 5] and io.exists("map/journal")
  _ = open_map(:writing)
  expect marks() == [3, 4, 5] and not io.exists("map/journal")
}

test "a reader sees a step that's only in the journal, and a writer saves it" {
  create("map", [marked(0)])
  _ = mark_and_record(1)
  leave_journal(() => mark_and_record(2))
  expect recorded_marks() == [1, 2] and not io.exists("map/history.2.step")
  _ = open_map(:writing)
  expect recorded_marks() == [1, 2] and not io.exists("map/journal")
}

type Progress = unwritten | half_written | zeroed | misplaced | written
type AddedBytes = Int where 0 <= it <= page_size

test "a store's own journal is finished, however far each of its pages got" (
  progress: [Progress; 4],
  added_bytes: AddedBytes,
) {
  create("map", [Page { kind: :summary, body: List.filled(page.max_body_size, 1) }, marked(2)])
  var pages = io.read("map/pages")
  leave_journal(() => commit_edits([:mark(1, 0), :mark(0, 1), :grow(2)]))
  after = io.read("map/pages")

  pages.grow_to(after.size, 0)
  for number, got in progress {
    at = number * page_size
    landed = match got {
      :unwritten => List<u8>()
      :half_written => copy after[at..at + page_size / 2]
      :zeroed => List.filled(page_size, u8(0))
      :misplaced => marked(9).image(9)
      :written => copy after[at..at + page_size]
    }

    pages[at..at + landed.size].copy_from(landed)
  }

  io.save("map/pages", pages[..3 * page_size + added_bytes])
  expect marks() == [0, 1, 2]
  _ = open_map(:writing)
  expect io.read("map/pages") == after and not io.exists("map/journal")
}

type ChangeCount = Int where 0 <= it <= 10

test "a store's own journal is finished, however often the power is cut while that's tried" (
  cuts: List<(ChangeCount, u8)>,
) {
  create("map", [marked(1), marked(2)])
  Disk.garbles_torn_writes = true
  leave_journal(() => commit_edits([:mark(1, 0), :mark(0, 1), :grow(2)]))
  for (changes, seed) in cuts {
    Disk.power_loss_after = changes
    _ = open_map(:writing) catch io.Error(_) {}
    Disk.restart(seed)
    Disk.power_loss_after = -1
    expect marks() == [0, 1, 2]
  }

  _ = open_map(:writing)
  expect marks() == [0, 1, 2] and not io.exists("map/journal")
}

// This is what a journal's header held before it had a trailer. At first it had no checksum either.
data EarlierHeader { old_page_count: PageNumber, image_count: Size, checksum: u32? }
data FirstHeader { old_page_count: PageNumber, image_count: Size }
EarlierHeader is Bytes
FirstHeader is Bytes

test "a journal that an earlier version left is still finished" {
  create("map", [marked(1), marked(2)])
  interrupt_change()
  images = copy io.read("map/journal")[page_size..5 * page_size]
  checksum = crc.crc32c(0, images)
  body = each(
    bytes.encode(FirstHeader { old_page_count: 3, image_count: 4 }),
    bytes.encode(EarlierHeader { old_page_count: 3, image_count: 4, checksum }),
  )
  io.save("map/journal", Page { kind: :journal_header, body }.image(0) + images)
  expect marks() == [3, 4, 5]
  _ = open_map(:writing)
  expect marks() == [3, 4, 5] and not io.exists("map/journal")
}

fn image_in(file: [u8], number: Int) -> [u8]? {
  file.slice(number * page_size, (number + 1) * page_size)
}

// The backup and the store each have their own history, so either can be the longer.
test "a journal is used only if each page that it would replace or cut off is its own" (
  backed_up: Edits,
  finished: Edits,
  first: Edit,
  rest: Edits,
) {
  create("map", [marked(0), marked(0), marked(0)])
  start = io.read("map/pages")
  _ = commit_edits(backed_up)
  (backup, backup_marks) = (io.read("map/pages"), marks())

  io.save("map/pages", start)
  _ = commit_edits(finished)
  before = io.read("map/pages")
  leave_journal(() => commit_edits([first] + rest))
  (after, left) = (io.read("map/pages"), io.read("map/journal"))
  io.save("map/pages", backup)

  is_own = every number in 0..max(backup.size, after.size) / page_size {
    (found, new) = (image_in(backup, number), image_in(after, number))
    is_written = new is some(image) and left.contains(image)
    is_touched = is_written or image_in(before, number) is none
    not is_touched or found == image_in(before, number) or found == new
  }

  for access in Access.all {
    if is_own {
      expect open_map(access) succeeds
    } else {
      expect open_map(access) fails ForeignJournal {}
      expect io.read("map/pages") == backup and io.read("map/journal") == left
    }
  }

  io.remove("map/journal")
  expect is_own or marks() == backup_marks
}

test "a journal doesn't cut down a longer backup, or write past the end of a shorter one" {
  create("map", [marked(0), marked(0), marked(0)])
  shorter = io.read("map/pages")
  _ = commit_edits([:grow(0)])
  longer = io.read("map/pages")
  (own, backup) = each((shorter, longer), (longer, shorter))
  io.save("map/pages", own)
  leave_journal(() => commit_edits([:mark(0, 1)]))
  io.save("map/pages", backup)
  expect open_map(each(Access.all)) fails ForeignJournal {}
}

test "no part of a damaged journal is applied" {
  create("map", [marked(1), marked(2)])
  before = io.read("map/pages")
  interrupt_change()
  kept = each(0, page_size, 4 * page_size, 5 * page_size - 1)
  Fs.files["map/journal"].truncate(kept)
  expect open_map(:writing) fails Damaged { problem: "the journal is corrupt" }
  expect io.read("map/pages") == before
}

test "a journal with a changed bit in any page isn't applied, and a reader doesn't go around it" {
  create("map", [marked(1), marked(2)])
  before = io.read("map/pages")
  interrupt_change()
  position = each(0..5)
  Fs.files["map/journal"][position * page_size + 16] ^= 1
  expect open_map(each(Access.all)) fails Damaged { problem: "the journal is corrupt" }
  expect io.read("map/pages") == before and io.exists("map/journal")
}

fn journal_image(position: Int) -> List<u8> {
  copy Fs.files["map/journal"][position * page_size..(position + 1) * page_size]
}

fn overwrite_journal(position: Int, image: [u8]) {
  Fs.files["map/journal"][position * page_size..(position + 1) * page_size].copy_from(image)
}

test "a journal that has one of its pages in another's place is corrupt" {
  create("map", [marked(1), marked(2)])
  interrupt_change()
  overwrite_journal(3, journal_image(2))
  expect marks() fails Damaged { problem: "the journal is corrupt" }
}

type Position = Int where 0 <= it < 5

// The stray page is whole. It's from this journal, the page file, or the journal of another change.
test "whatever page strays into a journal, the change is read as it was saved or not at all" (
  position: Position,
  other_mark: u8,
) {
  create("map", [marked(1), marked(2)])
  var strays = io.read("map/pages").chunks(page_size).map(image => copy image)
  other_pages = List.filled_by(each(2, 4), number => (PageNumber(number), marked(other_mark)))
  Journal { old_page_count: 3, pages: other_pages, replaced: Map() }.save(map_folder())
  strays.append(List.filled_by(other_pages.size + 1, journal_image))
  interrupt_change()
  strays.append(List.filled_by(5, journal_image))

  saved = load(map_folder())
  right_image = journal_image(position)
  for stray in strays {
    overwrite_journal(position, stray)
    if stray == right_image {
      expect load(map_folder()) == saved
    } else {
      expect load(map_folder()) fails Damaged { problem: "the journal is corrupt" }
    }
  }
}

// Tries each byte of the journal from `start` on.
fn expect_any_cut_or_flip_is_corrupt(start: Int) {
  whole = io.read("map/journal")
  expect whole.size > start
  for at in start..whole.size {
    for damaged in [copy whole[..at], whole[..at] + [whole[at] ^ 1] + whole[at + 1..]] {
      io.save("map/journal", damaged)
      for access in Access.all {
        expect open_map(access) fails Damaged { problem: "the journal is corrupt" }
      }
    }
  }
}

test "a journal whose fingerprints are cut off or changed is corrupt, and not an earlier version's" {
  create("map", [marked(1), marked(2)])
  interrupt_change()
  expect_any_cut_or_flip_is_corrupt(5 * page_size)
}

test "a journal whose step is cut off or changed is corrupt" {
  create("map", [marked(0)])
  leave_journal(() => mark_and_record(1))
  expect_any_cut_or_flip_is_corrupt(2 * page_size)
}

test "a journal has to start with its own header" {
  create("map", [marked(1), marked(2)])
  interrupt_change()
  (_, header) = try page.from_image(io.read("map/journal")[..page_size])
  impostor = each(Page { ..header, kind: :summary }, Page { ..header, body: [] })
  Fs.files["map/journal"][..page_size].copy_from(impostor.image(0))
  expect open_map(:writing) fails Damaged { problem: "the journal is corrupt" }
}

test "a journal that can't be read isn't taken for a missing one" {
  create("map", [marked(1)])
  io.make_folders("map/journal")
  expect open_map(each(Access.all)) fails io.Error { reason: :is_folder, .. }
}
