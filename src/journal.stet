// The journal holds the new image of every page that one change touches. It's saved atomically,
// and the change has happened from the moment that it exists. Copying its pages to their places
// can then be interrupted and repeated any number of times.
import bytes { Bytes }
import crc
import io
import ./page { Damaged, Page, PageNumber, page_size }

// `old_page_count` is the size of the page file before the change.
pub data Journal { old_page_count: PageNumber, pages: List<(PageNumber, Page)> }

// A journal that an earlier version left has no checksum.
data JournalHeader { old_page_count: PageNumber, image_count: Size, checksum: u32? = none }
JournalHeader is Bytes { is_saved = true }

// Each image is whole if its own checksum is right, but only this shows that they belong together.
fn Journal.checksum(self) -> u32 {
  var checksum: u32 = 0
  for (number, content) in @pages { checksum = crc.crc32c(checksum, content.image(number)) }
  checksum
}

pub fn Journal.save(self, path: Path) {
  claim if succeeds { io.save_with returned _ }
  claim before io.save_with(_, durable, _) { durable }

  header = JournalHeader {
    old_page_count: @old_page_count,
    image_count: @pages.size,
    checksum: @checksum(),
  }

  io.save_with(path, add => {
    add(Page { kind: :journal_header, body: bytes.encode(header) }.image(0))
    for (number, content) in @pages { add(content.image(number)) }
  })
}

// Returns none if there's no journal, which means that the last change was finished.
pub fn load(path: Path) -> Journal? {
  // A journal that can't be read is never taken for a missing one.
  claim if succeeds and result is none { io.open failed io.Error { reason: :missing, .. } }
  claim if succeeds { read_image never failed }

  file = io.open(path) catch io.Error { reason: :missing, .. } { return none }
  (_, first) = read_image(file, 0)
  if first.kind != :journal_header { fail damage() }

  header = bytes.try_decode<JournalHeader>(first.body) else fail damage()
  var pages = List<(PageNumber, Page)>()
  for position in 1..=header.image_count { pages.push(read_image(file, position)) }
  loaded = Journal { old_page_count: header.old_page_count, pages }
  if header.checksum is some(checksum) and checksum != loaded.checksum() { fail damage() }

  loaded
}

fn read_image(file: io.File, position: Int) -> (PageNumber, Page) {
  image = file.read_exact(position * page_size, page_size) else fail damage()
  page.from_image(image) else fail damage()
}

fn damage() -> Damaged { Damaged { problem: "the journal is corrupt" } }

// Makes the page file durably hold the change.
pub fn Journal.apply(self, file: io.File) {
  claim if succeeds { io.File.sync returned _ }
  claim before io.File.write_at(_, _, _) { io.File.sync never called }
  claim if succeeds {
    every entry in @pages {
      any io.File.write_at(_, at, image) returned _ {
        at == entry.0 * page_size and image == entry.1.image(entry.0)
      }
    }
  }

  // If an earlier try failed to sync, the blocks that it added may be unusable until they're cut
  // off.
  old_size = @old_page_count * page_size
  if file.size() > old_size { file.resize(old_size) }

  for (number, content) in @pages { file.write_at(number * page_size, content.image(number)) }
  file.sync()
}
