// The journal holds the new image of every page that one change touches, and what it does to the
// history. It's saved atomically, and the change has happened from the moment that it exists.
// Copying its contents to their places can then be interrupted and repeated any number of times.
import bytes { Bytes }
import crc
import io
import ./history { History }
import ./history_files { Revision }
import ./page { Damaged, Page, PageNumber, page_size }
import ./store_files { journal_name }

// `old_page_count` is the size of the page file before the change, and `replaced` has the
// fingerprint of each page that the change overwrites. In a journal that an earlier version left,
// that's empty. There's no revision if the change leaves the history alone.
pub data Journal {
  old_page_count: PageNumber,
  pages: List<(PageNumber, Page)>,
  replaced: Map<PageNumber, u64>,
  revision: Revision? = none,
}

// The journal was made for another page file, as when a backup has been copied over the store.
pub data ForeignJournal {}

// On disk, the images come between these two, and a new step's records come last. A journal that an
// earlier version left may have no trailer, and no checksum.
data JournalHeader {
  old_page_count: PageNumber,
  image_count: Size,
  checksum: u32? = none,
  trailer_size: Size = 0,
  records_size: Size = 0,
}

data JournalTrailer { replaced: Map<PageNumber, u64>, history: History? = none }

JournalHeader is Bytes { is_saved = true }
JournalTrailer is Bytes { is_saved = true }

// Each image is whole if its own checksum is right, but only this shows that they belong together.
fn checksum_of(pages: [(PageNumber, Page)], trailer: [u8], records: [u8]) -> u32 {
  var checksum: u32 = 0
  for (number, content) in pages { checksum = crc.crc32c(checksum, content.image(number)) }
  crc.crc32c(crc.crc32c(checksum, trailer), records)
}

fn Journal.records(self) -> [u8] {
  if @revision is some(revision) { revision.records } else { [] }
}

pub fn Journal.save(self, folder: io.Folder) {
  claim if succeeds { io.Folder.save_with returned _ }
  claim before io.Folder.save_with(_, _, _, durable, _) { durable }

  trailer = bytes.encode(JournalTrailer { replaced: @replaced, history: @revision?.history })
  header = JournalHeader {
    old_page_count: @old_page_count,
    image_count: @pages.size,
    checksum: checksum_of(@pages, trailer, @records()),
    trailer_size: trailer.size,
    records_size: @records().size,
  }

  // This follows no link, for the reason that store_files.stet gives.
  folder.save_with(journal_name, add => {
    add(Page { kind: :journal_header, body: bytes.encode(header) }.image(0))
    for (number, content) in @pages { add(content.image(number)) }
    add(trailer)
    add(@records())
  })
}

// Returns none if there's no journal, which means that the last change was finished.
pub fn load(folder: io.Folder) -> Journal? {
  // A journal that can't be read is never taken for a missing one.
  claim if succeeds and result is none { io.Folder.open failed io.Error { reason: :missing, .. } }
  claim if succeeds { read_image never failed }

  file = store_files.open_if_present(folder, journal_name) else return none
  (_, first) = read_image(file, 0)
  if first.kind != :journal_header { fail damage() }

  header = bytes.try_decode<JournalHeader>(first.body) else fail damage()
  var pages = List<(PageNumber, Page)>()
  for position in 1..=header.image_count { pages.push(read_image(file, position)) }
  trailer_start = (1 + pages.size) * page_size
  trailer = file.read_exact(trailer_start, header.trailer_size) else fail damage()
  records = file.read_exact(trailer_start + trailer.size, header.records_size) else fail damage()
  if header.checksum is some(checksum) and checksum != checksum_of(pages, trailer, records) {
    fail damage()
  }

  JournalTrailer { replaced, history } = decode_trailer(trailer)
  revision = if history is some(kept) { some(Revision { history: kept, records }) } else { none }
  Journal { old_page_count: header.old_page_count, pages, replaced, revision }
}

fn decode_trailer(trailer: [u8]) -> JournalTrailer {
  if trailer.is_empty() { return JournalTrailer { replaced: Map() } }
  bytes.try_decode<JournalTrailer>(trailer) else fail damage()
}

fn read_image(file: io.File, position: Int) -> (PageNumber, Page) {
  image = file.read_exact(position * page_size, page_size) else fail damage()
  page.from_image(image) else fail damage()
}

fn damage() -> Damaged { Damaged { problem: "the journal is corrupt" } }

spec fn is_intact_in(contents: [u8], number: Int, found: Page) -> Bool {
  0 <= number < contents.size / page_size
    and page.from_image(contents[number * page_size..(number + 1) * page_size]) is some(written)
    and written.0 == number
    and written.1 == found
}

// Whether `apply` would overwrite or cut off only what this change found there, or wrote itself.
pub fn Journal.belongs_to(self, file: io.File) -> Bool {
  claim never uses files except [files.read]

  // No third version of a page is overwritten.
  claim every contents: List<u8>, found: Page {
    if succeeds and result and io.holds(file.name, contents) {
      every entry in @pages {
        if is_intact_in(contents, entry.0, found) and @replaced.get(entry.0) is some(fingerprint) {
          found == entry.1 or found.fingerprint() == fingerprint
        }
      }
    }
  }

  // No intact page is cut off for good.
  claim every contents: List<u8>, number: PageNumber, found: Page {
    if succeeds
        and result
        and io.holds(file.name, contents)
        and is_intact_in(contents, number, found) {
      number < @old_page_count or any entry in @pages { entry.0 == number }
    }
  }

  for (number, content) in @pages {
    if not @may_overwrite(number, content, file.read_exact(number * page_size, page_size)) {
      return false
    }
  }

  written = Set.of(@pages.map(((number, _)) => number))
  for number in @old_page_count..file.size() / page_size {
    invariant every contents: List<u8>, earlier: PageNumber, found: Page {
      if io.holds(file.name, contents)
          and @old_page_count <= earlier < number
          and is_intact_in(contents, earlier, found) {
        written.has(earlier)
      }
    }

    if not written.has(number)
        and file.read_exact(number * page_size, page_size) is some(image)
        and intact_page(number, image) is not none {
      return false
    }
  }

  true
}

fn Journal.may_overwrite(self, number: PageNumber, content: Page, image: [u8]?) -> Bool {
  // A crash can tear any page that's being written, but only one that's being added can be missing.
  is_added = number >= @old_page_count
  found = intact_page(number, image else return is_added) else return true
  if found == content { return true }

  match @replaced.get(number) {
    some(fingerprint) => found.fingerprint() == fingerprint
    none => not is_added  // An earlier version's journal has to be trusted.
  }
}

fn intact_page(number: Int, image: [u8]) -> Page? {
  (written_as, content) = try page.from_image(image)
  if written_as == number { content } else { none }
}

// Makes the page file durably hold the change.
pub fn Journal.apply(self, file: io.File) {
  claim if succeeds { io.File.sync returned _ }
  claim before io.File.write_at(_, _, _) { io.File.sync never called }
  claim if succeeds {
    every entry in @pages {
      any io.File.write_at(_, at, image) returned _ {
        at == entry.0 * page_size and image == entry.1.image(entry.0)
      }
    }
  }

  // If an earlier try failed to sync, the blocks that it added may be unusable until they're cut
  // off.
  old_size = @old_page_count * page_size
  if file.size() > old_size { file.resize(old_size) }

  for (number, content) in @pages { file.write_at(number * page_size, content.image(number)) }
  file.sync()
}
