// A store's folder, seen as numbered pages and a history. Changes stay in memory until `commit`
// makes all of them at once, so dropping a Pager abandons them.
//
// The folder is held open, so a command keeps to it wherever it's moved.
import bytes { Bytes }
import io
import ./alteration { Alteration }
import ./history { History, State, Step }
import ./history_files { Revision }
import ./journal { ForeignJournal, Journal }
import ./page { Page, PageNumber, damaged_page, page_size }
import ./store_files { Access, journal_name, pages_name }

// Page 0 holds this. Each free page holds a FreeLink to the next one.
data FileHeader { page_count: PageNumber, first_free: PageNumber? = none }
data FreeLink { next: PageNumber? }

FileHeader is Bytes { is_saved = true }
FreeLink is Bytes { is_saved = true }

pub type Pager {
  folder: io.Folder,
  lock: io.Lock,
  file: io.File,
  saved_header: FileHeader,
  header: FileHeader,
  cache: Map<PageNumber, Page>,
  changed: Set<PageNumber> = Set(),
  unfinished: Revision?,  // from a journal that a reader has left for the next writer
}

// `delay` says why the change is still only in the journal. It's safe there, and readers see it.
pub data Commit { page_count: Size, delay: io.Error? = none }

// Saving the journal failed, which can leave the whole change made or none of it.
pub data Unconfirmed { cause: io.Error }

fn FileHeader.page(self) -> Page { Page { kind: :file_header, body: bytes.encode(self) } }

// If the header's last write was lost, a commit would cut off the pages that it doesn't count.
fn FileHeader.check_size(self, file: io.File) {
  if file.size() > @page_count * page_size { fail damaged_page(0, "is older than the file") }
}

// Makes a store whose pages are numbered from 1.
pub fn create(path: Path, pages: [Page]) {
  // It only adds files under names that are free, so it removes or alters none.
  claim never uses files except [
    files.read,
    io.make_folders,
    io.Folder.open_to_edit,
    io.Folder.lock,
    io.Folder.save_new,
  ]

  io.make_folders(path)
  folder = io.Folder.open_to_edit(path)
  _lock = folder.lock()
  if store_files.file_in_the_way(folder) is some(name) { fail folder.error(name, :exists) }

  history_files.start(folder)
  var images = FileHeader { page_count: pages.size + 1 }.page().image(0)
  for index, content in pages { images.append(content.image(index + 1)) }
  folder.save_new(pages_name, images)
}

// Readers that overlap could keep a writer out of the folder for good. So whoever is waiting for
// the folder holds a lock on the page file meanwhile, and newcomers wait behind a writer there.
fn wait_for_turn(folder: io.Folder, access: Access) -> io.Lock {
  turnstile = store_files.open_pages(folder, access)
  turnstile.lock(shared: access == :reading)
  folder.lock(shared: access == :reading)
}

// Waits until there's no writer, and if this is a writer, no reader either.
pub fn open(take folder: io.Folder, access: Access) -> Pager {
  claim before recover(_, _, _) { access == :writing }
  claim if succeeds {
    result.changed.is_empty() and result.header == result.saved_header
  }

  // A journal is applied or read only once it has been found to belong.
  claim before Journal.apply(change, _) { Journal.belongs_to(change, _) returned true }
  claim if succeeds {
    after journal.load(_) returned left {
      if left is some(change) { Journal.belongs_to(change, _) returned true }
    }
  }

  lock = wait_for_turn(folder, access)
  file = store_files.open_pages(folder, access)

  // A reader leaves an interrupted change for the next writer, and reads it from the journal.
  var cache = Map<PageNumber, Page>(), unfinished: Revision? = none
  if journal.load(folder) is some(interrupted) {
    if not interrupted.belongs_to(file) { fail ForeignJournal {} }

    match access {
      :reading => {
        cache = Map.of_pairs(interrupted.pages)
        unfinished = interrupted.revision
      }
      :writing => recover(folder, file, interrupted)
    }
  }

  first = cache.get(0) else read_page(file, 0)
  header = bytes.try_decode<FileHeader>(first.body) else fail damaged_page(0, "isn't a header")

  if access == :writing { header.check_size(file) }

  Pager { folder, lock, file, saved_header: header, header, cache, unfinished }
}

fn recover(folder: io.Folder, file: io.File, interrupted: Journal) {
  claim before finish(_, _, _) { io.Folder.sync returned _ }

  // Its writer may have been killed before the journal's name was durable.
  folder.sync()
  finish(folder, file, interrupted)
}

fn finish(folder: io.Folder, file: io.File, change: Journal) {
  claim before io.Folder.remove(_, _, _) { Journal.apply(change, _) returned _ }
  claim never uses io.Folder.remove except [Revision.apply, remove_journal]
  claim before remove_journal(_) {
    if change.revision is some(revision) { Revision.apply(revision, _) returned _ }
  }

  change.apply(file)
  if change.revision is some(revision) { revision.apply(folder) }
  remove_journal(folder)
}

// If a power cut brings the journal back, it's just applied again.
fn remove_journal(folder: io.Folder) { folder.remove(journal_name, durable: false) }

fn read_page(file: io.File, number: PageNumber) -> Page {
  image = file.read_exact(number * page_size, page_size)
    else fail damaged_page(number, "is past the end of the file")
  (written_as, content) = page.from_image(image) else fail damaged_page(number, "is corrupt")
  if written_as != number { fail damaged_page(number, "holds page {written_as}") }

  content
}

pub fn Pager.page_count(self) -> PageNumber { @header.page_count }

// The history is read only when it's asked for, so damage to it stops nothing else.
pub fn Pager.history(self) -> History {
  @unfinished?.history else history_files.read_index(@folder)
}

pub fn Pager.alterations(self, step: Step, state: State) -> List<Alteration> {
  if @unfinished is some(revision) and revision.added_step() == step {
    return history_files.decode_step(step, state, revision.records)
  }

  history_files.read_step(@folder, step, state)
}

// Returns a copy of a page without caching it, so that a scan of any size needs little memory.
pub fn Pager.peek(self, number: PageNumber) -> Page {
  @cache.get(number) else read_page(@file, number)
}

// Whether each page that has been peeked at was the one in `stored`. A proof can't know what's on
// the disk, so a claim about that has this as its condition.
pub spec fn peeks_agree(stored: [Page]) -> Bool {
  every Pager.peek(_, number) returned content { stored.get(number) == content }
}

fn Pager.load(edit self, number: PageNumber) {
  if not @cache.has(number) { @cache[number] = read_page(@file, number) }
}

// Caches a page, and lends it to `look`.
pub fn Pager.inspect<T: Owned, E>(edit self, number: PageNumber, look: fn(Page) -> T fails E) -> T {
  @load(number)
  look(@cache[number])
}

pub fn Pager.change(edit self, number: PageNumber) -> edit Page fails io.Error | page.Damaged {
  @load(number)
  @changed.add(number)
  @cache[number]
}

pub fn Pager.put(edit self, number: PageNumber, take content: Page) {
  claim @changed.has(number) and @cache.get(number) == old content

  @cache[number] = content
  @changed.add(number)
}

// Puts the content in a free page, or else at the end of the file.
pub fn Pager.allocate(edit self, take content: Page) -> PageNumber {
  number = @header.first_free else @header.page_count
  if @header.first_free is none {
    @header.page_count += 1
  } else {
    @header.first_free = @free_page_after(number)
  }

  @put(number, content)
  number
}

pub fn Pager.release(edit self, number: PageNumber) {
  @put(number, Page { kind: :free, body: bytes.encode(FreeLink { next: @header.first_free }) })
  @header.first_free = number
}

// Verifies that each page after the header is either in `used` or free, and only once, and that the
// file holds nothing else.
pub fn Pager.check_usage(self, used: [PageNumber]) {
  var seen = Set<PageNumber>.of([0]), next_free = @header.first_free
  for number in used { @mark(edit seen, number) }
  while next_free is some(number) {
    @mark(edit seen, number)
    next_free = @free_page_after(number)
  }

  for number in 0..@page_count() {
    if not seen.has(number) { fail damaged_page(number, "is neither used nor free") }
  }

  @header.check_size(@file)
}

fn Pager.mark(self, edit seen: Set<PageNumber>, number: PageNumber) {
  if number >= @page_count() { fail damaged_page(number, "is past the last page") }
  if seen.has(number) { fail damaged_page(number, "is used twice") }
  seen.add(number)
}

fn Pager.free_page_after(self, number: PageNumber) -> PageNumber? {
  content = @peek(number)
  link = if content.kind == :free { bytes.try_decode<FreeLink>(content.body) } else { none }
  (link else fail damaged_page(number, "is listed as free, but isn't")).next
}

spec fn has_page(
  pages: [(PageNumber, Page)],
  number: PageNumber,
  cache: Map<PageNumber, Page>,
) -> Bool {
  any entry in pages { entry.0 == number and cache.get(number) == entry.1 }
}

// Moves the changed pages out of the cache, in order.
fn Pager.take_changes(edit self) -> List<(PageNumber, Page)> {
  claim every number in @changed { has_page(result, number, old @cache) }

  numbers = @changed.keys().sorted()
  var pages = List<(PageNumber, Page)>()
  for done, number in numbers {
    invariant every other, content in @cache { (old @cache).get(other) == content }
    invariant every taken in numbers[..done] { has_page(pages, taken, old @cache) }

    pages.push((number, @cache.swap_remove(number) else panic("a changed page is cached")))
  }

  pages
}

spec fn has_fingerprint(replaced: Map<PageNumber, u64>, number: PageNumber) -> Bool {
  any read_page(_, at) returned found {
    at == number and replaced.get(number) == found.fingerprint()
  }
}

// Returns the fingerprints of the saved pages that these would overwrite.
fn Pager.replaced_by(self, pages: [(PageNumber, Page)]) -> Map<PageNumber, u64> {
  claim never uses files except [files.read]

  var replaced = Map<PageNumber, u64>()
  for (number, _) in pages {
    if number < @saved_header.page_count {
      replaced[number] = read_page(@file, number).fingerprint()
    }
  }

  replaced
}

// Changes the pages and the history together. If this returns, the change is durable.
pub fn Pager.commit(take self, take revision: Revision? = none) -> Commit {
  claim before finish(_, _, change) { Journal.save(change, _) returned _ }
  claim never uses files except [Pager.replaced_by, Journal.save, finish]
  claim Journal.save.calls.size <= 1
  claim if fails and not (fails Unconfirmed) { Journal.save never called }
  claim if succeeds and result.page_count > 0 { Journal.save returned _ }

  // The journal holds every page that was changed, as it is now.
  claim if succeeds and (old @header != old @saved_header or not (old @changed).is_empty()) {
    Journal.save returned _
  }

  claim before Journal.save(saved, _) {
    old @header == old @saved_header or saved.pages.has((0, (old @header).page()))
  }

  claim before Journal.save(saved, _) {
    every number in old @changed { number == 0 or has_page(saved.pages, number, old @cache) }
  }

  // The history's change is in that same journal.
  claim if succeeds and old revision is not none { Journal.save returned _ }
  claim before Journal.save(saved, _) { saved.revision == old revision }

  // It also says what each page that it overwrites was before.
  claim before Journal.save(saved, _) {
    every entry in saved.pages {
      entry.0 >= saved.old_page_count or has_fingerprint(saved.replaced, entry.0)
    }
  }

  if @header != @saved_header { @put(0, @header.page()) }
  if @changed.is_empty() and revision is none { return Commit { page_count: 0 } }

  pages = @take_changes()
  replaced = @replaced_by(pages)
  change = Journal { old_page_count: @saved_header.page_count, pages, replaced, revision }
  change.save(@folder) catch cause { fail Unconfirmed { cause } }

  // The change has happened now. To report a failure would make the caller move its group twice.
  finish(@folder, @file, change) catch delay {
    return Commit { page_count: change.pages.size, delay }
  }

  Commit { page_count: change.pages.size }
}
