// The files in a store's folder: their names, and how they're reached.
//
// Any of them may be a link to another name in the folder. The functions here follow it, and main
// has claims that nothing goes around them. Only these act on a name itself:
// - `init` needs its names to be free, so any link is in its way.
// - Removing a journal or a step takes away the link, since the name that it leads to isn't the
//   store's to remove.
// - A journal is saved only where there's none, so a link in its place leads nowhere, and the save
//   fails. A journal that was saved through it would be left behind when the link was removed.
import io
import ./history_files
import ./links

pub type Access = reading | writing

pub const pages_name = "pages"
pub const journal_name = "journal"
pub const index_name = "history.index"
pub fn step_name(number: Int) -> Text { "history.{number}.step" }

// Returns none unless the file is named like a step.
fn step_digits(name: Str) -> Str? {
  digits = try (try name.strip_prefix("history.")).strip_suffix(".step")
  if digits.is_empty() or not digits.bytes.all(byte => byte.is_digit()) { none } else { digits }
}

// Returns the number of each step that has a file, whether or not it's kept.
pub fn steps_on_disk(folder: io.Folder) -> List<Int> {
  folder.list_names().filter_map(name => (try step_digits(name)).parse_digits(10))
}

// Returns a file that a new store would remove, replace or take for its own. Of several, it's the
// one that `init` reports: a whole store by its journal or its page file, and what's left of one by
// its history.
pub fn file_in_the_way(folder: io.Folder) -> Text? {
  journal: Text? = if folder.exists(journal_name) { journal_name } else { none }
  if folder.exists(pages_name) { return journal else pages_name }
  if folder.exists(index_name) and not history_files.has_empty_index(folder) { return index_name }

  folder.list_names().first_where(name => step_digits(name) is not none) else journal
}

// With no folder there's no page file, so that's reported in the same way.
pub fn open_folder(path: Path, access: Access) -> io.Folder {
  match access {
    :reading => io.Folder.open_to_read(path)
    :writing => io.Folder.open_to_edit(path)
  } catch cause {
    fail io.error("{path}/{pages_name}", cause.reason)
  }
}

pub fn open_pages(folder: io.Folder, access: Access) -> io.File {
  target = links.follow(folder, pages_name)
  match access {
    :reading => folder.open(target)
    :writing => folder.open_to_write(target, create: false)
  }
}

pub fn open_if_present(folder: io.Folder, name: Str) -> io.File? {
  target = links.follow(folder, name)
  some(folder.open(target)) catch io.Error { reason: :missing, .. } { none }
}

pub fn read_if_present(folder: io.Folder, name: Str) -> List<u8>? {
  target = links.follow(folder, name)
  some(folder.read(target)) catch io.Error { reason: :missing, .. } { none }
}

pub fn save(folder: io.Folder, name: Str, contents: [u8]) {
  folder.save(links.follow(folder, name), contents)
}
