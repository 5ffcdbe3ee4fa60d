// The files in a store's folder.
import io
import ./history_files

pub const pages_name = "pages"
pub const journal_name = "journal"
pub const index_name = "history.index"
pub fn step_name(number: Int) -> Text { "history.{number}.step" }

// Returns none unless the file is named like a step.
fn step_digits(name: Str) -> Str? {
  digits = try (try name.strip_prefix("history.")).strip_suffix(".step")
  if digits.is_empty() or not digits.bytes.all(byte => byte.is_digit()) { none } else { digits }
}

// Returns the number of each step that has a file, whether or not it's kept.
pub fn steps_on_disk(folder: io.Folder) -> List<Int> {
  folder.list_names().filter_map(name => (try step_digits(name)).parse_digits(10))
}

// Returns a file that a new store would remove, replace or take for its own. Of several, it's the
// one that `init` reports: a whole store by its journal or its page file, and what's left of one by
// its history.
pub fn file_in_the_way(folder: io.Folder) -> Text? {
  journal: Text? = if folder.exists(journal_name) { journal_name } else { none }
  if folder.exists(pages_name) { return journal else pages_name }
  if folder.exists(index_name) and not history_files.has_empty_index(folder) { return index_name }

  folder.list_names().first_where(name => step_digits(name) is not none) else journal
}
