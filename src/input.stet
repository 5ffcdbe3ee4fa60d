// Reading a change's objects or selection from standard input.
//
// Input can be slow to come, and is meant for the folder that was there when the command began. So
// it's handed over only together with that folder, which is opened first.
import io
import streams
import system
import ./notation { Mistake }
import ./store { Id, Object }
import ./store_files { open_folder }

pub data BadLine { number: Int, mistake: Mistake }
pub data NoSelection {}

pub fn objects_for(map: Path) -> (io.Folder, List<Object>) { hold_folder_during(map, read_objects) }

pub fn selection_for(map: Path, ids: [Id], reads_stdin: Bool) -> (io.Folder, List<Id>) {
  hold_folder_during(map, () => read_selection(ids, reads_stdin))
}

// If the folder can't be opened yet, that's tried again afterward, so bad input is reported first.
fn hold_folder_during<T: Owned, E>(map: Path, reading: fn() -> T fails E) -> (io.Folder, T) {
  held = some(open_folder(map, :writing)) catch _ { none }
  given = reading()
  (take held else open_folder(map, :writing), given)
}

fn read_objects() -> List<Object> {
  var objects = List<Object>()
  for_each_line(line => {
    if notation.read_object(line) is some(object) { objects.push(object) }
  })

  objects
}

fn read_selection(ids: [Id], reads_stdin: Bool) -> List<Id> {
  if ids.is_empty() and not reads_stdin { fail NoSelection {} }

  var selected = copy ids
  if reads_stdin {
    for_each_line(line => selected.append(notation.read_ids(line)))
  }

  selected
}

fn for_each_line(handle: fn([u8]) fails Mistake) {
  var lines = streams.LineReader(system.no_limit)
  while next_line(edit lines) {
    number = lines.number
    if not lines.line_with_ending().ends_with("\n") { fail BadLine { number, mistake: :cut_short } }

    line = if number == 1 { without_byte_order_mark(lines.line()) } else { lines.line() }
    handle(line) catch mistake { fail BadLine { number, mistake } }
  }
}

fn next_line(edit lines: streams.LineReader) -> Bool {
  lines.next(io.read_stdin_chunk) catch streams.LineTooLong(_) { panic("a line has no limit") }
}

fn without_byte_order_mark(line: [u8]) -> [u8] { line.strip_prefix("\u{feff}") else line }
