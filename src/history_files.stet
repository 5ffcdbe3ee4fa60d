// The history's files. An index lists the steps, and each step's records have a file of their own,
// so a command reads and writes only the steps that it's about.
import bytes
import crc
import io
import ./alteration { Alteration, Draft }
import ./history { Action, History, State, Step }
import ./history_damage { DamagedHistory }
import ./page { Page }
import ./store_files { index_name, step_name, steps_on_disk }

// What one change does to the history. If it adds a step, that's the last, and these are its
// records. Otherwise there are none.
pub data Revision { history: History, records: List<u8> = [] }

// A link doesn't count, since `start` never leaves one.
pub fn has_empty_index(folder: io.Folder) -> Bool {
  empty = index_image(History {})
  folder.stat(index_name) is some(found)
    and found.kind == :file
    and found.size == empty.size
    and folder.read(index_name) == empty
}

// Saves an empty index, unless an interrupted start has left one. So any backup has an index, which
// hides later steps when it's copied over the store.
pub fn start(folder: io.Folder) {
  if not has_empty_index(folder) { folder.save_new(index_name, index_image(History {})) }
}

fn checksum_of(records: [u8]) -> u64 { crc.crc64(0, records) }

pub fn Revision.adding(history: History, action: Action, take draft: Draft) -> Revision {
  Revision {
    history: history.with_step(action, draft.count, checksum_of(draft.records)),
    records: draft.into_records(),
  }
}

pub fn Revision.added_step(self) -> Step? {
  if @records.is_empty() { none } else { @history.steps.last() }
}

// Makes the files durably hold the revision. This can be interrupted and repeated.
pub fn Revision.apply(self, folder: io.Folder) {
  claim before io.Folder.save(_, _, _, _, durable) { durable }
  claim if succeeds { io.Folder.save(_, _, index_image(@history), _, _) returned _ }
  claim if succeeds and @added_step() is not none {
    io.Folder.save(_, _, @records, _, _) returned _
  }

  // No kept step loses its file.
  claim never uses io.Folder.remove except [remove_step]
  claim before remove_step(_, number) {
    every step in @history.steps { step.number != number }
  }

  // These go first, to make room on a full disk.
  for number in steps_on_disk(folder) {
    if not @history.steps.any(step => step.number == number) { remove_step(folder, number) }
  }

  if @added_step() is some(added) { store_files.save(folder, step_name(added.number), @records) }

  store_files.save(folder, index_name, index_image(@history))
}

// If the step is a link, only the link goes. Saving the index syncs the folder afterward.
fn remove_step(folder: io.Folder, number: Int) { folder.remove(step_name(number), durable: false) }

fn index_image(history: History) -> List<u8> {
  Page { kind: :history, body: bytes.encode(history) }.image(0)
}

pub fn read_index(folder: io.Folder) -> History {
  image = store_files.read_if_present(folder, index_name) else {
    // A store from an earlier version has none of these files.
    if steps_on_disk(folder).is_empty() { return History {} }
    fail DamagedHistory.list(:missing)
  }

  decode_index(image) else fail DamagedHistory.list(:corrupt)
}

fn decode_index(image: [u8]) -> History? {
  (_, content) = try page.from_image(image)
  if content.kind == :history { bytes.try_decode<History>(content.body) } else { none }
}

// The step's state is only for reporting damage.
pub fn read_step(folder: io.Folder, step: Step, state: State) -> List<Alteration> {
  records = store_files.read_if_present(folder, step_name(step.number))
    else fail DamagedHistory.step(step.number, state, :missing)
  decode_step(step, state, records)
}

pub fn decode_step(step: Step, state: State, records: [u8]) -> List<Alteration> {
  claim if succeeds { crc.crc64(0, records) == step.checksum }

  if checksum_of(records) != step.checksum {
    fail DamagedHistory.step(step.number, state, :corrupt)
  }

  alteration.decode(records) else fail DamagedHistory.step(step.number, state, :corrupt)
}
