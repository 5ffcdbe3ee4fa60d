import system { FakeDisk }
import ./samples { block }

with Fs, Disk, FileInfo, FileControl = FakeDisk.new()

fn map_folder() -> io.Folder { io.Folder.open_or_create("map") }

fn arrival(id: u64) -> Alteration { Alteration { id, before: none, after: block(0, 0, 0, 1) } }

fn record_arrivals(ids: [u64]) {
  for id in ids {
    var draft = Draft()
    draft.note(arrival(id))
    Revision.adding(read_index(map_folder()), :add, draft).apply(map_folder())
  }
}

fn read_all() -> List<Alteration> {
  read_index(map_folder()).steps.flat_map(step => read_step(map_folder(), step, :done))
}

test "a folder starts with no steps, and they read back as they were saved" {
  expect read_index(map_folder()) == History {}
  record_arrivals([7, 8])
  expect read_all() == [arrival(7), arrival(8)]
}

test "the files of dropped steps are removed, and no others" {
  record_arrivals([7, 8, 9])
  io.save("map/history.txt", "")
  Revision { history: (try read_index(map_folder()).trip_through(:undo, 2)).history }.apply(
    map_folder()
  )
  expect steps_on_disk(map_folder()) == [1, 2, 3]
  record_arrivals([5])
  expect io.list_names("map")
    == ["history.1.step", "history.4.step", "history.index", "history.txt"]
}

test "the longest history fits in its index" {
  var history = History { steps: [Step { number: 1 << 55, action: :add, count: 1, checksum: 0 }] }
  for _ in 0..200 {
    history = history.with_step(:remove, 1 << 56, u64.max_value())
  }

  Revision { history }.apply(map_folder())
  expect read_index(map_folder()) == history
}

type Harm = grow | cut(u16) | flip(u16) | remove | replace_with_other_step

test "any harm to a file of the history is reported" (harm: Harm, is_index: Bool) {
  record_arrivals([7, 8])
  name = if is_index { "map/history.index" } else { "map/history.2.step" }
  size = Fs.files[name].size
  match harm {
    :grow => Fs.files[name].push(0)
    :cut(kept) => Fs.files[name].truncate(kept % size)
    :flip(at) => Fs.files[name][at % size] ^= 1
    :remove => _ = Fs.files.swap_remove(name)
    :replace_with_other_step => Fs.files[name] = io.read("map/history.1.step")
  }

  expect read_all() fails DamagedHistory(_)
}
