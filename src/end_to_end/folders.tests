// A command keeps to one folder while folders and links move, and follows the links inside it.
import file_details
import io
import sim
import server/scenarios { CommandResult, run_command, write_file }
import ../main { on_new_machine }
import ./errands { Errand, errand_ids }
import ./machine { files_in, leave_journal, on_disk, output_of, state_of }
import ./stores { signs, with_village }

// The ways for a path that led to a/map to lead to b/map.
table Relocation | path: Str {
  folder         | "a/map"
  folder_above   | "a/map"
  link           | "current"
  link_target    | "current"
}

// Doing this twice puts everything back.
fn Relocation.swap(self) {
  (one, other): (Path, Path) = match self {
    :folder | :link_target => ("a/map", "b/map")
    :folder_above => ("a", "b")
    :link => ("current", "spare")
  }

  on_disk(() => {
    io.rename(one, "aside")
    io.rename(other, one)
    io.rename("aside", other)
  })
}

const max_operations = 110
type Operation = Int where 1 <= it <= max_operations

data Interference { relocation: Relocation, before: Operation, kills: Bool }

fn make_links() {
  on_disk(() => {
    file_details.make_symlink("a/map", "current")
    file_details.make_symlink("b/map", "spare")
  })
}

fn Interference.run(self, arguments: Str, input: Str = "") -> CommandResult {
  make_links()
  (result, swapped) = sim.pause_at_file_operation(
    @before,
    1m,
    () => run_command(arguments, input: input),
    caller => {
      @relocation.swap()
      if @kills { sim.kill(caller) }
    },
  )

  if swapped is not none {
    expect @before < max_operations  // So no operation is out of reach.
    @relocation.swap()
  }

  result
}

// Besides the signs that the errands need, the store has some from id 1 to tell it from another.
fn make_errand_store(map: Str, extra_count: Int) {
  needed = errand_ids.map(id => signs(id, 1, 0)).join("")
  _ = output_of("init {map}")
  _ = output_of("add {map}", needed + signs(1, extra_count, 40))
}

// Each store has a twin, which shows what the command does there when nothing interferes.
fn expect_one_store_used(errand: Errand, interference: Interference, has_journal: Bool) {
  on_new_machine(() => {
    for (map, count) in [("a/map", 1), ("a/twin", 1), ("b/map", 2), ("b/twin", 2)] {
      make_errand_store(map, count)
      _ = output_of("remove {map} {count}")
      if has_journal { leave_journal("undo {map}") } else { _ = output_of("undo {map}") }
    }

    sites = ["a", "b"]
    files = sites.map(site => files_in("{site}/map"))
    states = sites.map(site => state_of("{site}/map"))
    result = interference.run(errand.arguments(interference.relocation.path), errand.input)

    var is_explained = false
    for at, site in sites {
      answer = CommandResult { stdout: output_of(errand.arguments("{site}/twin"), errand.input) }
      (found, wanted) = (state_of("{site}/map"), state_of("{site}/twin"))
      is_whole = if interference.kills and result.exit_code != 0 {
        found == wanted or found == states[at]
      } else {
        found == wanted and result == answer
      }

      if is_whole and files_in("{sites[1 - at]}/map") == files[1 - at] { is_explained = true }
    }

    expect is_explained
  })
}

test "a command uses just one store, however folders or links move and even if it's killed" (
  errand: Errand,
  interference: Interference,
  has_journal: Bool,
) with scenarios {
  expect_one_store_used(errand, interference, has_journal)
}

test "each command uses just one store, whichever file operation its folder is swapped before"
    with scenarios {
  set_time_limit(120s)
  interference = Interference {
    relocation: :folder,
    before: each(1..=max_operations),
    kills: false,
  }

  expect_one_store_used(each(Errand.all), interference, true)
}

test "a change that waits for its input or its turn keeps to the folder that it began with"
    with scenarios {
  (errand, relocation) = (each(Errand.add, :carry, :place, :remove), each(Relocation.all))
  on_new_machine(() => {
    for map in ["a/map", "b/map"] { make_errand_store(map, 0) }
    make_links()
    untouched = files_in("b/map")
    lock = on_disk(() => io.lock("a/map/"))
    change = scenarios.start_command(errand.arguments(relocation.path))
    change.type_text(errand.input)
    waits_for_input = each(true, false)
    if not waits_for_input { change.close_input() }
    expect change.wait_for_exit(1s) is none

    relocation.swap()
    if waits_for_input { change.close_input() }
    _ = take lock
    expect change.wait_for_exit(5s) == 0
    relocation.swap()
    expect output_of("history a/map").lines().size == 2 and files_in("b/map") == untouched
  })
}

test "init uses just one folder, however folders or links move" with scenarios {
  on_new_machine(() => {
    for site in ["a", "b", "twin"] { write_file("{site}/map/notes.txt", "") }
    bare = files_in("twin/map")
    _ = output_of("init twin/map")
    made = files_in("twin/map")

    (before, relocation) = (each(1..=max_operations), each(Relocation.all))
    expect Interference { relocation, before, kills: false }.run("init {relocation.path}")
      == CommandResult {}
    found = (files_in("a/map"), files_in("b/map"))
    expect found == (made, bare) or found == (bare, made)
  })
}

test "a store's file may be a link to another name inside its folder" with scenarios {
  with_village(() => {
    names = ["pages", "history.index", "history.1.step"]
    on_disk(() => {
      map = io.Folder.open_to_edit("map")
      map.make_folders("data")
      for name in names {
        map.rename(name, "real.{name}")
        file_details.make_symlink_below(map, "data/{name}", "../real.{name}")
        file_details.make_symlink_below(map, name, "./data/{name}")
      }
    })

    _ = output_of("remove map 1")
    expect output_of("undo map --through 1") == "undid 2 remove 1\nundid 1 add 3\n"
    expect output_of("check map").starts_with("objects: 0\n")
    for name in names {
      expect on_disk(() => file_details.link_target("map/{name}")) == "./data/{name}".bytes
    }
  })
}

test "dropping a step that's a link removes just the link" with scenarios {
  with_village(() => {
    on_disk(() => {
      io.rename("map/history.1.step", "map/mine")
      file_details.make_symlink("mine", "map/history.1.step")
    })

    _ = output_of("forget map")
    expect files_in("map").map(((name, _)) => name) == ["history.index", "mine", "pages"]
  })
}

test "a journal is never saved through a link" with scenarios {
  with_village(() => {
    on_disk(() => file_details.make_symlink("gone", "map/journal"))
    before = files_in("map")
    expect run_command("remove map 1").exit_code == 4 and files_in("map") == before
  })
}
