// These tests run the real main on a simulated machine.
import file_details
import io
import sim
import server/scenarios { CommandResult, read_file_bytes, run_command, write_file }
import ./end_to_end/errands { Errand, errand_ids }
import ./end_to_end/machine {
  done_step_damage, failure, files_in, history_damage, leave_journal, on_disk, output_of,
  saved_pages, state_of, steps_with_files,
}
import ./end_to_end/stores { signs, village, with_four_steps, with_village }

pub fn on_new_machine(scene: fn()) { scenarios.run(main, autostart: false, scene) }

const object_queries: List<Text> = [
  "list map",
  "show map 2",
  "view map --from 0,1,0 --toward 1,1,0",
  "ray map --from 0,1,0 --toward 1,1,0",
]

test "a damaged list of steps stops changes, but not queries, until it's forgotten" with scenarios {
  with_village(() => {
    (before, answers) = (saved_pages(), object_queries.map(query => output_of(query)))
    write_file("map/history.index", "rubbish")
    for command in [
      "history map",
      "check map",
      "undo map",
      "redo map",
      "move map 1 --by 1,0,0",
      "remove map 1",
    ] {
      expect run_command(command) == history_damage("the list of steps is corrupt")
    }

    expect output_of("place map", village).starts_with("moved 3,")
    expect saved_pages() == before and object_queries.map(query => output_of(query)) == answers
    _ = output_of("forget map")
    _ = output_of("remove map 1")
    expect output_of("history map") == "1 remove 1 done\n"
  })
}

test "a damaged step stops just the undos and redos that cover it" with scenarios {
  with_four_steps(() => {
    (before, steps) = (saved_pages(), output_of("history map"))
    write_file("map/history.2.step", "rubbish")
    expect run_command("undo map --through 1") == done_step_damage(2, "corrupt")
    expect saved_pages() == before and output_of("history map") == steps

    _ = output_of("undo map --through 3")
    scenarios.remove_file("map/history.4.step")
    expect run_command("redo map --through 4") == history_damage("step 4 is missing")
    expect output_of("redo map") == "redid 3 move 2\n"
  })
}

// Changes the objects and not the history, as copying an earlier version's backup over them does.
fn change_unrecorded(command: Str, input: Str) {
  write_file("other/pages", saved_pages())
  _ = output_of("{command} other", input)
  write_file("map/pages", read_file_bytes("other/pages") else panic("it was just written"))
}

test "steps aren't applied if an object is present, absent or elsewhere" with scenarios {
  (command, input, id) = each(
    ("add", "6 25,0,0 26,1,1\n", 6),
    ("remove --stdin", "2\n", 2),
    ("move --stdin --by 0.001,0,0", "3\n", 3),
  )
  with_four_steps(() => {
    change_unrecorded(command, input)
    (before, steps) = (saved_pages(), output_of("history map"))
    report = history_damage("object {id} isn't as the steps expect")
    expect run_command("undo map --through {each(1, 2)}") == report
    expect run_command("check map") == report
    expect saved_pages() == before and output_of("history map") == steps
  })
}

test "steps aren't applied if an object changed between two of them, or since they were undone"
    with scenarios {
  with_village(() => {
    _ = output_of("move map 1 --by 1,0,0")
    is_undone = each(false, true)
    if is_undone { _ = output_of("undo map") }
    change_unrecorded("move --stdin --by 0,1,0", "1\n")
    if not is_undone { _ = output_of("move map 1 --by 0,0,1") }

    report = history_damage("object 1 isn't as the steps expect")
    expect run_command(if is_undone { "redo map" } else { "undo map --through 2" }) == report
    expect run_command("check map") == report
  })
}

test "check reports any corrupt step, done or undone, and nothing else needs it" with scenarios {
  with_four_steps(() => {
    _ = output_of("undo map --through 3")
    queries = object_queries + ["history map"]
    answers = queries.map(query => output_of(query))
    number = each(1..=4)
    write_file("map/history.{number}.step", "")
    expect run_command("check map")
      == if number < 3 {
        done_step_damage(number, "corrupt")
      } else {
        history_damage("step {number} is corrupt")
      }

    expect queries.map(query => output_of(query)) == answers
    _ = output_of("remove map 1")
    _ = output_of("forget map")
    expect output_of("check map").starts_with("objects: 5\n")
  })
}

test "old steps are forgotten whichever step is damaged or missing" with scenarios {
  with_four_steps(() => {
    number = each(1..=4)
    (path, problem) = ("map/history.{number}.step", each("corrupt", "missing"))
    if problem == "corrupt" { write_file(path, "rubbish") } else { scenarios.remove_file(path) }

    expect output_of("forget map --through 2") == ""
    expect output_of("history map") == "3 move 2 done\n4 remove 2 done\n"
    if number <= 2 {
      expect output_of("check map").starts_with("objects: 4\n") and steps_with_files() == [3, 4]
    } else {
      expect run_command("check map") == done_step_damage(number, problem)
    }
  })
}

test "with a damaged list of steps, only a plain forget works" with scenarios {
  with_four_steps(() => {
    (path, problem) = ("map/history.index", each("corrupt", "missing"))
    if problem == "corrupt" { write_file(path, "rubbish") } else { scenarios.remove_file(path) }

    before = files_in("map")
    expect run_command("forget map --through 2") == failure(
      3,
      "the history is damaged: the list of steps is {problem}. Use plain `scenery forget`, "
        + "without --through, to drop the whole history and keep the objects",
    )
    expect files_in("map") == before
    expect output_of("forget map") == "" and output_of("history map") == ""
  })
}

test "forget's help describes --through" with scenarios {
  with_village(() => { expect output_of("forget --help").contains("--through N") })
}

// The ways for a path that led to a/map to lead to b/map.
table Relocation | path: Str {
  folder         | "a/map"
  folder_above   | "a/map"
  link           | "current"
  link_target    | "current"
}

// Doing this twice puts everything back.
fn Relocation.swap(self) {
  (one, other): (Path, Path) = match self {
    :folder | :link_target => ("a/map", "b/map")
    :folder_above => ("a", "b")
    :link => ("current", "spare")
  }

  on_disk(() => {
    io.rename(one, "aside")
    io.rename(other, one)
    io.rename("aside", other)
  })
}

const max_operations = 110
type Operation = Int where 1 <= it <= max_operations

data Interference { relocation: Relocation, before: Operation, kills: Bool }

fn make_links() {
  on_disk(() => {
    file_details.make_symlink("a/map", "current")
    file_details.make_symlink("b/map", "spare")
  })
}

fn Interference.run(self, arguments: Str, input: Str = "") -> CommandResult {
  make_links()
  (result, swapped) = sim.pause_at_file_operation(
    @before,
    1m,
    () => run_command(arguments, input: input),
    caller => {
      @relocation.swap()
      if @kills { sim.kill(caller) }
    },
  )

  if swapped is not none {
    expect @before < max_operations  // So no operation is out of reach.
    @relocation.swap()
  }

  result
}

// Besides the signs that the errands need, the store has some from id 1 to tell it from another.
fn make_errand_store(map: Str, extra_count: Int) {
  needed = errand_ids.map(id => signs(id, 1, 0)).join("")
  _ = output_of("init {map}")
  _ = output_of("add {map}", needed + signs(1, extra_count, 40))
}

// Each store has a twin, which shows what the command does there when nothing interferes.
fn expect_one_store_used(errand: Errand, interference: Interference, has_journal: Bool) {
  on_new_machine(() => {
    for (map, count) in [("a/map", 1), ("a/twin", 1), ("b/map", 2), ("b/twin", 2)] {
      make_errand_store(map, count)
      _ = output_of("remove {map} {count}")
      if has_journal { leave_journal("undo {map}") } else { _ = output_of("undo {map}") }
    }

    sites = ["a", "b"]
    files = sites.map(site => files_in("{site}/map"))
    states = sites.map(site => state_of("{site}/map"))
    result = interference.run(errand.arguments(interference.relocation.path), errand.input)

    var is_explained = false
    for at, site in sites {
      answer = CommandResult { stdout: output_of(errand.arguments("{site}/twin"), errand.input) }
      (found, wanted) = (state_of("{site}/map"), state_of("{site}/twin"))
      is_whole = if interference.kills and result.exit_code != 0 {
        found == wanted or found == states[at]
      } else {
        found == wanted and result == answer
      }

      if is_whole and files_in("{sites[1 - at]}/map") == files[1 - at] { is_explained = true }
    }

    expect is_explained
  })
}

test "a command uses just one store, however folders or links move and even if it's killed" (
  errand: Errand,
  interference: Interference,
  has_journal: Bool,
) with scenarios {
  expect_one_store_used(errand, interference, has_journal)
}

test "each command uses just one store, whichever file operation its folder is swapped before"
    with scenarios {
  set_time_limit(120s)
  interference = Interference {
    relocation: :folder,
    before: each(1..=max_operations),
    kills: false,
  }

  expect_one_store_used(each(Errand.all), interference, true)
}

test "a change that waits for its input or its turn keeps to the folder that it began with"
    with scenarios {
  (errand, relocation) = (each(Errand.add, :carry, :place, :remove), each(Relocation.all))
  on_new_machine(() => {
    for map in ["a/map", "b/map"] { make_errand_store(map, 0) }
    make_links()
    untouched = files_in("b/map")
    lock = on_disk(() => io.lock("a/map/"))
    change = scenarios.start_command(errand.arguments(relocation.path))
    change.type_text(errand.input)
    waits_for_input = each(true, false)
    if not waits_for_input { change.close_input() }
    expect change.wait_for_exit(1s) is none

    relocation.swap()
    if waits_for_input { change.close_input() }
    _ = take lock
    expect change.wait_for_exit(5s) == 0
    relocation.swap()
    expect output_of("history a/map").lines().size == 2 and files_in("b/map") == untouched
  })
}

test "init uses just one folder, however folders or links move" with scenarios {
  on_new_machine(() => {
    for site in ["a", "b", "twin"] { write_file("{site}/map/notes.txt", "") }
    bare = files_in("twin/map")
    _ = output_of("init twin/map")
    made = files_in("twin/map")

    (before, relocation) = (each(1..=max_operations), each(Relocation.all))
    expect Interference { relocation, before, kills: false }.run("init {relocation.path}")
      == CommandResult {}
    found = (files_in("a/map"), files_in("b/map"))
    expect found == (made, bare) or found == (bare, made)
  })
}

test "a store's file may be a link to another name inside its folder" with scenarios {
  with_village(() => {
    names = ["pages", "history.index", "history.1.step"]
    on_disk(() => {
      map = io.Folder.open_to_edit("map")
      map.make_folders("data")
      for name in names {
        map.rename(name, "real.{name}")
        file_details.make_symlink_below(map, "data/{name}", "../real.{name}")
        file_details.make_symlink_below(map, name, "./data/{name}")
      }
    })

    _ = output_of("remove map 1")
    expect output_of("undo map --through 1") == "undid 2 remove 1\nundid 1 add 3\n"
    expect output_of("check map").starts_with("objects: 0\n")
    for name in names {
      expect on_disk(() => file_details.link_target("map/{name}")) == "./data/{name}".bytes
    }
  })
}

test "init refuses a folder that has a CAD model named like a step" with scenarios {
  on_new_machine(() => {
    write_file("cad/history.2024.step", "my model\n")
    before = files_in("cad")
    expect run_command("init cad") == failure(3, `"cad/history.2024.step": it already exists`)
    expect files_in("cad") == before
  })
}

table Belonging | file: Str                           | is_in_the_way: Bool {
  step          | "history.1.step"                    | true
  step_zero     | "history.0.step"                    | true
  padded_step   | "history.007.step"                  | true
  huge_step     | "history.99999999999999999999.step" | true
  index         | "history.index"                     | true
  journal       | "journal"                           | true
  pages         | "pages"                             | true
  unnumbered    | "history.step"                      | false
  blank_number  | "history..step"                     | false
  negative      | "history.-1.step"                   | false
  worded        | "history.v2.step"                   | false
  set_aside     | "history.1.step.bak"                | false
}

test "init leaves every file as it was, and refuses just the names that a store keeps"
    with scenarios {
  belongings = [each(Belonging.all), each(Belonging.all)]
  contents = each("", "mine\n")
  on_new_machine(() => {
    for belonging in belongings { write_file("map/{belonging.file}", contents) }
    before = files_in("map")
    result = run_command("init map")

    obstacles = belongings.filter(belonging => belonging.is_in_the_way)
    if obstacles.is_empty() {
      expect result == CommandResult {} and before.all(file => files_in("map").has(file))
    } else {
      expect obstacles.any(found => result == failure(3, "\"map/{found.file}\": it already exists"))
      expect files_in("map") == before
    }
  })
}

test "the only index that init accepts is the one that an interrupted init leaves" with scenarios {
  with_village(() => {
    _ = output_of("init new")
    scenarios.remove_file("new/pages")
    empty = read_file_bytes("new/history.index") else panic("init made this file")
    write_file("used/history.index", read_file_bytes("map/history.index") else panic("so did add"))
    write_file("longer/history.index", empty + [0])
    write_file("folder/history.index/mine", "")
    write_file("link/mine", empty)
    on_disk(() => file_details.make_symlink("mine", "link/history.index"))

    for map in ["used", "longer", "folder", "link"] {
      expect run_command("init {map}") == failure(3, "\"{map}/history.index\": it already exists")
    }

    expect output_of("init new") == "" and output_of("check new").starts_with("objects: 0\n")
  })
}

test "the advice on an old damaged step keeps the later ones" with scenarios {
  with_village(() => {
    _ = output_of("move map 1 2 3 --by 0,1,0")
    write_file("map/history.1.step", "junk\n")
    expect run_command("check map") == done_step_damage(1, "corrupt")
    expect output_of("forget map --through 1") == ""
    expect output_of("undo map") == "undid 2 move 3\n"
  })
}

type Condition = sound | corrupt | missing
type StepNumber = Int where 1 <= it <= 4

// With no step to undo through, the command is `check`.
test "whichever steps are damaged, the advice works and drops no more than it has to" (
  conditions: [Condition; 4],
  last_done: StepNumber,
  undo_through: StepNumber?,
) with scenarios {
  with_four_steps(() => {
    for _ in last_done..4 { _ = output_of("undo map") }
    (objects, steps) = (output_of("list map"), output_of("history map"))
    for at, condition in conditions {
      match condition {
        :sound => {}
        :corrupt => write_file("map/history.{at + 1}.step", "rubbish")
        :missing => scenarios.remove_file("map/history.{at + 1}.step")
      }
    }

    command = if undo_through is some(last) { "undo map --through {last}" } else { "check map" }
    result = run_command(command)
    damaged = [1, 2, 3, 4].filter(number => conditions[number - 1] != :sound)
    if damaged.last_where(number => (undo_through else 1) <= number <= last_done) is some(newest) {
      expect result == done_step_damage(newest, conditions[newest - 1].name)
      expect output_of("forget map --through {newest}") == ""
      expect output_of("list map") == objects
      expect output_of("history map").lines() == steps.lines()[newest..]
      for _ in newest..last_done { _ = output_of("undo map") }
    } else if undo_through is none and damaged.first() is some(undone) {
      expect result == history_damage("step {undone} is {conditions[undone - 1].name}")
      expect output_of("forget map") == ""
    } else {
      expect result.exit_code == 0
    }
  })
}

test "an option that takes a value is refused if it's repeated, even with the same value"
    with scenarios {
  (aim, lens) = ("--from 0,0,0 --toward 1,0,0", "--fov 50 --aspect 2 --near 1 --far 9")
  with_four_steps(() => {
    before = files_in("map")
    for (command, option, values) in [
      ("forget map --through 1", "--through", ["1", "4"]),
      ("undo map --through 1", "--through", ["1", "4"]),
      ("redo map --through=1", "--through", ["1", "4"]),
      ("move --by 1,0,0 map 1", "--by", ["1,0,0", "0,0,5"]),
      ("ray map {aim}", "--from", ["0,0,0", "0,0,5"]),
      ("ray map {aim}", "--toward", ["1,0,0", "0,0,5"]),
      ("view map {aim}", "--from", ["0,0,0", "0,0,5"]),
      ("view map {aim}", "--toward", ["1,0,0", "0,0,5"]),
      ("view map {aim} {lens}", "--fov", ["50", "5"]),
      ("view map {aim} {lens}", "--aspect", ["2", "5"]),
      ("view map {aim} {lens}", "--near", ["1", "5"]),
      ("view map {aim} {lens}", "--far", ["9", "5"]),
    ] {
      for repeat in values.flat_map(value => ["{option} {value}", "{option}={value}"]) {
        result = run_command("{command} {repeat}")
        expect result.exit_code == 2 and result.stderr.contains("{option} was given twice")
        expect result.stdout == "" and files_in("map") == before
      }
    }
  })
}

test "--stdin takes no value, and may be repeated" with scenarios {
  with_village(() => {
    expect output_of("move map --stdin --by 1,0,0 --stdin", "1\n").starts_with("moved 1,")
    expect output_of("remove map --stdin --stdin", "1\n").starts_with("removed 1,")
  })
}
