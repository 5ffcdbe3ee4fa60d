// A history that is corrupt, missing or at odds with the objects, and the advice that's given on
// it.
import server/scenarios { read_file_bytes, run_command, write_file }
import ./machine {
  done_step_damage, failure, files_in, history_damage, output_of, saved_pages, steps_with_files,
}
import ./stores { village, with_four_steps, with_village }

const object_queries: List<Text> = [
  "list map",
  "show map 2",
  "view map --from 0,1,0 --toward 1,1,0",
  "ray map --from 0,1,0 --toward 1,1,0",
]

test "a damaged list of steps stops changes, but not queries, until it's forgotten" with scenarios {
  with_village(() => {
    (before, answers) = (saved_pages(), object_queries.map(query => output_of(query)))
    write_file("map/history.index", "rubbish")
    for command in [
      "history map",
      "check map",
      "undo map",
      "redo map",
      "move map 1 --by 1,0,0",
      "remove map 1",
    ] {
      expect run_command(command) == history_damage("the list of steps is corrupt")
    }

    expect output_of("place map", village).starts_with("moved 3,")
    expect saved_pages() == before and object_queries.map(query => output_of(query)) == answers
    _ = output_of("forget map")
    _ = output_of("remove map 1")
    expect output_of("history map") == "1 remove 1 done\n"
  })
}

test "with a damaged list of steps, only a plain forget works" with scenarios {
  with_four_steps(() => {
    (path, problem) = ("map/history.index", each("corrupt", "missing"))
    if problem == "corrupt" { write_file(path, "rubbish") } else { scenarios.remove_file(path) }

    before = files_in("map")
    expect run_command("forget map --through 2") == failure(
      3,
      "the history is damaged: the list of steps is {problem}. Use plain `scenery forget`, "
        + "without --through, to drop the whole history and keep the objects",
    )
    expect files_in("map") == before
    expect output_of("forget map") == "" and output_of("history map") == ""
  })
}

test "a damaged step stops just the undos and redos that cover it" with scenarios {
  with_four_steps(() => {
    (before, steps) = (saved_pages(), output_of("history map"))
    write_file("map/history.2.step", "rubbish")
    expect run_command("undo map --through 1") == done_step_damage(2, "corrupt")
    expect saved_pages() == before and output_of("history map") == steps

    _ = output_of("undo map --through 3")
    scenarios.remove_file("map/history.4.step")
    expect run_command("redo map --through 4") == history_damage("step 4 is missing")
    expect output_of("redo map") == "redid 3 move 2\n"
  })
}

test "check reports any corrupt step, done or undone, and nothing else needs it" with scenarios {
  with_four_steps(() => {
    _ = output_of("undo map --through 3")
    queries = object_queries + ["history map"]
    answers = queries.map(query => output_of(query))
    number = each(1..=4)
    write_file("map/history.{number}.step", "")
    expect run_command("check map")
      == if number < 3 {
        done_step_damage(number, "corrupt")
      } else {
        history_damage("step {number} is corrupt")
      }

    expect queries.map(query => output_of(query)) == answers
    _ = output_of("remove map 1")
    _ = output_of("forget map")
    expect output_of("check map").starts_with("objects: 5\n")
  })
}

test "old steps are forgotten whichever step is damaged or missing" with scenarios {
  with_four_steps(() => {
    number = each(1..=4)
    (path, problem) = ("map/history.{number}.step", each("corrupt", "missing"))
    if problem == "corrupt" { write_file(path, "rubbish") } else { scenarios.remove_file(path) }

    expect output_of("forget map --through 2") == ""
    expect output_of("history map") == "3 move 2 done\n4 remove 2 done\n"
    if number <= 2 {
      expect output_of("check map").starts_with("objects: 4\n") and steps_with_files() == [3, 4]
    } else {
      expect run_command("check map") == done_step_damage(number, problem)
    }
  })
}

test "the advice on an old damaged step keeps the later ones" with scenarios {
  with_village(() => {
    _ = output_of("move map 1 2 3 --by 0,1,0")
    write_file("map/history.1.step", "junk\n")
    expect run_command("check map") == done_step_damage(1, "corrupt")
    expect output_of("forget map --through 1") == ""
    expect output_of("undo map") == "undid 2 move 3\n"
  })
}

test "of several damaged steps, check reports the newest that's done" with scenarios {
  with_four_steps(() => {
    _ = output_of("undo map --through 3")
    for number in 1..=4 { write_file("map/history.{number}.step", "rubbish") }
    expect run_command("check map") == done_step_damage(2, "corrupt")
  })
}

type Condition = sound | corrupt | missing
type StepNumber = Int where 1 <= it <= 4

// With no step to undo through, the command is `check`.
test "whichever steps are damaged, the advice works and drops no more than it has to" (
  conditions: [Condition; 4],
  last_done: StepNumber,
  undo_through: StepNumber?,
) with scenarios {
  with_four_steps(() => {
    for _ in last_done..4 { _ = output_of("undo map") }
    (objects, steps) = (output_of("list map"), output_of("history map"))
    for at, condition in conditions {
      match condition {
        :sound => {}
        :corrupt => write_file("map/history.{at + 1}.step", "rubbish")
        :missing => scenarios.remove_file("map/history.{at + 1}.step")
      }
    }

    command = if undo_through is some(last) { "undo map --through {last}" } else { "check map" }
    result = run_command(command)
    damaged = [1, 2, 3, 4].filter(number => conditions[number - 1] != :sound)
    if damaged.last_where(number => (undo_through else 1) <= number <= last_done) is some(newest) {
      expect result == done_step_damage(newest, conditions[newest - 1].name)
      expect output_of("forget map --through {newest}") == ""
      expect output_of("list map") == objects
      expect output_of("history map").lines() == steps.lines()[newest..]
      for _ in newest..last_done { _ = output_of("undo map") }
    } else if undo_through is none and damaged.first() is some(undone) {
      expect result == history_damage("step {undone} is {conditions[undone - 1].name}")
      expect output_of("forget map") == ""
    } else {
      expect result.exit_code == 0
    }
  })
}

// Changes the objects and not the history, as copying an earlier version's backup over them does.
fn change_unrecorded(command: Str, input: Str) {
  write_file("other/pages", saved_pages())
  _ = output_of("{command} other", input)
  write_file("map/pages", read_file_bytes("other/pages") else panic("it was just written"))
}

test "steps aren't applied if an object is present, absent or elsewhere" with scenarios {
  (command, input, id) = each(
    ("add", "6 25,0,0 26,1,1\n", 6),
    ("remove --stdin", "2\n", 2),
    ("move --stdin --by 0.001,0,0", "3\n", 3),
  )
  with_four_steps(() => {
    change_unrecorded(command, input)
    (before, steps) = (saved_pages(), output_of("history map"))
    report = history_damage("object {id} isn't as the steps expect")
    expect run_command("undo map --through {each(1, 2)}") == report
    expect run_command("check map") == report
    expect saved_pages() == before and output_of("history map") == steps
  })
}

test "steps aren't applied if an object changed between two of them, or since they were undone"
    with scenarios {
  with_village(() => {
    _ = output_of("move map 1 --by 1,0,0")
    is_undone = each(false, true)
    if is_undone { _ = output_of("undo map") }
    change_unrecorded("move --stdin --by 0,1,0", "1\n")
    if not is_undone { _ = output_of("move map 1 --by 0,0,1") }

    report = history_damage("object 1 isn't as the steps expect")
    expect run_command(if is_undone { "redo map" } else { "undo map --through 2" }) == report
    expect run_command("check map") == report
  })
}
