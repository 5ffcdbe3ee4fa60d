// A change is made entirely or not at all, even with a kill, a power cut or a failing or full disk.
import server/scenarios {
  CommandResult, check_all_or_nothing, read_file_bytes, run_command, write_file,
}
import ../main { on_new_machine }
import ../page
import ./machine { failure, leave_room, output_of, state_of, state_queries }
import ./stores { reshaped, signs, with_four_steps, with_road, with_village }

test "whatever fails, a store is made entirely or not at all" with scenarios {
  on_new_machine(() => {
    // An init that fails may leave the folder that it made, so here that's there from the start.
    write_file("map/notes.txt", "")
    check_all_or_nothing("init map", reads: state_queries())
  })
}

test "whatever fails, a group that grows the file is added entirely or not at all" with scenarios {
  with_road(() => check_all_or_nothing("add map", signs(1000, 100, 3), reads: state_queries()))
}

test "whatever fails, a nudged group has moved entirely or stayed put" with scenarios {
  with_road(() => check_all_or_nothing("move map 0 100 199 --by 1,0,0", reads: state_queries()))
}

test "whatever fails, a group that's re-filed and grows the root has moved entirely or stayed put"
    with scenarios {
  with_road(
    () => check_all_or_nothing(
      "move map --stdin --by 0,0,90000",
      signs(20, 100, 1),
      reads: state_queries(),
    )
  )
}

test "whatever fails, a group that's turned or scaled is placed entirely or not at all"
    with scenarios {
  with_road(() => check_all_or_nothing("place map", reshaped, reads: state_queries()))
}

test "whatever fails, a group is removed entirely or not at all" with scenarios {
  with_road(
    () => check_all_or_nothing("remove map --stdin", signs(20, 150, 1), reads: state_queries())
  )
}

fn with_reworked_road(scene: fn()) {
  with_road(() => {
    _ = output_of("place map", reshaped)
    _ = output_of("remove map --stdin", signs(20, 100, 1))
    _ = output_of("add map", signs(110, 5, 3))
    scene()
  })
}

test "whatever fails, several steps are undone entirely or not at all" with scenarios {
  with_reworked_road(() => check_all_or_nothing("undo map --through 2", reads: state_queries()))
}

test "whatever fails, several steps are redone entirely or not at all" with scenarios {
  with_reworked_road(() => {
    _ = output_of("undo map --through 2")
    check_all_or_nothing("redo map --through 4", reads: state_queries())
  })
}

test "whatever fails, undone steps are dropped only along with a new step" with scenarios {
  with_four_steps(() => {
    _ = output_of("undo map --through 3")
    check_all_or_nothing("remove map 1", reads: state_queries())
  })
}

test "whatever fails, the history is forgotten entirely or not at all" with scenarios {
  with_village(() => {
    _ = output_of("remove map 1")
    check_all_or_nothing("forget map", reads: state_queries())
  })
}

test "whatever fails, the old steps are all forgotten or none is" with scenarios {
  with_four_steps(() => {
    _ = output_of("undo map")
    check_all_or_nothing("forget map --through 3", reads: state_queries())
  })
}

// The journal of these signs takes just over 6 pages, and they add 2 to the page file.
fn add_with_room_for(page_count: Int) -> CommandResult {
  leave_room(page_count * page.page_size)
  run_command("add map", input: signs(10, 65, 0))
}

test "with no room for the journal, a change isn't confirmed" with scenarios {
  with_village(() => {
    before = output_of("list map")
    expect add_with_room_for(5) == failure(
      4,
      `"map/journal": the disk is full. Look whether the change was made before you repeat it`,
    )
    expect output_of("list map") == before
  })
}

test "with room for just the journal, a change is made, and is copied later" with scenarios {
  with_village(() => {
    added = add_with_room_for(7)
    expect added.exit_code == 0 and added.stderr.contains("the change is safe in the journal")
    expect output_of("list map").lines().size == 68
    for command in ["remove map 1", "undo map", "forget map"] {
      expect run_command(command).exit_code == 3
    }

    leave_room(1 << 20)
    expect output_of("remove map 1") == "removed 1, changed 2 pages\n"
    expect output_of("check map").starts_with("objects: 67\n")
  })
}

test "however little room is left, history says whether a command happened" with scenarios {
  command = each(
    "move map 1 --by 1,0,0",
    "undo map --through 2",
    "redo map",
    "forget map",
    "forget map --through 2",
  )
  with_four_steps(() => {
    _ = output_of("undo map")
    (objects, steps) = (output_of("list map"), output_of("history map"))
    room = each(0..10) * page.page_size / 2
    leave_room(room)
    exit_code = run_command(command).exit_code
    seen = state_of("map")
    expect exit_code == if output_of("history map") == steps { 4 } else { 0 }
    expect (output_of("list map") == objects) == (exit_code == 4 or command.starts_with("forget"))

    leave_room(1 << 20)
    _ = output_of("add map")
    expect read_file_bytes("map/journal") is none and state_of("map") == seen
  })
}
