// Keeping steps, and undoing and redoing them.
import server/scenarios { read_file_bytes, run_command, write_file }
import ./machine { failure, output_of, saved_pages }
import ./stores { village, with_four_steps, with_village }

test "each change is a step, which counts the objects that it altered" with scenarios {
  with_village(() => {
    _ = output_of("move map 1 2 1 --by 1,0,0")
    expect output_of("place map", "1 0,0,0 1,1,1\n3 100,0,-6 400,12,6\n").starts_with("moved 2,")
    _ = output_of("remove map 2 3")
    expect output_of("history map").lines()
      == ["1 add 3 done", "2 move 2 done", "3 place 1 done", "4 remove 2 done"]
  })
}

test "a command that alters nothing, or is refused, leaves the history alone" with scenarios {
  with_village(() => {
    expect output_of("move map 1 --by 0,0,0") == "moved 1, re-filed 0, changed 1 page\n"
    expect output_of("place map", village) == "moved 3, re-filed 0, changed 1 page\n"
    expect output_of("add map") == "added 0, changed 0 pages\n"
    expect output_of("remove map --stdin") == "removed 0, changed 0 pages\n"
    expect run_command("remove map 1 9").exit_code == 1
    expect output_of("history map") == "1 add 3 done\n"
  })
}

test "a store from an earlier version starts with an empty history" with scenarios {
  with_village(() => {
    write_file("older/pages", saved_pages())
    expect output_of("history older") == ""
    _ = output_of("remove older 1")
    expect output_of("history older") == "1 remove 1 done\n"
  })
}

test "the store keeps 100 steps, and all of them can be undone" with scenarios {
  with_village(() => {
    for _ in 0..101 { _ = output_of("move map 1 --by 1,0,0") }
    steps = List.filled_by(100, at => "{at + 3} move 1")
    expect output_of("history map") == steps.map(step => "{step} done\n").join("")
    expect read_file_bytes("map/history.2.step") is none
    expect run_command("undo map --through 2") == failure(1, "there's no step 2 in the history")
    expect output_of("undo map --through 3")
      == steps.reversed().map(step => "undid {step}\n").join("")
    expect output_of("list map").starts_with("1 11,0,4 11.2,2.5,5\n")
    expect run_command("undo map") == failure(1, "there's nothing to undo")
  })
}

test "steps are undone and redone, until a new step drops the undone ones" with scenarios {
  with_four_steps(() => {
    expect output_of("undo map") == "undid 4 remove 2\n"
    expect output_of("undo map --through 2") == "undid 3 move 2\nundid 2 move 3\n"
    expect output_of("undo map --through 2") == ""
    expect output_of("redo map") == "redid 2 move 3\n"
    expect output_of("history map").lines()
      == ["1 add 6 done", "2 move 3 done", "3 move 2 undone", "4 remove 2 undone"]
    expect output_of("place map", "1 0,0,1 1,1,2\n5 20,0,3 21,1,4\n")
      == "moved 2, re-filed 0, changed 1 page\n"
    expect run_command("redo map --through 3") == failure(1, "there's no step 3 in the history")
    expect output_of("history map") == "1 add 6 done\n2 move 3 done\n5 place 1 done\n"
    expect output_of("list map").lines() == [
      "1 0,0,1 1,1,2", "2 5,0,1 6,1,2", "3 10,0,1 11,1,2", "4 15,0,0 16,1,1", "5 20,0,3 21,1,4",
      "6 25,0,0 26,1,1",
    ]
  })
}

test "an undo or a redo needs a kept step, and a whole number" with scenarios {
  with_village(() => {
    command = each("undo", "redo")
    for number in ["0", "2", "99999999999999999999999"] {
      expect run_command("{command} map --through {number}")
        == failure(1, "there's no step {number} in the history")
    }

    for word in ["", "-1", "1.5", "1e0", "one"] {
      expect run_command("{command} map --through={word}").exit_code == 2
    }

    if command == "undo" { _ = output_of("undo map") }
    expect run_command("{command} map") == failure(1, "there's nothing to {command}")
  })
}

test "undone steps outlast a command that alters nothing, or is refused" with scenarios {
  with_four_steps(() => {
    after = output_of("list map")
    _ = output_of("undo map --through 3")
    _ = output_of("move map 1 --by 0,0,0")
    expect run_command("remove map 1 9").exit_code == 1
    expect output_of("redo map --through 4") == "redid 3 move 2\nredid 4 remove 2\n"
    expect output_of("redo map --through 3") == "" and output_of("list map") == after
  })
}
