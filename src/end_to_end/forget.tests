// Dropping the whole history, or just its old steps.
import server/scenarios { read_file_bytes, run_command }
import ./machine { failure, files_in, leave_journal, output_of, saved_pages, steps_with_files }
import ./stores { with_four_steps, with_gap_in_steps, with_village }

test "forget leaves the objects alone, frees the steps and starts the numbers again"
    with scenarios {
  with_village(() => {
    _ = output_of("remove map 1")
    before = saved_pages()
    expect output_of("forget map") == "" and output_of("history map") == ""
    expect saved_pages() == before and read_file_bytes("map/history.2.step") is none
    _ = output_of("remove map 2")
    expect output_of("history map") == "1 remove 1 done\n"
  })
}

test "the old steps are forgotten, and through the newest the numbers start again" with scenarios {
  with_gap_in_steps(() => {
    expect run_command("forget map --through 3") == failure(1, "there's no step 3 in the history")
    expect output_of("forget map --through 2") == ""
    expect output_of("history map") == "5 place 1 undone\n"
    expect output_of("redo map") == "redid 5 place 1\n"
    expect output_of("forget map --through 5") == ""
    expect output_of("remove map 6") == "removed 1, changed 2 pages\n"
    expect output_of("history map") == "1 remove 1 done\n"
  })
}

test "forgetting old steps frees their files, and leaves the pages and the later steps alone"
    with scenarios {
  with_four_steps(() => {
    latest = output_of("list map")
    _ = output_of("undo map --through 3")
    earliest = output_of("list map")
    _ = output_of("redo map")
    before = saved_pages()

    expect output_of("forget map --through 2") == ""
    expect saved_pages() == before and steps_with_files() == [3, 4]
    expect output_of("history map") == "3 move 2 done\n4 remove 2 undone\n"
    expect output_of("undo map") == "undid 3 move 2\n" and output_of("list map") == earliest
    expect run_command("undo map") == failure(1, "there's nothing to undo")
    expect output_of("redo map --through 4") == "redid 3 move 2\nredid 4 remove 2\n"
    expect output_of("list map") == latest
    _ = output_of("remove map 1")
    expect output_of("history map") == "3 move 2 done\n4 remove 2 done\n5 remove 1 done\n"
  })
}

test "forgetting through the newest step is a plain forget, even if it's undone" with scenarios {
  with_four_steps(() => {
    _ = output_of("undo map --through 3")
    expect output_of("forget map --through 4") == ""
    forgotten = files_in("map")
    _ = output_of("forget map")
    expect files_in("map") == forgotten and steps_with_files() == []
  })
}

test "forget needs a kept step, and a whole number" with scenarios {
  with_gap_in_steps(() => {
    _ = output_of("forget map --through 1")
    before = files_in("map")
    for number in ["0", "1", "4", "6", "99999999999999999999999"] {
      expect run_command("forget map --through {number}")
        == failure(1, "there's no step {number} in the history")
    }

    for option in ["", "=", "=-1", "=1.5", "=2e0", "=two"] {
      expect run_command("forget map --through{option}").exit_code == 2
    }

    expect files_in("map") == before
  })
}

// Step 4 alters other objects than step 3 does, so a redo couldn't tell that 3 had been skipped.
test "an undone step isn't forgotten while a later one could be redone" with scenarios {
  with_four_steps(() => {
    _ = output_of("undo map --through 3")
    before = files_in("map")
    expect run_command("forget map --through 3") == failure(
      1,
      "step 3 is undone, and the later steps can't be redone without it. "
        + "Redo it first, or forget through a step that's done, or through the newest",
    )
    expect files_in("map") == before

    _ = output_of("redo map")
    _ = output_of("forget map --through 3")
    expect output_of("history map") == "4 remove 2 undone\n"
  })
}

test "a change that's only in the journal is finished before old steps are forgotten"
    with scenarios {
  with_four_steps(() => {
    leave_journal("remove map 1")
    objects = output_of("list map")
    expect output_of("forget map --through 4") == "" and steps_with_files() == [5]
    expect output_of("list map") == objects and output_of("undo map") == "undid 5 remove 1\n"
  })
}

test "steps that are forgotten only in the journal are gone, and the next change frees them"
    with scenarios {
  with_four_steps(() => {
    leave_journal("forget map --through 2")
    expect output_of("history map") == "3 move 2 done\n4 remove 2 done\n"
    expect run_command("undo map --through 2") == failure(1, "there's no step 2 in the history")
    expect steps_with_files() == [3, 4]
  })
}
