// Making a store in a folder that already has files.
import file_details
import server/scenarios { CommandResult, read_file_bytes, run_command, write_file }
import ../main { on_new_machine }
import ./machine { failure, files_in, on_disk, output_of }
import ./stores { with_village }

test "init refuses a folder that has a CAD model named like a step" with scenarios {
  on_new_machine(() => {
    write_file("cad/history.2024.step", "my model\n")
    before = files_in("cad")
    expect run_command("init cad") == failure(3, `"cad/history.2024.step": it already exists`)
    expect files_in("cad") == before
  })
}

table Belonging | file: Str                           | is_in_the_way: Bool {
  step          | "history.1.step"                    | true
  step_zero     | "history.0.step"                    | true
  padded_step   | "history.007.step"                  | true
  huge_step     | "history.99999999999999999999.step" | true
  index         | "history.index"                     | true
  journal       | "journal"                           | true
  pages         | "pages"                             | true
  unnumbered    | "history.step"                      | false
  blank_number  | "history..step"                     | false
  negative      | "history.-1.step"                   | false
  worded        | "history.v2.step"                   | false
  set_aside     | "history.1.step.bak"                | false
}

test "init leaves every file as it was, and refuses just the names that a store keeps"
    with scenarios {
  belongings = [each(Belonging.all), each(Belonging.all)]
  contents = each("", "mine\n")
  on_new_machine(() => {
    for belonging in belongings { write_file("map/{belonging.file}", contents) }
    before = files_in("map")
    result = run_command("init map")

    obstacles = belongings.filter(belonging => belonging.is_in_the_way)
    if obstacles.is_empty() {
      expect result == CommandResult {} and before.all(file => files_in("map").has(file))
    } else {
      expect obstacles.any(found => result == failure(3, "\"map/{found.file}\": it already exists"))
      expect files_in("map") == before
    }
  })
}

test "init names a whole store by its journal or its pages, and any other by its history"
    with scenarios {
  // Each list starts with the name that's reported.
  names = each<List<Text>>(
    ["journal", "pages", "history.index", "history.1.step"],
    ["pages", "history.index", "history.1.step"],
    ["history.index", "history.1.step", "journal"],
    ["history.1.step", "journal"],
  )
  on_new_machine(() => {
    for name in names { write_file("map/{name}", "mine\n") }
    expect run_command("init map") == failure(3, "\"map/{names[0]}\": it already exists")
  })
}

test "the only index that init accepts is the one that an interrupted init leaves" with scenarios {
  with_village(() => {
    _ = output_of("init new")
    scenarios.remove_file("new/pages")
    empty = read_file_bytes("new/history.index") else panic("init made this file")
    write_file("used/history.index", read_file_bytes("map/history.index") else panic("so did add"))
    write_file("longer/history.index", empty + [0])
    write_file("folder/history.index/mine", "")
    write_file("link/mine", empty)
    on_disk(() => file_details.make_symlink("mine", "link/history.index"))

    for map in ["used", "longer", "folder", "link"] {
      expect run_command("init {map}") == failure(3, "\"{map}/history.index\": it already exists")
    }

    expect output_of("init new") == "" and output_of("check new").starts_with("objects: 0\n")
  })
}
