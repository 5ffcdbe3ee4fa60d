// Adding, moving, placing and removing objects.
import server/scenarios { CommandResult, read_file_bytes, run_command }
import ../main { on_new_machine }
import ./machine { failure, files_in, output_of }
import ./stores { reshaped, six_boxes, village, with_five_boxes, with_road, with_village }

test "init prints nothing, and add says how many objects and pages it changed" with scenarios {
  (objects, count) = each((village, 3), (six_boxes, 6))
  on_new_machine(() => {
    expect run_command("init map") == CommandResult {}
    expect output_of("add map", objects) == "added {count}, changed 3 pages\n"
  })
}

test "objects are moved, placed and removed" with scenarios {
  with_village(() => {
    expect output_of("move map 1 2 --by -0.5,0,2") == "moved 2, re-filed 0, changed 1 page\n"
    expect output_of("place map", "2 5000,0,0 5012,9,20\n")
      == "moved 1, re-filed 1, changed 3 pages\n"
    expect output_of("remove map 3") == "removed 1, changed 2 pages\n"
    expect output_of("list map") == "1 9.5,0,6 9.7,2.5,7\n2 5000,0,0 5012,9,20\n"
  })
}

test "a group is placed as it was given" with scenarios {
  with_road(() => {
    expect output_of("place map", reshaped).starts_with("moved 4, re-filed 2,")
    listed = output_of("list map").lines().map(line => "{line}")
    expect listed.size == 200 and [0, 70, 130, 199].map(id => "{listed[id]}\n").join("") == reshaped
  })
}

test "a refused command changes nothing" with scenarios {
  with_village(() => {
    before = read_file_bytes("map/pages")
    expect run_command("move map 1 9 --by 1,0,0") == failure(1, "there's no object 9")
    expect run_command("move map 1 3 --by 9999700,0,0")
      == failure(1, "object 3 would leave the map")
    expect run_command("add map", input: village) == failure(1, "there's already an object 1")
    expect run_command("place map", input: "1 0,0,0 1,1,1\n1 0,0,0 2,2,2\n")
      == failure(1, "object 1 is given twice")
    expect run_command("add map", input: "4 0,0,0 1,1,1\n\n5 2,0,0 1,1,1\n")
      == failure(1, "line 3: the first corner has to be the lower one on every axis")
    expect run_command("remove map") == failure(2, "name the objects by their ids, or pass --stdin")
    expect run_command("move map 1 --by 1,0").exit_code == 2
    expect run_command("init map") == failure(3, `"map/pages": it already exists`)
    expect read_file_bytes("map/pages") == before
  })
}

test "a group is refused whole, even if only its last object is at fault" with scenarios {
  with_five_boxes(() => {
    before = files_in("map")
    expect run_command("add map", input: "7 0,0,0 1,1,1\n3 0,0,0 1,1,1\n")
      == failure(1, "there's already an object 3")
    expect run_command("move map 1 5 --by 9999980,0,0")
      == failure(1, "object 5 would leave the map")
    expect files_in("map") == before
  })
}

test "a move up to the loose bounds changes one page, and a millimetre more re-files"
    with scenarios {
  with_five_boxes(() => {
    expect output_of("move map 5 --by 17.23,0,0") == "moved 1, re-filed 0, changed 1 page\n"
    expect output_of("show map 5").lines() == [
      "5 37.23,0,3 38.23,1,4",
      "cube side: 32.768",
      "loose bounds: -27.306,-27.306,-27.306 38.23,38.23,38.23",
    ]
    expect output_of("move map 5 --by 0.001,0,0") == "moved 1, re-filed 1, changed 2 pages\n"
    expect output_of("check map").lines()
      == ["objects: 5", "occupied cubes: 2", "pages: 4 (0 free)", "root side: 131.072"]
  })
}
