// What `show`, `check`, `list`, `view` and `ray` print about a sound store.
import server/scenarios { run_command }
import ./machine { ids_in, output_of }
import ./stores { with_five_boxes, with_store, with_village }

test "show and check say how objects are filed" with scenarios {
  with_village(() => {
    expect output_of("show map 1").lines() == [
      "1 10,0,4 10.2,2.5,5",
      "cube side: 32.768",
      "loose bounds: -27.306,-27.306,-27.306 38.23,38.23,38.23",
    ]
    expect output_of("check map").lines()
      == ["objects: 3", "occupied cubes: 3", "pages: 4 (0 free)", "root side: 1048.576"]
  })
}

test "a ray lists what it meets, nearest first" with scenarios {
  with_village(() => {
    expect output_of("ray map --from 500,1,4.5 --toward 499,1,4.5").lines()
      == ["3 100,0,-6 400,12,6 100", "1 10,0,4 10.2,2.5,5 489.8"]
    expect output_of("ray map --from 500,1,4.5 --toward 501,1,4.5") == ""
    expect run_command("ray map --from 1,2,3 --toward 1,2,3").exit_code == 2
  })
}

test "a ray lists the boxes that it grazes, and a view those that its ends cut" with scenarios {
  with_five_boxes(() => {
    expect output_of("ray map --from 30,0.5,1 --toward 29,0.5,1").lines()
      == ["4 15,0,0 16,1,1 14", "3 10,0,1 11,1,2 19", "2 5,0,1 6,1,2 24", "1 0,0,1 1,1,2 29"]
    expect output_of("view map --from 0,0.5,1.5 --toward 1,0.5,1.5 --near 2 --far 10")
      == "2 5,0,1 6,1,2\n3 10,0,1 11,1,2\n"
  })
}

// The ids are in order, and the pages hold these in another: by cube, and then as signed numbers.
const gantry = """
  4 10,0,0 400,2,1
  5 10,0,0 11,2,1
  9223372036854775807 9,0,0 11,2,1
  9223372036854775808 10,0,0 11,2,1
  18446744073709551615 10,0,0 90,2,1

  """

test "list and view print in order of id, however large" with scenarios {
  with_store(gantry, () => {
    expect output_of(each("list map", "view map --from 0,1,0 --toward 1,1,0")) == gantry
  })
}

test "boxes that are equally near along a ray come in order of id" with scenarios {
  with_store(gantry, () => {
    expect output_of("ray map --from 0,1,0.5 --toward 1,1,0.5").lines() == [
      "9223372036854775807 9,0,0 11,2,1 9",
      "4 10,0,0 400,2,1 10",
      "5 10,0,0 11,2,1 10",
      "9223372036854775808 10,0,0 11,2,1 10",
      "18446744073709551615 10,0,0 90,2,1 10",
    ]

    // This one starts inside all of them.
    expect ids_in(output_of("ray map --from 10.5,1,0.5 --toward 0,0,0")) == ids_in(gantry)
  })
}

test "a view lists what's at least partly in it" with scenarios {
  with_village(() => {
    view = "view map --from 0,2,0 --toward 1,2,0"
    expect output_of(view) == output_of("list map")
    expect ids_in(output_of("{view} --far 99.999")) == ["1", "2"]
    expect ids_in(output_of("{view} --near 11 --far 100")) == ["2", "3"]
    expect ids_in(output_of("{view} --fov 10")) == ["3"]
    expect ids_in(output_of("{view} --fov 10 --aspect 4")) == ["2", "3"]
    expect output_of("{view} --fov 179 --aspect 100 --near 0 --far 100000000")
      == output_of("list map")

    bad = each(
      "--fov 0",
      "--fov 179.001",
      "--fov 180",
      "--fov nan",
      "--aspect 0",
      "--aspect 100.001",
      "--near -1",
      "--near 5 --far 5",
      "--far 100000001",
    )
    expect run_command("{view} {bad}").exit_code == 2
  })
}

test "by default, a view is 60 degrees high, 16 by 9, and from 0.1 to 1,000 m deep" with scenarios {
  // Each odd point is just inside a face, and the next is just outside it.
  spots = [
    "100,57.7,0", "100,57.8,0", "100,0,102.6", "100,0,102.7", "0.1,0,0", "0.099,0,0", "1000,0,0",
    "1000.001,0,0",
  ]
  with_store(List.filled_by(8, at => "{at + 1} {spots[at]} {spots[at]}\n").join(""), () => {
    expect ids_in(output_of("view map --from 0,0,0 --toward 1,0,0")) == ["1", "3", "5", "7"]
  })
}
