// The stores that the end-to-end tests start from. Each is in the folder "map".
import ../main { on_new_machine }
import ./machine { output_of }

pub fn with_store(objects: Str, scene: fn()) {
  on_new_machine(() => {
    _ = output_of("init map")
    _ = output_of("add map", objects)
    scene()
  })
}

pub const village = """
  # a sign, a barn and a bridge
  1 10,0,4 10.2,2.5,5
  2 40,0,-30 60,9,-18
  3 100,0,-6 400,12,6

  """

pub fn with_village(scene: fn()) { with_store(village, scene) }

// Returns lines for signs that stand `spacing` metres apart.
pub fn signs(first_id: Int, count: Int, spacing: Int) -> Text {
  List
    .filled_by(count, at => "{first_id + at} {at * spacing},0,0 {at * spacing + 1},2,1\n")
    .join("")
}

// The signs fill several pages of both trees.
pub fn with_road(scene: fn()) { with_store(signs(0, 200, 50), scene) }

// New boxes for signs on different pages of the road. The first grows in its cube, the second
// turns, the third grows out of its cube, and the last goes far enough to grow the root.
pub const reshaped = """
  0 0,0,0 3,6,3
  70 3500,0,0 3500.2,2,1.4
  130 6500,0,0 6900,12,20
  199 9950,0,90000 9951,2,90001

  """

pub const six_boxes: Text =
  List.filled_by(6, at => "{at + 1} {5 * at},0,0 {5 * at + 1},1,1\n").join("")

pub fn with_four_steps(scene: fn()) {
  with_store(six_boxes, () => {
    _ = output_of("move map 1 2 3 --by 0,0,1")
    _ = output_of("move map 1 4 --by 0,2,0")
    _ = output_of("remove map 5 6")
    scene()
  })
}

// Leaves steps 1 and 2 done, and step 5 undone.
pub fn with_gap_in_steps(scene: fn()) {
  with_four_steps(() => {
    _ = output_of("undo map --through 3")
    _ = output_of("place map", "1 0,0,1 1,1,2\n5 20,0,3 21,1,4\n")
    expect output_of("undo map") == "undid 5 place 1\n"
    scene()
  })
}

// Five of the six boxes, after some work on them.
pub fn with_five_boxes(scene: fn()) {
  with_store(six_boxes, () => {
    _ = output_of("move map 1 2 3 --by 0,0,1")
    _ = output_of("place map", "5 20,0,3 21,1,4\n")
    _ = output_of("remove map 6")
    scene()
  })
}
