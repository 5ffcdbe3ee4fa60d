// Reading objects and selections from standard input.
import server/scenarios { CommandResult, run_command }
import ../main { on_new_machine }
import ./machine { failure, files_in, ids_in, output_of, saved_pages }
import ./stores { signs, six_boxes, with_gap_in_steps, with_store, with_village }

test "a listing can be used as a selection, even if it's empty" with scenarios {
  with_village(() => {
    listing = output_of("list map")
    expect output_of("move map --stdin --by 1,0,0", listing)
      == "moved 3, re-filed 0, changed 1 page\n"
    expect output_of("remove map --stdin", "") == "removed 0, changed 0 pages\n"
    expect output_of("remove map --stdin", listing) == "removed 3, changed 2 pages\n"
    expect output_of("list map") == ""
  })
}

test "a ray's lines can't be added or placed, since they end with a distance" with scenarios {
  with_village(() => {
    hits = output_of("ray map --from 0,1,4 --toward 1,1,4")
    expect run_command(each("add map", "place map"), input: hits)
      == failure(1, "line 1: expected an id and two corners, as in: 7 0,0,0 1.5,3,0.2")
  })
}

test "ids on the command line and on standard input make one set" with scenarios {
  with_village(() => {
    expect output_of("move map 1 2 --stdin --by 0,1,0", "3\n1\n3\n").starts_with("moved 3,")
    expect output_of("list map").lines()
      == ["1 10,1,4 10.2,3.5,5", "2 40,1,-30 60,10,-18", "3 100,1,-6 400,13,6"]
    expect output_of("remove map 1 3 1 --stdin", "3\n").starts_with("removed 2,")
    expect ids_in(output_of("list map")) == ["2"]
  })
}

test "all the ids on one line are selected" with scenarios {
  with_village(() => {
    expect output_of("move map --stdin --by 0,0,1", "1 2 3\n")
      == "moved 3, re-filed 0, changed 1 page\n"
    expect output_of("list map").lines()
      == ["1 10,0,5 10.2,2.5,6", "2 40,0,-29 60,9,-17", "3 100,0,-5 400,12,7"]
  })
}

test "lines of ids and saved listings select, and a bad line or id refuses them all"
    with scenarios {
  with_store(six_boxes, () => {
    expect output_of("move map --stdin --by 0,0,1", "1 2 3\n")
      == "moved 3, re-filed 0, changed 1 page\n"
    saved = "# saved before the move\n1 0,0,0 1,1,1 2\n\n4 15,0,0 16,1,1\n"
    expect output_of("move map --stdin --by 0,2,0", saved)
      == "moved 2, re-filed 0, changed 1 page\n"
    expect run_command("remove map --stdin", input: "4\n1 2,3\n")
      == failure(1, "line 2: expected only ids, or one object as list, view or ray prints it")
    expect run_command("move map --stdin --by 1,0,0", input: "1 2 99\n")
      == failure(1, "there's no object 99")
    expect output_of("remove map --stdin", "5\t6  5\n") == "removed 2, changed 2 pages\n"
    expect output_of("list map").lines()
      == ["1 0,2,1 1,3,2", "2 5,0,1 6,1,2", "3 10,0,1 11,1,2", "4 15,2,0 16,3,1"]
    expect output_of("history map").lines().size == 4
  })
}

type SignId = Int where 0 <= it < 12

// The parts of a selection. No sign has the box that's listed here.
type Line =
  | ids(List<SignId>)
  | listed(SignId, distance: u8?)
  | comment(SignId)
  | bad_ids(List<SignId>, Stray, List<SignId>)
  | two_listed(SignId, SignId)
  | ids_after_hit(SignId, distance: u8, SignId)

table Stray | word: Str {
  name      | "barn"
  pair      | "2,3"
  corner    | "1,2,3"
  range     | "2-4"
  length    | "2.5"
  negative  | "-2"
  remark    | "#2"
  too_large | "18446744073709551616"
}

table Gap | spaces: Str {
  space   | " "
  tab     | "\t"
  wide    | " \t  "
}

fn id_words(ids: [SignId]) -> Text { ids.map(id => "{id} ").join("") }

fn Line.written(self) -> Text {
  match self {
    :ids(ids) => id_words(ids)
    :listed(id, none) => "{id} 1,2,3 4,5,6"
    :listed(id, some(distance)) => "{id} 1,2,3 4,5,6 {distance}"
    :comment(id) => "# {id}"
    :bad_ids(first, stray, rest) => "{id_words(first)}{stray.word} {id_words(rest)}"
    :two_listed(first, second) => "{first} 1,2,3 4,5,6 {second} 1,2,3 4,5,6"
    :ids_after_hit(first, distance, second) => "{first} 1,2,3 4,5,6 {distance} {second}"
  }
}

// Returns none if the line has to be refused.
fn Line.selected(self) -> List<SignId>? {
  match self {
    :ids(ids) => ids
    :listed(id, _) => [id]
    :comment(_) | :bad_ids([], :remark, _) => []
    :bad_ids(..) | :two_listed(..) | :ids_after_hit(..) => none
  }
}

type Lines = List<Line> where it.size <= 4

test "a command acts on just the ids that were selected, or refuses and changes nothing" (
  lines: Lines,
  gap: Gap,
  removes: Bool,
) with scenarios {
  with_store(signs(0, 12, 50), () => {
    before = saved_pages()
    result = run_command(
      if removes { "remove map --stdin" } else { "move map --stdin --by 0,0,1" },
      input: lines.map(line => line.written().replace(" ", gap.spaces) + "\n").join(""),
    )

    if lines.find_where(line => line.selected() is none) is some(at) {
      expect result.exit_code == 1 and result.stderr.starts_with("scenery: line {at + 1}: ")
      expect result.stdout == "" and saved_pages() == before
      return
    }

    expect result.exit_code == 0
    selected = lines.filter_map(line => line.selected()).flat_map(ids => ids)
    listing = output_of("list map")
    for id, sign in signs(0, 12, 50).lines() {
      expect listing.lines().has(sign) == not selected.has(id)
    }
  })
}

fn cut_short(line_number: Int) -> CommandResult {
  failure(1, "line {line_number}: it lacks a newline, so the input may be cut short")
}

test "a listing that's cut within an id or a corner is refused" with scenarios {
  with_gap_in_steps(() => {
    before = files_in("map")
    expect run_command("remove map --stdin", input: "4 15,0,0 16,1,1\n5") == cut_short(2)
    expect run_command("place map", input: "1 0,0,0 10,10,1") == cut_short(1)
    expect files_in("map") == before
    expect output_of("move map --stdin --by 0,1,0", "1 4\r\n5\r\n")
      == "moved 3, re-filed 0, changed 1 page\n"
  })
}

const readers_of_input: List<Text> = [
  "add map",
  "place map",
  "move map 3 --stdin --by 1,0,0",
  "remove map 3 --stdin",
]

test "wherever input is cut within a line, nothing changes" with scenarios {
  command = each(readers_of_input)
  whole = "\u{feff}1 0,0,0 10,10,12\r\n \t\n# stodola u řeky\n\r\n2 0,0,0 1,1,2.25 \n".bytes
  input = whole[..each(0..=whole.size)]
  with_village(() => {
    if command == "add map" { _ = output_of("remove map 1 2") }
    before = files_in("map")
    result = run_command(command, input: input)
    if input.is_empty() or input.ends_with("\n") {
      expect result.exit_code == 0
    } else {
      expect result == cut_short(input.count(byte => byte == '\n') + 1)
        and files_in("map") == before
    }
  })
}

test "a line that's refused is reported before a later cut" with scenarios {
  with_village(() => {
    result = run_command(each(readers_of_input), input: "\nbarn\n1")
    expect result.exit_code == 1 and result.stderr.starts_with("scenery: line 2: ")
    expect not result.stderr.contains("newline")
  })
}

test "with no store, a bad line or no selection is still what's reported" with scenarios {
  on_new_machine(() => {
    expect run_command("add map", input: "barn\n").exit_code == 1
    expect run_command("remove map").exit_code == 2
    expect run_command("remove map 1") == failure(3, `"map/pages": no such file or folder`)
  })
}
