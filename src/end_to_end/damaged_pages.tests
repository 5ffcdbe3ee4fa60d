// A page file that is missing, corrupt or partly out of date, and a corrupt journal.
import server/scenarios { CommandResult, run_command, write_file }
import ../page
import ./errands { Errand }
import ./machine { damage, failure, history_damage, output_of, saved_pages, state_of }
import ./stores { signs, with_road, with_village }

test "a missing or damaged store is reported" with scenarios {
  with_village(() => {
    expect run_command("list elsewhere") == failure(3, `"elsewhere/pages": no such file or folder`)
    var pages = saved_pages()
    pages[2 * page.page_size + 40] ^= 1
    write_file("map/pages", pages)
    command = each("list map", "check map", "show map 1", "move map 1 --by 1,0,0")
    expect run_command(command) == damage("page 2 is corrupt")
  })
}

test "whichever page is corrupt, a command reports it or never needed it" with scenarios {
  with_road(() => {
    command = each(
      "list map",
      "show map 100",
      "ray map --from 0,1,0 --toward 1,1,0",
      "move map 0 199 --by 0,0,9000",
      "remove map 100",
    )
    good = saved_pages()
    right_answer = CommandResult { stdout: output_of(command) }
    expect good.size == 10 * page.page_size

    number = each(0..10)
    var pages = copy good
    pages[number * page.page_size + 40] ^= 1
    write_file("map/pages", pages)
    report = damage("page {number} is corrupt")
    expect run_command("check map") == report
    result = run_command(command)
    expect result == right_answer or (result == report and saved_pages() == pages)
  })
}

test "check doesn't pass a file that's longer than a change accepts" with scenarios {
  with_village(() => {
    write_file("map/pages", saved_pages() + [0])
    expect run_command("move map 1 --by 1,0,0") == damage("page 0 is older than the file")
    expect run_command("check map") == damage("page 0 is older than the file")
  })
}

// Runs a command, and then puts one page back as it was, as a disk that lost the write would.
fn lose_write(number: Int, arguments: Str, input: Str = "") {
  at = number * page.page_size
  older = copy saved_pages()[at..at + page.page_size]
  _ = output_of(arguments, input)
  var pages = saved_pages()
  expect pages[at..at + page.page_size] != older
  pages[at..at + page.page_size].copy_from(older)
  write_file("map/pages", pages)
}

// The leaves at the two ends of the road.
const near_leaf = 7
const far_leaf = 9

test "a lost write that doubles an object is reported by a query that meets both" with scenarios {
  with_road(() => {
    lose_write(near_leaf, "move map 5 --by 90000,0,0")
    query = each(
      "list map",
      "ray map --from -5,1,0.5 --toward 0,1,0.5",
      "view map --from -5,1,0 --toward 0,1,0 --far 100000",
    )
    expect run_command(query) == damage("object 5 is filed twice")
  })
}

test "a change doesn't cut the file down to the size that an older header gives" with scenarios {
  with_road(() => {
    lose_write(0, "add map", signs(1000, 60, 3))
    before = saved_pages()
    expect run_command("move map 199 --by 1,0,0") == damage("page 0 is older than the file")
    expect saved_pages() == before and output_of("list map").lines().size == 260
  })
}

test "check reports any one lost write of a move that re-files an object" with scenarios {
  (number, problem) = each(
    (1, "object 5 is outside the root"),
    (5, "the index disagrees with the octree"),
    (near_leaf, "the index disagrees with the octree"),
    (far_leaf, "the index disagrees with the octree"),
  )
  with_road(() => {
    lose_write(number, "move map 5 --by 90000,0,0")
    expect run_command("check map") == damage(problem)
  })
}

// The next two show where README.md says that the rule about damage stops.
test "a query can't tell an older leaf from the latest" with scenarios {
  with_village(() => {
    before = output_of("list map")
    lose_write(2, "move map 1 --by 90000,0,0")
    expect output_of("list map") == before
    expect run_command("check map") == damage("the index disagrees with the octree")
  })
}

test "check notices a nudge whose write was lost, but only while its step is kept" with scenarios {
  with_road(() => {
    before = saved_pages()
    lose_write(near_leaf, "move map 5 --by 1,0,0")
    expect run_command("check map") == history_damage("object 5 isn't as the steps expect")
    _ = output_of("forget map")
    expect saved_pages() == before and output_of("check map").starts_with("objects: 200\n")
  })
}

test "a corrupt journal stops every command, until it's moved away" with scenarios {
  errand = each(Errand.all)
  with_road(() => {
    before = state_of("map")
    write_file("map/journal", "rubbish")
    expect run_command(errand.arguments("map"), input: errand.input)
      == damage("the journal is corrupt")
    scenarios.remove_file("map/journal")
    expect state_of("map") == before
  })
}
