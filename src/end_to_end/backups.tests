// Copying a backup over a store.
import server/scenarios { read_file_bytes, run_command }
import ./machine { copy_store, failure, leave_journal, output_of, saved_pages }
import ./stores { signs, with_store, with_village }

test "a backup has its history, and hides later steps when it's copied back" with scenarios {
  with_village(() => {
    copy_store("map", "backup")
    _ = output_of("remove map 1")
    _ = output_of("remove map 2")
    copy_store("backup", "map")
    expect output_of("undo {each("backup", "map")}") == "undid 1 add 3\n"
    _ = output_of("add map", signs(9, 1, 0))
    expect read_file_bytes("map/history.3.step") is none
    expect output_of("undo map") == "undid 2 add 1\n"
  })
}

const foreign_journal =
  "the journal doesn't belong to this page file, so move the journal away if a backup was restored"

test "no command mixes a restored backup with the journal of later work" with scenarios {
  road = signs(1, 2000, 10)
  with_store(road, () => {
    backup = saved_pages()
    copy_store("map", "backup")
    _ = output_of("move map --stdin --by 0,0,1", road)
    leave_journal("move map 1000 --by 0,1,0")
    left = read_file_bytes("map/journal")
    copy_store("backup", "map")

    for command in [
      "list map",
      "show map 1",
      "view map --from 0,1,0 --toward 1,1,0",
      "ray map --from 0,1,0 --toward 1,1,0",
      "check map",
      "history map",
      "add map",
      "move map 1 --by 1,0,0",
      "place map",
      "remove map 1",
      "undo map",
      "redo map",
      "forget map",
      "forget map --through 1",
    ] {
      expect run_command(command) == failure(3, foreign_journal)
      expect saved_pages() == backup and read_file_bytes("map/journal") == left
    }

    scenarios.remove_file("map/journal")
    expect output_of("list map") == road and output_of("check map").starts_with("objects: 2000\n")
  })
}
