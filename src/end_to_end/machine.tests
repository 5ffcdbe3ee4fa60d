// Helpers for running commands on the simulated machine, and for looking at its disk.
import io
import system
import server/scenarios { CommandResult, read_file_bytes, run_command, write_file }

pub fn output_of(arguments: Str, input: Str = "") -> Text {
  result = run_command(arguments, input: input)
  expect result.exit_code == 0 and result.stderr == ""
  result.stdout
}

pub fn ids_in(listing: Str) -> List<Text> { listing.lines().map(line => "{line.cut(' ').0}") }

// These show everything about a store that a command can change.
pub fn state_queries(map: Str = "map") -> List<Text> {
  ["list", "check", "history"].map(query => "{query} {map}")
}

pub fn state_of(map: Str) -> List<Text> { state_queries(map).map(query => output_of(query)) }

pub fn failure(exit_code: u8, message: Str) -> CommandResult {
  CommandResult { exit_code, stderr: "scenery: {message}\n" }
}

pub fn damage(problem: Str) -> CommandResult { failure(3, "the store is damaged: {problem}") }

pub fn history_damage(problem: Str) -> CommandResult {
  advice = "Use `scenery forget` to drop the history and keep the objects"
  failure(3, "the history is damaged: {problem}. {advice}")
}

pub fn done_step_damage(number: Int, problem: Str) -> CommandResult {
  failure(
    3,
    "the history is damaged: step {number} is {problem}. Use `scenery forget --through {number}` "
      + "to drop it and any earlier steps. That keeps the objects and any later steps",
  )
}

// Uses the machine's files, as another program would.
pub fn on_disk<T>(action: fn() -> T) -> T { scenarios.main_host().run_function(action) }

// Returns each name in the folder, with its contents if it's a file.
pub fn files_in(folder: Str) -> List<(Text, List<u8>?)> {
  on_disk(() => io.list_names(system.any_path(folder)))
    .map(name => (name, read_file_bytes("{folder}/{name}")))
}

pub fn saved_pages() -> List<u8> {
  read_file_bytes("map/pages") else panic("init made this file")
}

pub fn steps_with_files() -> List<Int> {
  files_in("map")
    .filter_map(((name, _)) => name.trim_prefix("history.").trim_suffix(".step").to_int())
    .sorted()
}

pub fn copy_store(from: Str, to: Str) {
  for (name, contents) in files_in(from) {
    write_file("{to}/{name}", contents else panic("a store has only files"))
  }
}

pub fn leave_room(free_bytes: Int) {
  scenarios.main_host().edit_disk(disk => disk.free_bytes = free_bytes)
}

// Runs a change that stops after the two syncs that save its journal.
pub fn leave_journal(arguments: Str, input: Str = "") {
  scenarios.main_host().edit_disk(disk => disk.syncs_before_failure = 2)
  expect run_command(arguments, input: input).stderr.contains("the change is safe in the journal")
  scenarios.main_host().edit_disk(disk => disk.syncs_before_failure = none)
}
