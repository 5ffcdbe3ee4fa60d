// Commands for the tests to disturb while they run, with another command or by moving the store.
import ./stores { reshaped }

// A store needs signs with these ids, as the road has, and one step done and one undone.
pub const errand_ids: List<Int> = [0, 70, 100, 130, 150, 199]

pub table Errand | command: Str | options: Str = ""       | input: Str = "" {
  add            | "add"        | ""                      | "200 0,0,0 1,2,1\n201 9000,0,0 9001,2,1\n"
  nudge          | "move"       | "0 199 --by 1,0,0"
  carry          | "move"       | "--stdin --by 0,0,9000" | "0 100\n"
  place          | "place"      | ""                      | reshaped
  remove         | "remove"     | "--stdin"               | "0 150\n"
  undo           | "undo"
  undo_all       | "undo"       | "--through 1"
  redo           | "redo"
  forget         | "forget"
  forget_old     | "forget"     | "--through 1"
  list           | "list"
  ray            | "ray"        | "--from -5,1,0.5 --toward 0,1,0.5"
  history        | "history"
  check          | "check"
}

pub fn Errand.arguments(self, map: Str) -> Text { "{@command} {map} {@options}" }
