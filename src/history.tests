fn of_length(count: Int) -> History {
  var history = History {}
  for _ in 0..count { history = history.with_step(:move, 1, 0) }
  history
}

fn numbers(steps: [Step]) -> List<Int> { steps.map(step => Int(step.number)) }

test "an undo goes newest first, and a redo oldest first" {
  back = try of_length(4).trip_through(:undo, 2)
  expect numbers(back.steps) == [4, 3, 2] and back.history.done_count == 1
  forth = try back.history.trip_through(:redo, 3)
  expect numbers(forth.steps) == [2, 3] and forth.history.done_count == 3
  expect numbers((try forth.history.next_trip(:undo)).steps) == [3]
  expect numbers((try forth.history.next_trip(:redo)).steps) == [4]
}

test "a trip through a step that's already in that state changes nothing" {
  history = (try of_length(4).trip_through(:undo, 3)).history
  (direction, number) = each((Direction.redo, 1), (:redo, 2), (:undo, 3), (:undo, 4))
  expect history.trip_through(direction, number) == Trip { direction, steps: [], history }
}

test "there's no trip past either end, or through a step that isn't kept" {
  expect History {}.next_trip(each(Direction.all)) is none
  expect of_length(2).next_trip(:redo) is none
  expect (try of_length(1).next_trip(:undo)).history.next_trip(:undo) is none
  expect of_length(2).trip_through(each(Direction.all), each(0, 3)) is none
}

test "a new step drops the undone ones, and doesn't take their numbers" {
  (first_undone, kept) = each((1, List.filled(1, 4)), (2, [1, 4]), (3, [1, 2, 4]))
  history = (try of_length(3).trip_through(:undo, first_undone)).history.with_step(:add, 1, 0)
  expect numbers(history.steps) == kept and history.done_count == kept.size
}

test "the oldest step is dropped only when there would be 101" {
  expect numbers(of_length(100).steps) == List.filled_by(100, at => at + 1)
  expect numbers(of_length(101).steps) == List.filled_by(100, at => at + 2)
  undone = (try of_length(100).next_trip(:undo)).history
  expect numbers(undone.with_step(:add, 1, 0).steps) == List.filled_by(99, at => at + 1) + [101]
}

// Steps 1 and 2 are done, and 4 and 5 are undone.
fn with_gap() -> History {
  steps = [1, 2, 4, 5].map(number => Step { number, action: :move, count: number, checksum: 0 })
  History { steps, done_count: 2 }
}

test "forgetting through a done step keeps the later ones, and their numbering goes on" {
  dropped = each(1, 2)
  rest = try with_gap().without_steps_through(dropped)
  expect rest.steps == with_gap().steps[dropped..] and rest.done_count == 2 - dropped
  expect rest.with_step(:add, 1, 0).steps.last()?.number == 6
}

test "forgetting through the newest step leaves nothing, whether it's done or undone" {
  expect each(of_length(5), with_gap()).without_steps_through(5) == History {}
}

test "there's no forgetting through a step that isn't kept, or one that a redo needs" {
  expect History {}.without_steps_through(1) is none
  expect with_gap().without_steps_through(each(0, 3, 6)) is none
  expect with_gap().without_steps_through(4) fails NeededForRedo { number: 4 }
}
