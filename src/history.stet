// The list of kept steps, and the rules for adding to it and moving through it.
import bytes { Bytes }

const max_steps = 100

pub type Action = add | move | place | remove

// `count` is how many objects the step altered. Its alterations are kept apart from the list, and
// `checksum` ties them to it.
pub data Step { number: Size, action: Action, count: Size, checksum: u64 }

// The steps are oldest first. The first `done_count` of them are done, and the rest are undone.
pub data History { steps: List<Step> = [], done_count: Size = 0 } where done_count <= steps.size

pub History is Bytes { is_saved = true }

pub fn History.with_step(self, action: Action, count: Size, checksum: u64) -> History {
  // Only a newer step can drop the newest, so no higher number has been used.
  number = (@steps.last()?.number else 0) + 1
  steps =
    @steps[..@done_count].last_items(max_steps - 1) + [Step { number, action, count, checksum }]
  History { done_count: steps.size, steps }
}

pub table Direction | past_tense: Str {
  undo              | "undid"
  redo              | "redid"
}

// An undo or a redo. It reverses or repeats these steps in this order, and leaves that history.
pub data Trip { direction: Direction, steps: List<Step>, history: History }

// Returns the trip over just one step, or none if there's nothing to undo or redo.
pub fn History.next_trip(self, direction: Direction) -> Trip? {
  at = match direction {
    :undo => @done_count - 1
    :redo => @done_count
  }

  if 0 <= at < @steps.size { @trip_over(direction, at) } else { none }
}

// Returns the trip to one end, or none if there are no steps.
pub fn History.longest_trip(self, direction: Direction) -> Trip? {
  if @steps.is_empty() { return none }
  @trip_over(direction, if direction == :undo { 0 } else { @steps.size - 1 })
}

// Returns none if no kept step has that number.
pub fn History.trip_through(self, direction: Direction, number: Int) -> Trip? {
  @trip_over(direction, try @steps.find_where(step => step.number == number))
}

// The trip has no steps if the one at this position is already undone, or already done.
fn History.trip_over(self, direction: Direction, at: Int) -> Trip {
  require 0 <= at < @steps.size

  done_count = match direction {
    :undo => min(at, @done_count)
    :redo => max(at + 1, @done_count)
  }

  steps = match direction {
    :undo => @steps[done_count..@done_count].reversed()
    :redo => copy @steps[@done_count..done_count]
  }

  Trip { direction, steps, history: History { steps: @steps, done_count } }
}
