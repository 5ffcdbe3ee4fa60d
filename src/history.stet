// The list of kept steps, and the rules for adding to it, cutting it short and moving through it.
import bytes { Bytes }

const max_steps = 100

pub type Action = add | move | place | remove

// `count` is how many objects the step altered. Its alterations are kept apart from the list, and
// `checksum` ties them to it.
pub data Step { number: Size, action: Action, count: Size, checksum: u64 }

// The steps are oldest first. The first `done_count` of them are done, and the rest are undone.
pub data History { steps: List<Step> = [], done_count: Size = 0 } where done_count <= steps.size

pub History is Bytes { is_saved = true }

spec fn History.is_in_order(self) -> Bool {
  every later in 0..@steps.size {
    every earlier in 0..later { @steps[earlier].number < @steps[later].number }
  }
}

pub fn History.with_step(self, action: Action, count: Size, checksum: u64) -> History {
  claim result.done_count == result.steps.size and result.steps.size == min(@done_count + 1, 100)
  claim every back in 1..result.steps.size {
    result.steps[result.steps.size - 1 - back] == @steps[@done_count - back]
  }

  // The new step never takes the number of an undone step that it drops.
  claim if @is_in_order() {
    result.is_in_order()
      and result.steps.last() is some(added)
      and every step in @steps { step.number < added.number }
  }

  // Only a newer step can drop the newest, so no higher number has been used.
  number = (@steps.last()?.number else 0) + 1
  steps =
    @steps[..@done_count].last_items(max_steps - 1) + [Step { number, action, count, checksum }]
  History { done_count: steps.size, steps }
}

// The step is undone, and the later ones were made on top of it.
pub data NeededForRedo { number: Int }

// Returns what's left after forgetting as far as that step, or none if no kept step has its number.
pub fn History.without_steps_through(self, number: Int) -> History? {
  claim (fails or result is not none) == @steps.any(step => step.number == number)

  // It refuses just an undone step that isn't the newest.
  claim if @is_in_order() {
    fails == any at in @done_count..@steps.size - 1 { @steps[at].number == number }
  }

  // Just the later steps are left, each as it was and in the same state.
  claim if @is_in_order() and succeeds and result is some(rest) {
    dropped_count = @steps.size - rest.steps.size
    dropped_count > 0 and rest.steps == @steps[dropped_count..] and every at, step in @steps {
      (at < dropped_count) == (step.number <= number)
        and (at < dropped_count or (at - dropped_count < rest.done_count) == (at < @done_count))
    }
  }

  // A redo never skips a step: if any step is left, so is everything that could be redone.
  claim if succeeds and result is some(rest) and not rest.steps.is_empty() {
    rest.steps[rest.done_count..] == @steps[@done_count..]
  }

  dropped = (try @steps.find_where(step => step.number == number)) + 1
  if dropped == @steps.size { return History {} }
  if dropped > @done_count { fail NeededForRedo { number } }

  History { steps: @steps[dropped..], done_count: @done_count - dropped }
}

pub type State = done | undone

// `covers` is the state that a step has to be in for a trip to take it.
pub table Direction | past_tense: Str | covers: State {
  undo              | "undid"         | :done
  redo              | "redid"         | :undone
}

// An undo or a redo. It reverses or repeats these steps in this order, and leaves that history.
pub data Trip { direction: Direction, steps: List<Step>, history: History }

// Returns the trip over just one step, or none if there's nothing to undo or redo.
pub fn History.next_trip(self, direction: Direction) -> Trip? {
  at = match direction {
    :undo => @done_count - 1
    :redo => @done_count
  }

  if 0 <= at < @steps.size { @trip_over(direction, at) } else { none }
}

// Returns the trip to one end, or none if there are no steps.
pub fn History.longest_trip(self, direction: Direction) -> Trip? {
  if @steps.is_empty() { return none }
  @trip_over(direction, if direction == :undo { 0 } else { @steps.size - 1 })
}

// Returns none if no kept step has that number.
pub fn History.trip_through(self, direction: Direction, number: Int) -> Trip? {
  claim (result is not none) == @steps.any(step => step.number == number)

  // It covers just the steps as far as that one whose state has to change, and changes just those.
  claim if @is_in_order() and result is some(trip) {
    trip.history.steps == @steps and every at, step in @steps {
      was_done = at < @done_count
      is_covered = match direction {
        :undo => was_done and step.number >= number
        :redo => not was_done and step.number <= number
      }

      trip.steps.has(step) == is_covered
        and (at < trip.history.done_count) == (was_done != is_covered)
    }
  }

  claim if @is_in_order() and result is some(trip) {
    every at in 1..trip.steps.size {
      (trip.steps[at - 1].number < trip.steps[at].number) == (direction == :redo)
    }
  }

  @trip_over(direction, try @steps.find_where(step => step.number == number))
}

// The trip has no steps if the one at this position is already undone, or already done.
fn History.trip_over(self, direction: Direction, at: Int) -> Trip {
  require 0 <= at < @steps.size

  done_count = match direction {
    :undo => min(at, @done_count)
    :redo => max(at + 1, @done_count)
  }

  steps = match direction {
    :undo => @steps[done_count..@done_count].reversed()
    :redo => copy @steps[@done_count..done_count]
  }

  Trip { direction, steps, history: History { steps: @steps, done_count } }
}
