// Which steps an `undo`, a `redo` or a `forget` is about. `through` is the N of `--through N`.
import ./history { Direction, History, Trip }
import ./notation { WholeNumber }

pub type NoStep = at_end(Direction) | not_kept(WholeNumber)

pub fn trip(history: History, direction: Direction, through: WholeNumber?) -> Trip {
  match through {
    none => history.next_trip(direction) else fail NoStep.at_end(direction)
    some(last) => with_kept_step(last, number => history.trip_through(direction, number))
  }
}

pub fn steps_left(history: History, through: WholeNumber) -> History {
  with_kept_step(through, number => history.without_steps_through(number))
}

// `find` returns none if no kept step has the number. Nor has any a number too large for an Int.
inline fn with_kept_step<T, E>(written: WholeNumber, find: fn(Int) -> T? fails E) -> T {
  found = if written.digits.to_int() is some(number) { find(number) } else { none }
  found else fail NoStep.not_kept(written)
}
