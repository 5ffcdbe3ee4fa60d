// What can be wrong with a history, and which `forget` puts it right.
import ./history { State }
import ./store { Id }

pub type Fault = corrupt | missing

pub type DamagedHistory =
  | list(Fault)
  | step(number: Size, State, Fault)
  | mismatch(Id)  // The steps disagree about this object, with the store or with each other.

pub fn DamagedHistory.problem(self) -> Text {
  match self {
    :list(fault) => "the list of steps is {fault.name}"
    :step(number, _, fault) => "step {number} is {fault.name}"
    :mismatch(id) => "object {id} isn't as the steps expect"
  }
}

// Only a done step can be dropped without the later ones. `was_forgetting` says that a `forget` met
// the damage, which means that it had --through.
pub fn DamagedHistory.advice(self, was_forgetting: Bool) -> Text {
  if self is :step(number, :done, _) {
    "Use `scenery forget --through {number}` to drop it and any earlier steps. "
      + "That keeps the objects and any later steps"
  } else if was_forgetting {
    "Use plain `scenery forget`, without --through, to drop the whole history and keep the objects"
  } else {
    "Use `scenery forget` to drop the history and keep the objects"
  }
}
