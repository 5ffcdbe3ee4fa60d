// What a command says when it fails.
import ./command_line { Command }
import ./history { NeededForRedo }
import ./history_damage { DamagedHistory }
import ./input { BadLine }
import ./page { Damaged }
import ./pager { Unconfirmed }
import ./step_choice { NoStep }
import ./store { Refusal }

pub fn refused(refusal: Refusal) -> Text {
  match refusal {
    :unknown(id) => "there's no object {id}"
    :taken(id) => "there's already an object {id}"
    :repeated(id) => "object {id} is given twice"
    :off_map(id) => "object {id} would leave the map"
  }
}

pub fn bad_line(line: BadLine) -> Text { "line {line.number}: {line.mistake.message}" }

pub const no_selection = "name the objects by their ids, or pass --stdin"

pub fn no_step(reason: NoStep) -> Text {
  match reason {
    :at_end(direction) => "there's nothing to {direction.name}"
    :not_kept(number) => "there's no step {number} in the history"
  }
}

pub fn needed_for_redo(step: NeededForRedo) -> Text {
  "step {step.number} is undone, and the later steps can't be redone without it. "
    + "Redo it first, or forget through a step that's done, or through the newest"
}

pub fn damaged_store(damage: Damaged) -> Text { "the store is damaged: {damage.problem}" }

pub fn damaged_history(damage: DamagedHistory, command: Command) -> Text {
  "the history is damaged: {damage.problem()}. {damage.advice(command is :forget(..))}"
}

pub const foreign_journal =
  "the journal doesn't belong to this page file, so move the journal away if a backup was restored"

pub fn unconfirmed(save: Unconfirmed) -> Text {
  "{save.cause}. Look whether the change was made before you repeat it"
}
