// The `scenery` command, which drives a store.
//
// A command reads all its input before it locks the store, and prints only after it has let go. So
// one can be piped into another on the same store, and a slow reader holds nobody up.
import cli
import file_details
import io
import system
import ./btree
import ./command_line { Command, Cutoff, Extent }
import ./history { Direction, History, NeededForRedo }
import ./history_files { DamagedHistory }
import ./input { BadLine, NoSelection }
import ./journal { ForeignJournal, Journal }
import ./output { Outcome }
import ./page { Damaged }
import ./pager { Commit, Pager, Unconfirmed }
import ./step_choice { NoStep }
import ./store { Filed, Id, Moves, Object, Refusal, Store }
import ./store_files { Access }

// However large its group, a command commits at most once, so a kill can't split the group.
claim before Pager.commit(_) { not Pager.commit called }

// A path can lead somewhere else each time it's used. So a command opens one folder, once, and
// reaches every file through that.
claim before io.Folder.open_to_read(_) { not has_opened_folder() }
claim before io.Folder.open_to_edit(_) { not has_opened_folder() }

claim never uses files except [
  io.make_folders,
  io.Folder.open_to_read,
  io.Folder.open_to_edit,
  io.Folder.lock,
  io.Folder.exists,
  io.Folder.stat,
  io.Folder.list_names,
  io.Folder.read,
  io.Folder.save,
  io.Folder.save_new,
  io.Folder.save_with,
  io.Folder.remove,
  io.Folder.sync,
  io.Folder.open,
  io.Folder.open_to_write,
  file_details.link_target_in,
  io.File.lock,
  io.File.size,
  io.File.read_exact,
  io.File.write_at,
  io.File.resize,
  io.File.sync,
]

spec fn has_opened_folder() -> Bool {
  io.Folder.open_to_read returned _ or io.Folder.open_to_edit returned _
}

// A file is opened, read or saved by way of store_files, which follows a link to it.
claim never uses io.Folder.open except [store_files.open_pages, store_files.open_if_present]
claim never uses io.Folder.open_to_write except [store_files.open_pages]
claim never uses io.Folder.read except [store_files.read_if_present, history_files.has_empty_index]
claim never uses io.Folder.save except [store_files.save]

// Nothing else writes to a store, apart from making it and finishing a journal that was left.
claim never uses files except [
  files.read,
  io.Folder.open_to_edit,
  io.Folder.lock,
  io.File.lock,
  io.Folder.open_to_write,
  pager.create,
  pager.recover,
  Pager.commit,
]

// Once a store is made, its history changes only by way of a journal.
claim never uses history_files.Revision.apply except [pager.finish]
claim never uses history_files.start except [pager.create]

// All input comes through one function, so no command goes around its rule about the last line.
claim never uses Stdin except [input.for_each_line]

// A record only gets into a tree through these, so no box goes around the rules for filing it.
claim never uses btree.Tree.put except [store.Store.file, store.Store.index]

// Only `run` opens a store, and it prints nothing, so no store is locked while output is waiting.
claim never uses pager.open except [run]

// A command says that it changed something only after its commit.
claim before output.print_change(_, _) { Pager.commit returned _ }
claim before output.print_trip(_, _) { Pager.commit returned _ }

fn open_store(map: Path, access: Access) -> Store {
  store.open(store_files.open_folder(map, access), access)
}

fn locate(map: Path, id: Id) -> Filed {
  claim pager.recover never called

  var opened = open_store(map, :reading)
  opened.locate(id)
}

fn check(map: Path) -> store.Census {
  claim pager.recover never called

  opened = open_store(map, :reading)
  census = opened.check()
  opened.check_history()
  census
}

fn travel(map: Path, direction: Direction, extent: Extent) -> Outcome {
  opened = open_store(map, :writing)
  trip = step_choice.trip(opened.history(), direction, extent.through)
  commit = opened.travel(trip)
  :traveled(trip, commit)
}

fn forget(map: Path, cutoff: Cutoff) -> Commit {
  // No object or cube changes, since the journal has no page.
  claim before Journal.save(saved, _) { saved.pages.is_empty() }

  // What's saved is the stored list of steps, less those that were asked for.
  claim if succeeds { Journal.save returned _ }
  claim before Journal.save(saved, _) {
    saved.revision is some(revision) and revision.records.is_empty() and match cutoff.through {
      none => revision.history == History {}
      some(last) => any History.without_steps_through(whole, number) returned rest {
        Pager.history returned whole and last.digits.to_int() == number and rest == revision.history
      }
    }
  }

  claim history_files.read_step never called

  opened = open_store(map, :writing)
  kept = match cutoff.through {
    none => History {}  // This never reads the history, so it works however damaged that is.
    some(last) => step_choice.steps_left(opened.history(), last)
  }

  opened.forget_all_but(kept)
}

fn moved(moves: Moves) -> Outcome {
  :changed("moved {moves.objects}, re-filed {moves.refiled}", moves.commit)
}

fn run(command: Command) -> Outcome {
  claim never uses Console
  claim never uses Stdout

  // A command that's refused, or that meets damage or an unusable file, saves no change.
  claim if fails and not (fails Unconfirmed) { Journal.save never called }

  // Only a command that changes objects or the history writes to an existing store.
  claim before Pager.commit(_) { command.changes_store() and not Pager.commit called }
  claim before pager.recover(_, _, _) { command.changes_store() }
  claim before pager.create(_, _) { command is :init(_) }

  claim if succeeds { (result is :changed(..)) == command.changes_objects() }
  claim if succeeds and command.changes_store() { Pager.commit returned _ }

  match command {
    :init(map) => {
      store.create(map.path())
      :created
    }
    :add(map) => {
      (folder, objects) = input.objects_for(map.path())
      commit = store.open(folder, :writing).add(objects)
      :changed("added {objects.size}", commit)
    }
    :move(map, ids, shift) => {
      (folder, selected) = input.selection_for(map.path(), ids, shift.stdin)
      moved(store.open(folder, :writing).shift(selected, shift.by.point))
    }
    :place(map) => {
      (folder, objects) = input.objects_for(map.path())
      moved(store.open(folder, :writing).place(objects))
    }
    :remove(map, ids, selection) => {
      (folder, selected) = input.selection_for(map.path(), ids, selection.stdin)
      removal = store.open(folder, :writing).remove(selected)
      :changed("removed {removal.objects}", removal.commit)
    }
    :undo(map, extent) => travel(map.path(), :undo, extent)
    :redo(map, extent) => travel(map.path(), :redo, extent)
    :forget(map, cutoff) => :forgot(forget(map.path(), cutoff))
    :show(map, id) => :shown(locate(map.path(), id))
    :list(map) => :found(open_store(map.path(), :reading).all())
    :view(map, view) => :found(open_store(map.path(), :reading).find(view.camera().region()))
    :ray(map, aim) => :hit(open_store(map.path(), :reading).cast(aim.ray()))
    :history(map) => :recalled(open_store(map.path(), :reading).history())
    :check(map) => :checked(check(map.path()))
  }
}

fn refusal_text(refusal: Refusal) -> Text {
  match refusal {
    :unknown(id) => "there's no object {id}"
    :taken(id) => "there's already an object {id}"
    :repeated(id) => "object {id} is given twice"
    :off_map(id) => "object {id} would leave the map"
  }
}

const foreign_journal_text =
  "the journal doesn't belong to this page file, so move the journal away if a backup was restored"

fn needed_text(number: Int) -> Text {
  "step {number} is undone, and the later steps can't be redone without it. "
    + "Redo it first, or forget through a step that's done, or through the newest"
}

fn forget_advice(command: Command, damage: DamagedHistory) -> Text {
  if damage.done_step is some(number) {
    "Use `scenery forget --through {number}` to drop it and any earlier steps. "
      + "That keeps the objects and any later steps"
  } else if command is :forget(..) {
    "Use plain `scenery forget`, without --through, to drop the whole history and keep the objects"
  } else {
    "Use `scenery forget` to drop the history and keep the objects"
  }
}

fn report(exit_code: u8, message: Str) -> u8 {
  io.report(exit_code, "scenery: {system.unquoted_line(message)}")
}

fn main() -> u8 {
  command = cli.read<Command>("scenery", reject_repeats: true) catch e { return cli.report(e) }
  outcome = run(command) catch failure {
    return match failure {
      Refusal(refusal) => report(1, refusal_text(refusal))
      BadLine(line) => report(1, "line {line.number}: {line.mistake.message}")
      NoStep(:at_end(direction)) => report(1, "there's nothing to {direction.name}")
      NoStep(:not_kept(number)) => report(1, "there's no step {number} in the history")
      NeededForRedo(step) => report(1, needed_text(step.number))
      NoSelection(_) => report(2, "name the objects by their ids, or pass --stdin")
      Damaged(damage) => report(3, "the store is damaged: {damage.problem}")
      DamagedHistory(damage) =>
        report(3, "the history is damaged: {damage.problem}. {forget_advice(command, damage)}")
      ForeignJournal(_) => report(3, foreign_journal_text)
      io.Error(cause) => report(3, "{cause}")
      Unconfirmed(save) =>
        report(4, "{save.cause}. Look whether the change was made before you repeat it")
    }
  }

  output.print_outcome(outcome)
  0
}
