// What each command does to a store.
//
// A command reads all its input before it locks the store, and prints only after it has let go. So
// one can be piped into another on the same store, and a slow reader holds nobody up.
import ./command_line { Command, Cutoff, Extent }
import ./history { Direction, History }
import ./history_files
import ./input
import ./journal { Journal }
import ./output { Outcome }
import ./pager { Commit, Pager, Unconfirmed }
import ./step_choice
import ./store { Filed, Id, Moves, Store }
import ./store_files { Access }

pub fn run(command: Command) -> Outcome {
  claim never uses Console
  claim never uses Stdout

  // A command that's refused, or that meets damage or an unusable file, saves no change.
  claim if fails and not (fails Unconfirmed) { Journal.save never called }

  // Only a command that changes objects or the history writes to an existing store.
  claim before Pager.commit(_) { command.changes_store() and not Pager.commit called }
  claim before pager.recover(_, _, _) { command.changes_store() }
  claim before pager.create(_, _) { command is :init(_) }

  claim if succeeds { (result is :changed(..)) == command.changes_objects() }
  claim if succeeds and command.changes_store() { Pager.commit returned _ }

  match command {
    :init(map) => {
      store.create(map.path())
      :created
    }
    :add(map) => {
      (folder, objects) = input.objects_for(map.path())
      commit = store.open(folder, :writing).add(objects)
      :changed("added {objects.size}", commit)
    }
    :move(map, ids, shift) => {
      (folder, selected) = input.selection_for(map.path(), ids, shift.stdin)
      moved(store.open(folder, :writing).shift(selected, shift.by.point))
    }
    :place(map) => {
      (folder, objects) = input.objects_for(map.path())
      moved(store.open(folder, :writing).place(objects))
    }
    :remove(map, ids, selection) => {
      (folder, selected) = input.selection_for(map.path(), ids, selection.stdin)
      removal = store.open(folder, :writing).remove(selected)
      :changed("removed {removal.objects}", removal.commit)
    }
    :undo(map, extent) => travel(map.path(), :undo, extent)
    :redo(map, extent) => travel(map.path(), :redo, extent)
    :forget(map, cutoff) => :forgot(forget(map.path(), cutoff))
    :show(map, id) => :shown(locate(map.path(), id))
    :list(map) => :found(open_store(map.path(), :reading).all())
    :view(map, view) => :found(open_store(map.path(), :reading).find(view.camera().region()))
    :ray(map, aim) => :hit(open_store(map.path(), :reading).cast(aim.ray()))
    :history(map) => :recalled(open_store(map.path(), :reading).history())
    :check(map) => :checked(check(map.path()))
  }
}

fn open_store(map: Path, access: Access) -> Store {
  store.open(store_files.open_folder(map, access), access)
}

fn moved(moves: Moves) -> Outcome {
  :changed("moved {moves.objects}, re-filed {moves.refiled}", moves.commit)
}

fn travel(map: Path, direction: Direction, extent: Extent) -> Outcome {
  opened = open_store(map, :writing)
  trip = step_choice.trip(opened.history(), direction, extent.through)
  commit = opened.travel(trip)
  :traveled(trip, commit)
}

fn forget(map: Path, cutoff: Cutoff) -> Commit {
  // No object or cube changes, since the journal has no page.
  claim before Journal.save(saved, _) { saved.pages.is_empty() }

  // What's saved is the stored list of steps, less those that were asked for.
  claim if succeeds { Journal.save returned _ }
  claim before Journal.save(saved, _) {
    saved.revision is some(revision) and revision.records.is_empty() and match cutoff.through {
      none => revision.history == History {}
      some(last) => any History.without_steps_through(whole, number) returned rest {
        Pager.history returned whole and last.digits.to_int() == number and rest == revision.history
      }
    }
  }

  claim history_files.read_step never called

  opened = open_store(map, :writing)
  kept = match cutoff.through {
    none => History {}  // This never reads the history, so it works however damaged that is.
    some(last) => step_choice.steps_left(opened.history(), last)
  }

  opened.forget_all_but(kept)
}

fn locate(map: Path, id: Id) -> Filed {
  claim pager.recover never called

  var opened = open_store(map, :reading)
  opened.locate(id)
}

fn check(map: Path) -> store.Census {
  claim pager.recover never called

  opened = open_store(map, :reading)
  census = opened.check()
  opened.check_history()
  census
}
