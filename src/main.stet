// The `scenery` command, which drives a store. This file chooses its exit code, and has the claims
// about the whole program, which have to be in the same file as `main`.
import cli
import file_details
import io
import system
import ./btree
import ./command_line { Command }
import ./commands
import ./history { NeededForRedo }
import ./history_damage { DamagedHistory }
import ./history_files
import ./input { BadLine, NoSelection }
import ./journal { ForeignJournal }
import ./output
import ./page { Damaged }
import ./pager { Pager, Unconfirmed }
import ./step_choice { NoStep }
import ./store { Refusal }
import ./store_files
import ./wording

// However large its group, a command commits at most once, so a kill can't split the group.
claim before Pager.commit(_) { not Pager.commit called }

// A path can lead somewhere else each time it's used. So a command opens one folder, once, and
// reaches every file through that.
claim before io.Folder.open_to_read(_) { not has_opened_folder() }
claim before io.Folder.open_to_edit(_) { not has_opened_folder() }

claim never uses files except [
  io.make_folders,
  io.Folder.open_to_read,
  io.Folder.open_to_edit,
  io.Folder.lock,
  io.Folder.exists,
  io.Folder.stat,
  io.Folder.list_names,
  io.Folder.read,
  io.Folder.save,
  io.Folder.save_new,
  io.Folder.save_with,
  io.Folder.remove,
  io.Folder.sync,
  io.Folder.open,
  io.Folder.open_to_write,
  file_details.link_target_in,
  io.File.lock,
  io.File.size,
  io.File.read_exact,
  io.File.write_at,
  io.File.resize,
  io.File.sync,
]

spec fn has_opened_folder() -> Bool {
  io.Folder.open_to_read returned _ or io.Folder.open_to_edit returned _
}

// A file is opened, read or saved by way of store_files, which follows a link to it.
claim never uses io.Folder.open except [store_files.open_pages, store_files.open_if_present]
claim never uses io.Folder.open_to_write except [store_files.open_pages]
claim never uses io.Folder.read except [store_files.read_if_present, history_files.has_empty_index]
claim never uses io.Folder.save except [store_files.save]

// Nothing else writes to a store, apart from making it and finishing a journal that was left.
claim never uses files except [
  files.read,
  io.Folder.open_to_edit,
  io.Folder.lock,
  io.File.lock,
  io.Folder.open_to_write,
  pager.create,
  pager.recover,
  Pager.commit,
]

// Once a store is made, its history changes only by way of a journal.
claim never uses history_files.Revision.apply except [pager.finish]
claim never uses history_files.start except [pager.create]

// All input comes through one function, so no command goes around its rule about the last line.
claim never uses Stdin except [input.for_each_line]

// An entry only gets into a tree through these, so no box goes around the rules for filing it.
claim never uses btree.Tree.put except [store.Store.file, store.Store.set_cube_of]

// Only `run` opens a store, and it prints nothing, so no store is locked while output is waiting.
claim never uses pager.open except [commands.run]

// A command says that it changed something only after its commit.
claim before output.print_change(_, _) { Pager.commit returned _ }
claim before output.print_trip(_, _) { Pager.commit returned _ }

fn report(exit_code: u8, message: Str) -> u8 {
  io.report(exit_code, "scenery: {system.unquoted_line(message)}")
}

fn main() -> u8 {
  command = cli.read<Command>("scenery", reject_repeats: true) catch e { return cli.report(e) }
  outcome = commands.run(command) catch failure {
    return match failure {
      Refusal(refusal) => report(1, wording.refused(refusal))
      BadLine(line) => report(1, wording.bad_line(line))
      NoStep(reason) => report(1, wording.no_step(reason))
      NeededForRedo(step) => report(1, wording.needed_for_redo(step))
      NoSelection(_) => report(2, wording.no_selection)
      Damaged(damage) => report(3, wording.damaged_store(damage))
      DamagedHistory(damage) => report(3, wording.damaged_history(damage, command))
      ForeignJournal(_) => report(3, wording.foreign_journal)
      io.Error(cause) => report(3, "{cause}")
      Unconfirmed(save) => report(4, wording.unconfirmed(save))
    }
  }

  output.print_outcome(outcome)
  0
}
