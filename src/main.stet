import cli
import file_details
import io
import unix { FileControl }
import ./access
import ./commands
import ./journal
import ./mover { Stopped }
import ./rows { Refusal }

// Moves files to the paths that a table gives, by moving whole folders where that saves operations.
data Regroup { command: Command }

type Command =
  // list the operations, and move nothing
  | plan(root: cli.File, moves: cli.FileOrDash, TableOptions)
  // move the files
  | apply(root: cli.File, moves: cli.FileOrDash, TableOptions)
  // finish a run that was cut short
  | resume(root: cli.File, RecoveryOptions)
  // put back what a run that was cut short has moved
  | undo(root: cli.File, RecoveryOptions)

data TableOptions {
  null: Bool,         // each path in the table ends in a NUL, in place of tabs and line breaks
  keep_access: Bool,  // give new folders the permissions that their files had
}

data RecoveryOptions {
  // go on without the files that have been replaced or removed since the run began
  skip_missing: Bool,
  // follow the journal even if it belongs to the user with this number
  trust: access.AccountId?,
}

Regroup is cli.Cli { command as "COMMAND" }
TableOptions is cli.Cli { null as "-0 --null" }
RecoveryOptions is cli.Cli { trust as "--trust UID" }

fn read_table(file: cli.FileOrDash, options: TableOptions) -> List<rows.Row> {
  input = io.reader_or_stdin(file.path()).read_all()
  rows.parse(input, if options.null { :nulls } else { :lines })
}

fn run(command: Command) {
  // Apart from the journal, no file is written, replaced or deleted.
  claim never uses files except [
    files.read,
    io.Folder.open_to_edit,
    io.Folder.lock,
    io.Folder.rename_new,
    io.Folder.make_folders,
    io.Folder.remove_folder_if_empty,
    io.Folder.sync,
    io.Folder.sync_all,
    file_details.set_metadata,
    FileControl.set_attribute,
    io.Folder.save,
    io.Folder.remove,
  ]
  claim never uses io.Folder.rename_new except [mover.carry_out]
  claim never uses file_details.set_metadata except [access.Access.give_to]
  claim never uses FileControl.set_attribute except [access.remove_acls]
  claim before io.Folder.save(path: saved) { saved == journal.file_name }
  claim before io.Folder.remove(path: removed) { removed == journal.file_name }

  match command {
    :plan(root, moves, options) =>
      commands.show_plan(root.path(), read_table(moves, options), options.keep_access)
    :apply(root, moves, options) =>
      commands.apply(root.path(), read_table(moves, options), options.keep_access)
    :resume(root, options) =>
      commands.recover(root.path(), :onward, options.skip_missing, options.trust)
    :undo(root, options) =>
      commands.recover(root.path(), :back, options.skip_missing, options.trust)
  }
}

fn main() -> u8 {
  regroup = cli.read<Regroup>("regroup") catch e { return cli.report(e) }
  run(regroup.command) catch failure {
    return match failure {
      Refusal(refusal) => {
        for problem in refusal.problems { io.print_error("regroup: {problem}") }
        io.report(1, "regroup: refused, so nothing was moved")
      }
      Stopped(stopped) => {
        io.print_error("regroup: couldn't {stopped.doing}: {stopped.cause}")
        io.report(3, "regroup: the run is unfinished, so resume or undo it")
      }
      io.Error(error) => io.report(2, "regroup: {error}")
    }
  }

  0
}
