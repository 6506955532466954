import cli
import file_details
import io
import unix { FileControl }
import ./access
import ./commands
import ./journal { SavedTable }
import ./mover { Stopped }
import ./record
import ./record_place { Unusable }
import ./rows { Refusal }

// Moves files to the paths that a table gives, by moving whole folders where that saves operations.
data Regroup { command: Command }

type Command =
  // list the operations, and move nothing
  | plan(root: cli.File, moves: cli.FileOrDash, PlanOptions)
  // move the files
  | apply(root: cli.File, moves: cli.FileOrDash, ApplyOptions)
  // finish a run that was cut short
  | resume(root: cli.File, RecoveryOptions)
  // put back what a run that was cut short has moved
  | undo(root: cli.File, RecoveryOptions)

data PlanOptions {
  null: Bool,         // each path in the table ends in a NUL, in place of tabs and line breaks
  keep_access: Bool,  // give new folders the permissions that their files had
}

data ApplyOptions {
  null: Bool,            // each path in the table ends in a NUL, in place of tabs and line breaks
  keep_access: Bool,     // give new folders the permissions that their files had
  record: cli.Setting?,  // add a line to this file for each operation that's carried out
}

data RecoveryOptions {
  // go on without the files that have been replaced or removed since the run began
  skip_missing: Bool,
  // follow the journal even if it belongs to the user with this number
  trust: access.AccountId?,
  // add a line to this file for each operation that's carried out
  record: cli.Setting?,
}

Regroup is cli.Cli { command as "COMMAND" }
PlanOptions is cli.Cli { null as "-0 --null" }
ApplyOptions is cli.Cli { null as "-0 --null", record as "--record FILE" }
RecoveryOptions is cli.Cli { trust as "--trust UID", record as "--record FILE" }

fn read_table(file: cli.FileOrDash, has_nulls: Bool) -> List<rows.Row> {
  input = io.reader_or_stdin(file.path()).read_all()
  rows.parse(input, if has_nulls { :nulls } else { :lines })
}

fn identify_table(file: cli.FileOrDash) -> SavedTable? {
  if file.path() is some(path) { return SavedTable.of(try io.stat(path)) }
  if Stdin.stat_file() is :ok(stat) { return SavedTable.of(stat) }

  // It's also a file if someone has read a header from it. But /proc may be closed to this user.
  SavedTable.of(try (io.stat("/dev/stdin") catch io.Error { reason: :denied, .. } { none }))
}

// It isn't a `cli.File`, since a dash is an ordinary name here.
fn record_path(name: cli.Setting?) -> Path? { "{(try name).setting()}" }

fn run(command: Command) {
  // Apart from the journal and the record, no file is written, replaced or deleted.
  claim never uses files except [
    files.read,
    io.Folder.open_to_edit,
    io.Folder.lock,
    io.Folder.rename_new,
    io.Folder.make_folders,
    io.Folder.remove_folder_if_empty,
    io.Folder.sync,
    io.Folder.sync_all,
    file_details.set_metadata,
    FileControl.set_attribute,
    io.Folder.save,
    io.Folder.remove,
    FileControl.open_append,
    FileControl.append,
    io.File.sync,
    io.sync_parent,
  ]
  claim never uses io.Folder.rename_new except [mover.carry_out]
  claim never uses file_details.set_metadata except [access.Access.give_to]
  claim never uses FileControl.set_attribute except [access.remove_acls]
  claim never uses FileControl.open_append except [commands.open_record]
  claim never uses FileControl.append except [record.open, mover.carry_out]
  claim before io.Folder.save(path: saved) { saved == journal.file_name }
  claim before io.Folder.remove(path: removed) { removed == journal.file_name }

  match command {
    :plan(root, moves, options) =>
      commands.show_plan(root.path(), read_table(moves, options.null), options.keep_access)
    :apply(root, moves, options) => {
      table_file = identify_table(moves)  // Standard input can only be asked before it's read.
      commands.apply(
        root.path(),
        read_table(moves, options.null),
        options.keep_access,
        record_path(options.record),
        table_file,
      )
    }
    :resume(root, options) => commands.recover(
      root.path(),
      :onward,
      options.skip_missing,
      options.trust,
      record_path(options.record),
    )
    :undo(root, options) => commands.recover(
      root.path(),
      :back,
      options.skip_missing,
      options.trust,
      record_path(options.record),
    )
  }
}

fn main() -> u8 {
  regroup = cli.read<Regroup>("regroup") catch e { return cli.report(e) }
  run(regroup.command) catch failure {
    return match failure {
      Refusal(refusal) => {
        for problem in refusal.problems { io.print_error("regroup: {problem}") }
        io.report(1, "regroup: refused, so nothing was moved")
      }
      Stopped(stopped) => {
        io.print_error("regroup: couldn't {stopped.doing}: {stopped.cause}")
        io.report(3, "regroup: the run is unfinished, so resume or undo it")
      }
      Unusable(unusable) => {
        io.print_error("regroup: {unusable.problem}")
        2
      }
      io.Error(error) => io.report(2, "regroup: {error}")
    }
  }

  0
}
