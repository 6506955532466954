import cli
import io
import ./layout { Layout }
import ./mover { Stopped }
import ./plan { Plan }
import ./rows { Refusal }
import ./survey
import ./tree { Tree }

// Moves files to the paths that a table gives, by moving whole folders where that saves operations.
data Regroup { command: Command }

type Command =
  // list the operations, and move nothing
  | plan(root: cli.File, moves: cli.FileOrDash, TableOptions)
  | apply(root: cli.File, moves: cli.FileOrDash, TableOptions)  // move the files

data TableOptions {
  null: Bool,  // each path in the table ends in a NUL, in place of tabs and line breaks
}

Regroup is cli.Cli { command as "COMMAND" }
TableOptions is cli.Cli { null as "-0 --null" }

fn read_table(file: cli.FileOrDash, options: TableOptions) -> List<rows.Row> {
  input = io.reader_or_stdin(file.path()).read_all()
  rows.parse(input, if options.null { :nulls } else { :lines })
}

fn lay_out(top: io.Folder, table_rows: [rows.Row]) -> Layout {
  var paths = Tree.new()
  wanted = layout.requests(edit paths, table_rows)
  found = survey.along_paths(top, edit paths)
  Layout.of_requests(paths, found, wanted)
}

fn show_plan(root: Path, table_rows: [rows.Row]) {
  top = io.Folder.open_to_read(root)
  _lock = top.lock(wait: 0s, shared: true)
  planned = Plan.new(lay_out(top, table_rows))
  for operation in planned.operations { Console.print(operation.describe()) }
  Console.print(planned.report())
}

fn apply(root: Path, table_rows: [rows.Row]) {
  top = io.Folder.open_to_edit(root)
  _lock = top.lock(wait: 0s)
  laid_out = lay_out(top, table_rows)
  planned = Plan.new(laid_out)
  mover.carry_out(top, laid_out, planned.operations)
  Console.print(planned.report())
}

fn run(command: Command) {
  match command {
    :plan(root, moves, options) => show_plan(root.path(), read_table(moves, options))
    :apply(root, moves, options) => apply(root.path(), read_table(moves, options))
  }
}

fn main() -> u8 {
  regroup = cli.read<Regroup>("regroup") catch e { return cli.report(e) }
  run(regroup.command) catch failure {
    return match failure {
      Refusal(refusal) => {
        for problem in refusal.problems { io.print_error("regroup: {problem}") }
        io.report(1, "regroup: refused, so nothing was moved")
      }
      Stopped(stopped) => {
        io.print_error("regroup: couldn't {stopped.doing}: {stopped.cause}")
        3
      }
      io.Error(error) => io.report(2, "regroup: {error}")
    }
  }

  0
}
