import cli
import io
import ./layout { Layout }
import ./plan { Plan }
import ./rows { Refusal }
import ./survey
import ./tree { Tree }

// Moves files to the paths that a table gives, by moving whole folders where that saves operations.
data Regroup { command: Command }

type Command =
  // list the operations, and move nothing
  | plan(root: cli.File, moves: cli.FileOrDash, TableOptions)

data TableOptions {
  null: Bool,  // each path in the table ends in a NUL, in place of tabs and line breaks
}

Regroup is cli.Cli { command as "COMMAND" }
TableOptions is cli.Cli { null as "-0 --null" }

fn read_table(file: cli.FileOrDash, options: TableOptions) -> List<rows.Row> {
  input = io.reader_or_stdin(file.path()).read_all()
  rows.parse(input, if options.null { :nulls } else { :lines })
}

fn lay_out(top: io.Folder, table_rows: [rows.Row]) -> Layout {
  var paths = Tree.new()
  wanted = layout.requests(edit paths, table_rows)
  found = survey.along_paths(top, edit paths)
  Layout.of_requests(paths, found, wanted)
}

fn run(command: Command) {
  match command {
    :plan(root, moves, options) => {
      table_rows = read_table(moves, options)
      planned = Plan.new(lay_out(io.Folder.open_to_read(root.path()), table_rows))
      for operation in planned.operations { Console.print(operation.describe()) }
      Console.print(planned.report())
    }
  }
}

fn main() -> u8 {
  regroup = cli.read<Regroup>("regroup") catch e { return cli.report(e) }
  run(regroup.command) catch failure {
    return match failure {
      Refusal(refusal) => {
        for problem in refusal.problems { io.print_error("regroup: {problem}") }
        io.report(1, "regroup: refused, so nothing was moved")
      }
      io.Error(error) => io.report(2, "regroup: {error}")
    }
  }

  0
}
