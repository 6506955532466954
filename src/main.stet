import cli
import io
import ./rows { Refusal }

// Moves files to the paths that a table gives, by moving whole folders where that saves operations.
data Regroup { command: Command }

type Command =
  | plan(root: cli.File, moves: cli.FileOrDash, TableOptions)  // check the table, and move nothing

data TableOptions {
  null: Bool,  // each path in the table ends in a NUL, in place of tabs and line breaks
}

Regroup is cli.Cli { command as "COMMAND" }
TableOptions is cli.Cli { null as "-0 --null" }

fn read_table(file: cli.FileOrDash, options: TableOptions) -> List<rows.Row> {
  input = io.reader_or_stdin(file.path()).read_all()
  rows.parse(input, if options.null { :nulls } else { :lines })
}

fn run(command: Command) {
  match command {
    :plan(_, moves, options) => Console.print("{read_table(moves, options).size} rows")
  }
}

fn main() -> u8 {
  regroup = cli.read<Regroup>("regroup") catch e { return cli.report(e) }
  run(regroup.command) catch failure {
    return match failure {
      Refusal(refusal) => {
        for problem in refusal.problems { io.print_error("regroup: {problem}") }
        io.report(1, "regroup: refused, so nothing was moved")
      }
      io.Error(error) => io.report(2, "regroup: {error}")
    }
  }

  0
}
