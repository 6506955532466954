// Sets up and inspects the simulated machine on which the tests in commands/ run the real main.
import file_details
import io
import server/scenarios { CommandResult, main_host, run_command, start_command, write_file }
import /src/journal
import /src/main { on_machine }

// Runs a scene in which the folder docs has these files, each holding its own first path.
pub fn with_files(paths: [Str], scene: fn()) {
  on_machine(() => {
    for path in paths { write_file("docs/{path}", path) }
    scene()
  })
}

// The same, for files in the notation of `samples.layout_of`, whose rows go in the file moves.
pub fn with_table(files: Str, scene: fn()) {
  with_files(files.words().map(word => word.cut('>').0), () => {
    listed = files.words().filter(word => word.has('>'))
    write_file("moves", listed.join("\n").replace(">", "\t"))
    scene()
  })
}

// All that's in docs: each file with its contents, and each folder with a slash.
pub fn on_disk(skips_journal: Bool = false) -> List<Text> {
  in_docs(top => {
    found = top
      .walk(enter: _ => true)
      .filter(entry => not (skips_journal and journal.is_reserved(entry.name)))
    entries = found.map(entry => match entry.stat.kind {
      :folder => "{entry.name}/"
      :link => "{entry.name} links to {file_details.link_target_in(top, entry.name).utf8_lossy()}"
      else => "{entry.name}={top.read_text(entry.name)}"
    })

    entries.sorted()
  })
}

pub fn names_on_disk() -> List<Text> {
  in_docs(top => top.walk(enter: _ => true).map(entry => entry.name).sorted())
}

// Calls `f` on the simulated machine, with docs open.
pub fn in_docs<R: Owned>(f: fn(io.Folder) -> R fails io.Error) -> R {
  main_host().run_function(() => f(io.Folder.open_to_edit("docs")) catch e { panic("{e}") })
}

pub fn set_access(path: Str, mode: Int, user: Int) {
  in_docs(top => file_details.set_metadata(top, path, mode: mode, user: user))
  in_docs(top => top.sync(path))
}

pub fn mode_and_user(path: Str) -> (Int, Int)? {
  in_docs(top => file_details.metadata_in(top, path).map(details => (details.mode, details.user)))
}

pub fn is_unfinished() -> Bool { in_docs(top => top.exists(".regroup-journal")) }

// What `on_disk` should find, by the spec alone, before the table is carried out or after.
pub fn expected(files: Str, has_moved: Bool = true) -> List<Text> {
  var entries = List<Text>()
  for word in files.words() {
    (from, to) = word.cut('>')
    path = if has_moved { to else from } else { from }
    entries.push("{path}={from}")
    for at, byte in path.bytes {
      if byte == '/' { _ = entries.push_unique("{path[..at]}/") }
    }
  }

  entries.sorted()
}

pub fn refused(problem: Str) -> CommandResult {
  CommandResult {
    exit_code: 1,
    stderr: "regroup: {problem}\nregroup: refused, so nothing was moved\n",
  }
}

// `counts` has the kinds of operation, in the report's order.
pub fn report_of(files: Int, counts: [Int; 5], singly: Int) -> Text {
  """
    files with a new path: {files}
    operations: {counts.sum()}
      folders moved whole: {counts[0]}
      single moves: {counts[1]}
      temporary names: {counts[2]}
      folders made: {counts[3]}
      folders removed: {counts[4]}
    operations if moved singly: {singly}
    operations saved: {singly - counts.sum()}

    """
}

// Leaves a run unfinished, with every file moved.
pub fn apply_with_no_reader(operands: Str = "docs moves") {
  process = start_command("apply {operands}")
  process.close_output()
  expect process.wait_for_exit(1m) == 3
}

// Leaves a run unfinished at the first step that uses this path.
pub fn apply_until(denied: Str, options: Str = "") {
  main_host().edit_disk(disk => disk.denied = ["docs/{denied}"])
  expect run_command("apply docs moves {options}".trim()).exit_code == 3
  main_host().edit_disk(disk => disk.denied = [])
}

// Has the disk fail the change with this number, or with `counts_reads` the call.
pub fn run_on_failing_disk(command: Str, number: Int, counts_reads: Bool = false) -> CommandResult {
  main_host().edit_disk(disk => {
    if counts_reads { disk.failing_calls = [number] } else { disk.failing_changes = [number] }
  })

  outcome = run_command(command)
  main_host().edit_disk(disk => {
    disk.failing_calls = []
    disk.failing_changes = []
  })

  outcome
}

// It has a swap of folders, a ring of files, a file that's put back and a folder that's removed.
pub const tangle = "a/1>b/1 a/2>b/2 b/3>a/3 b/4>a/4 x>y y>x c/1>d/1 c/2>d/2 c/3>d/3 c/stays e/1>z"

pub const old_to_new = "old/a>new/a old/b>new/b old/c>attic-c"
pub const its_record = "move \"old/c\" to \"attic-c\"\nmove folder \"old\" to \"new\"\n"
