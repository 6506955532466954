// A run that has stopped can be resumed or undone, and no other breaks into it.
import random
import sim
import server/scenarios { CommandResult, main_host, power_loss, read_file, run_command, write_file }
import /src/samples
import ../helpers/machine {
  apply_with_no_reader, expected, in_docs, is_unfinished, mode_and_user, on_disk, refused,
  report_of, run_on_failing_disk, set_access, tangle, with_files, with_table,
}

// Runs the command again if it asks for spare names to be removed, once they have been.
fn recover(command: Str) -> CommandResult {
  first = run_command(command)
  spare =
    first.stderr.lines().filter_map(line => (try line.strip_prefix(`regroup: remove "`)).cut('"').0)
  if spare.is_empty() { return first }
  for path in spare { in_docs(top => top.remove(path)) }
  run_command(command)
}

// What a user would do after a run that may not have got as far as its report.
fn finish_after(first: CommandResult) {
  resumed = recover("resume docs")
  if resumed.exit_code == 0 { return }
  expect resumed == refused("there's no unfinished run here")
  if first.stdout.is_empty() { expect run_command("apply docs moves").exit_code == 0 }
}

test "whatever fails, the run can be finished" with scenarios {
  with_table(tangle, () => {
    set_access("c", 0o750, 1000)
    finish_after(simulate(() => run_command("apply docs moves")))
    power_loss()
    expect on_disk() == expected(tangle) and mode_and_user("c") == (0o750, 1000)
  })
}

test "whatever fails, an undo can be finished" with scenarios {
  with_table(tangle, () => {
    set_access("e", 0o750, 1000)
    apply_with_no_reader()
    _ = simulate(() => run_command("undo docs"))
    again = recover("undo docs")
    expect again.exit_code == 0 or again == refused("there's no unfinished run here")
    power_loss()
    expect on_disk() == expected(tangle, has_moved: false) and mode_and_user("e") == (0o750, 1000)
  })
}

test "a run is resumed or undone on a full disk" with scenarios {
  with_table(tangle, () => {
    command = each("resume", "undo")
    apply_with_no_reader()
    main_host().edit_disk(disk => disk.free_bytes = 0)
    outcome = run_command("{command} docs")
    expect (outcome.exit_code, outcome.stderr) == (0, "")
    expect on_disk() == expected(tangle, has_moved: command == "resume")
  })
}

test "any table can be resumed or undone, wherever the disk failed" (seed: u32, goes_back: Bool)
    with scenarios {
  var rng = random.new(seed)
  files = samples.random_files(edit rng)
  with_table(files, () => {
    first = run_on_failing_disk("apply docs moves", rng.below(40))
    undoes = goes_back and is_unfinished()
    if undoes { expect run_command("undo docs").exit_code == 0 } else { finish_after(first) }
    expect on_disk() == expected(files, has_moved: not undoes)
  })
}

test "a file that takes a name during the run isn't overwritten" with scenarios {
  with_table("a>b", () => {
    operation = each(1..=60)
    (first, intruded) = sim.pause_at_file_operation(
      operation,
      1m,
      () => run_command("apply docs moves"),
      _ => if read_file("docs/b") is none { write_file("docs/b", "intruder") },
    )

    if operation == 60 { expect intruded is none }  // So no operation was left out.
    if first.exit_code != 0 {
      expect read_file("docs/a") == "a" and read_file("docs/b") == "intruder"
      in_docs(top => top.rename_new("b", "c"))
      finish_after(first)
      expect on_disk() == ["b=a", "c=intruder"]
    } else {
      expect on_disk() == ["b=a"]
    }
  })
}

test "no table is accepted while a run is unfinished" with scenarios {
  with_table(tangle, () => {
    apply_with_no_reader()
    expect run_command("{each("plan", "apply")} docs moves")
      == refused("an earlier run is unfinished, so resume or undo it first")
  })
}

fn unfinished_in(folder: Str) -> Text {
  "an earlier run in \"{folder}\" is unfinished, so resume or undo it first"
}

test "a run doesn't break into an unfinished one in a folder below its root" with scenarios {
  with_table("sub/a>sub/c sub/b", () => {
    write_file("swap", "a\tb\nb\ta\n")
    apply_with_no_reader("docs/sub swap")
    expect run_command("{each("apply", "plan")} docs moves") == refused(unfinished_in("sub"))
    expect run_command("undo docs/sub").exit_code == 0
    expect on_disk() == expected("sub/a sub/b")
  })
}

test "a journal only stops a table whose old or new paths lead into its folder" with scenarios {
  with_files(
    ["top", "sub/a", "sub/b", "sub/.regroup-journal", "team/inbox/.regroup-journal"],
    () => {
      expect run_command("apply docs -", input: "top\tfirst\nsub/a\tsub/c\n")
        == refused(unfinished_in("sub"))
      expect run_command("plan docs -", input: "top\tteam/inbox/new/top\n")
        == refused(unfinished_in("team/inbox"))

      // The other run may be why a file is missing.
      expect run_command("plan docs -", input: "sub/gone\tx\n") == refused(unfinished_in("sub"))
      expect run_command("apply docs -", input: "top\tfirst\n")
        == CommandResult { stdout: report_of(1, [0, 1, 0, 0, 0], singly: 1) }
    },
  )
}

test "a table is refused just if it leads into a folder that has a journal" (seed: u32)
    with scenarios {
  var rng = random.new(seed)
  files = samples.random_files(edit rng)
  listed_paths =
    files.words().filter(word => word.has('>')).flat_map(word => word.split('>').list())
  with_table(files, () => {
    folders = expected(files, has_moved: false).filter_map(entry => entry.strip_suffix("/"))
    busy = folders.filter(_ => rng.below(5) == 0)
    for folder in busy { write_file("docs/{folder}/.regroup-journal", "stopped") }
    entered = busy.filter(folder => listed_paths.any(path => path.starts_with("{folder}/")))
    before = on_disk()
    outcome = run_command("{["plan", "apply"][rng.below(2)]} docs moves")
    if entered.is_empty() {
      expect outcome.exit_code == 0
    } else {
      problems = entered.map(folder => unfinished_in(folder)).sorted().join("\nregroup: ")
      expect outcome == refused(problems) and on_disk() == before
    }
  })
}
