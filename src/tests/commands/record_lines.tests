// What --record writes.
import random
import sim
import server/scenarios { CommandResult, main_host, power_loss, read_file, run_command, write_file }
import /src/samples
import ../helpers/machine {
  apply_until, apply_with_no_reader, expected, in_docs, its_record, names_on_disk, old_to_new,
  on_disk, refused, report_of, run_on_failing_disk, tangle, with_table,
}
import ../helpers/mirror { replayed }

test "apply adds its operations to the record, and prints what it would without one"
    with scenarios {
  with_table(old_to_new, () => {
    name = each("done.log", "-")
    expect run_command("apply docs moves --record {name}")
      == CommandResult { stdout: report_of(3, [1, 1, 0, 0, 0], singly: 5) }
    expect read_file(name) == its_record
    expect run_command("apply docs - --record {name}", input: "attic-c\tnew/c\n")
      == CommandResult { stdout: report_of(1, [0, 1, 0, 0, 0], singly: 1) }
    power_loss()
    expect read_file(name) == "{its_record}move \"attic-c\" to \"new/c\"\n"
  })
}

test "the record has just the operations that plan lists, for any table" (seed: u32, keeps: Bool)
    with scenarios {
  var rng = random.new(seed)
  files = samples.random_files(edit rng)
  options = if keeps { "docs moves --keep-access" } else { "docs moves" }
  with_table(files, () => {
    listed = run_command("plan {options}").stdout.cut_text("files with a new path").0.lines()
    wanted = listed.filter(line => not line.contains(" is like ")).map(line => "{line}\n")
    expect run_command("apply {options} --record done.log").exit_code == 0
    expect read_file("done.log") == wanted.join("") and on_disk() == expected(files)
  })
}

test "a run with no operations makes an empty record" with scenarios {
  with_table("a>a", () => {
    expect run_command("apply docs moves --record done.log").exit_code == 0
    expect read_file("done.log") == ""
  })
}

test "plan takes no record, and a refused command neither makes nor changes one" with scenarios {
  with_table(old_to_new, () => {
    write_file("kept.log", "unfinished line")
    option = "--record {each("done.log", "kept.log")}"
    expect run_command("plan docs moves {option}").exit_code == 2
    for command in ["resume", "undo"] {
      expect run_command("{command} docs {option}") == refused("there's no unfinished run here")
    }

    expect run_command("apply docs - {option}", input: "old/a\tnew/a\nold/b\tnew/a\n")
      == refused(`row 2: row 1 also sends a file to "new/a"`)
    expect run_command("apply docs - {option}", input: "x\ty\n")
      == refused(`row 1: "x" doesn't exist`)
    apply_with_no_reader()
    in_docs(top => top.remove("new/a"))
    for command in ["apply docs moves", "resume docs", "undo docs"] {
      expect run_command("{command} {option}").exit_code == 1
    }

    expect read_file("done.log") is none and read_file("kept.log") == "unfinished line"
  })
}

test "nothing is moved if the record can't be opened" with scenarios {
  with_table(old_to_new, () => {
    write_file("folder/x", "x")
    (name, why) = each(("logs/done.log", "no such file or folder"), ("folder", "it's a folder"))
    failure = CommandResult { exit_code: 2, stderr: "regroup: \"{name}\": {why}\n" }
    expect run_command("apply docs moves --record {name}") == failure
    expect on_disk() == expected(old_to_new, has_moved: false)

    apply_with_no_reader()
    before = names_on_disk()
    expect run_command("{each("resume", "undo")} docs --record {name}") == failure
    expect names_on_disk() == before
  })
}

test "a run shares its record with a resume or an undo that's given the option too" with scenarios {
  with_table("a>b c>d", () => {
    apply_until("d", "--record done.log")
    (command, added) = each(
      ("resume docs --record done.log", "move \"c\" to \"d\"\n"),
      ("undo docs --record done.log", "move \"b\" to \"a\"\n"),
      ("resume docs", ""),
    )

    expect run_command(command).exit_code == 0
    expect read_file("done.log") == "move \"a\" to \"b\"\n{added}"
  })
}

test "a failed write to the record stops the run, and the next line is a whole one" with scenarios {
  with_table("a>b c>d", () => {
    earlier = "earlier\n".repeat(100)
    write_file("done.log", earlier + "move \"x")
    main_host().edit_disk(disk => disk.max_file_size = earlier.size + 8)
    stopped = run_command("apply docs moves --record done.log")
    expect (stopped.exit_code, stopped.stdout) == (3, "")
    expect stopped.stderr.starts_with(`regroup: couldn't record move "a" to "b": "done.log": `)
    expect names_on_disk() == [".regroup-journal", "b", "c"]

    main_host().edit_disk(disk => disk.max_file_size = 1 << 30)
    expect run_command("resume docs --record done.log").exit_code == 0
    expect read_file("done.log") == "{earlier}move \"x\nmove \"c\" to \"d\"\n"
  })
}

test "runs on two roots can add to one record at once" with scenarios {
  with_table("a>b c>d", () => {
    for name in ["1", "2"] { write_file("other/{name}", name) }
    write_file("others", "1\t3\n2\t4\n")
    (first, second) = sim.pause_at_file_operation(
      each(1..=80),
      1m,
      () => run_command("apply docs moves --record done.log"),
      _ => run_command("apply other others --record done.log"),
    )

    some(other) = second else return
    expect (first.exit_code, other.exit_code) == (0, 0)
    lines = (read_file("done.log") else "").lines()
    expect lines.sorted_by(line => line.bytes.any(byte => byte.is_digit()))
      == [`move "a" to "b"`, `move "c" to "d"`, `move "1" to "3"`, `move "2" to "4"`]
  })
}

// Has the disk fail one call, and returns false if that was a write to the record.
fn record_on_failing_disk(command: Str, number: Int, counts_reads: Bool = false) -> Bool {
  outcome = run_on_failing_disk("{command} --record done.log", number, counts_reads)
  if outcome.stderr.contains("done.log") { expect outcome.exit_code is 2 | 3 }
  not outcome.stderr.contains("couldn't record")
}

fn expect_mirror_in_step(files: Str) {
  expect replayed(expected(files, has_moved: false), read_file("done.log") else "")
    == on_disk(skips_journal: true)
}

test "the record brings a mirror to where the run stopped, whichever call failed" with scenarios {
  // The folder f/g is removed, and its name is taken.
  files = "{tangle} f/g/1>1 f/2>f/g"
  with_table(files, () => {
    main_host().edit_disk(disk => disk.supports_new_renames = each(true, false))
    calls = each(0..=400)
    if record_on_failing_disk("apply docs moves", calls, counts_reads: true) {
      expect_mirror_in_step(files)
    }

    if calls == 400 { expect on_disk() == expected(files) }  // So no call was left out.
  })
}

test "one record keeps a mirror in step through any run, resumes and undos" (seed: u32)
    with scenarios {
  var rng = random.new(seed)
  files = samples.random_files(edit rng)
  with_table(files, () => {
    var command = "apply docs moves{["", " --keep-access"][rng.below(2)]}"
    for _ in 0..3 {
      if not record_on_failing_disk(command, rng.below(40)) { return }

      expect_mirror_in_step(files)
      command = ["resume docs", "undo docs"][rng.below(2)]
    }

    outcome = run_command("{command} --record done.log")
    expect outcome.exit_code == 0 or outcome == refused("there's no unfinished run here")
    expect_mirror_in_step(files)
  })
}
