// These tests run the real main on a simulated machine.
import file_details
import random
import sim
import system
import server/scenarios { CommandResult, main_host, power_loss, read_file, run_command, write_file }
import ./access { Operator }
import ./journal { Journal }
import ./samples
import ./tests/helpers/machine {
  apply_until, apply_with_no_reader, expected, in_docs, is_unfinished, its_record, names_on_disk,
  old_to_new, on_disk, refused, report_of, run_on_failing_disk, tangle, with_table,
}
import ./tests/helpers/mirror { replayed }

// Runs a scene on a simulated machine, where `run_command` runs the real main.
pub fn on_machine(scene: fn()) { scenarios.run(main, autostart: false, scene) }

test "apply adds its operations to the record, and prints what it would without one"
    with scenarios {
  with_table(old_to_new, () => {
    name = each("done.log", "-")
    expect run_command("apply docs moves --record {name}")
      == CommandResult { stdout: report_of(3, [1, 1, 0, 0, 0], singly: 5) }
    expect read_file(name) == its_record
    expect run_command("apply docs - --record {name}", input: "attic-c\tnew/c\n")
      == CommandResult { stdout: report_of(1, [0, 1, 0, 0, 0], singly: 1) }
    power_loss()
    expect read_file(name) == "{its_record}move \"attic-c\" to \"new/c\"\n"
  })
}

test "the record has just the operations that plan lists, for any table" (seed: u32, keeps: Bool)
    with scenarios {
  var rng = random.new(seed)
  files = samples.random_files(edit rng)
  options = if keeps { "docs moves --keep-access" } else { "docs moves" }
  with_table(files, () => {
    listed = run_command("plan {options}").stdout.cut_text("files with a new path").0.lines()
    wanted = listed.filter(line => not line.contains(" is like ")).map(line => "{line}\n")
    expect run_command("apply {options} --record done.log").exit_code == 0
    expect read_file("done.log") == wanted.join("") and on_disk() == expected(files)
  })
}

test "a run with no operations makes an empty record" with scenarios {
  with_table("a>a", () => {
    expect run_command("apply docs moves --record done.log").exit_code == 0
    expect read_file("done.log") == ""
  })
}

test "plan takes no record, and a refused command neither makes nor changes one" with scenarios {
  with_table(old_to_new, () => {
    write_file("kept.log", "unfinished line")
    option = "--record {each("done.log", "kept.log")}"
    expect run_command("plan docs moves {option}").exit_code == 2
    for command in ["resume", "undo"] {
      expect run_command("{command} docs {option}") == refused("there's no unfinished run here")
    }

    expect run_command("apply docs - {option}", input: "old/a\tnew/a\nold/b\tnew/a\n")
      == refused(`row 2: row 1 also sends a file to "new/a"`)
    expect run_command("apply docs - {option}", input: "x\ty\n")
      == refused(`row 1: "x" doesn't exist`)
    apply_with_no_reader()
    in_docs(top => top.remove("new/a"))
    for command in ["apply docs moves", "resume docs", "undo docs"] {
      expect run_command("{command} {option}").exit_code == 1
    }

    expect read_file("done.log") is none and read_file("kept.log") == "unfinished line"
  })
}

test "nothing is moved if the record can't be opened" with scenarios {
  with_table(old_to_new, () => {
    write_file("folder/x", "x")
    (name, why) = each(("logs/done.log", "no such file or folder"), ("folder", "it's a folder"))
    failure = CommandResult { exit_code: 2, stderr: "regroup: \"{name}\": {why}\n" }
    expect run_command("apply docs moves --record {name}") == failure
    expect on_disk() == expected(old_to_new, has_moved: false)

    apply_with_no_reader()
    before = names_on_disk()
    expect run_command("{each("resume", "undo")} docs --record {name}") == failure
    expect names_on_disk() == before
  })
}

test "a run shares its record with a resume or an undo that's given the option too" with scenarios {
  with_table("a>b c>d", () => {
    apply_until("d", "--record done.log")
    (command, added) = each(
      ("resume docs --record done.log", "move \"c\" to \"d\"\n"),
      ("undo docs --record done.log", "move \"b\" to \"a\"\n"),
      ("resume docs", ""),
    )

    expect run_command(command).exit_code == 0
    expect read_file("done.log") == "move \"a\" to \"b\"\n{added}"
  })
}

test "a failed write to the record stops the run, and the next line is a whole one" with scenarios {
  with_table("a>b c>d", () => {
    earlier = "earlier\n".repeat(100)
    write_file("done.log", earlier + "move \"x")
    main_host().edit_disk(disk => disk.max_file_size = earlier.size + 8)
    stopped = run_command("apply docs moves --record done.log")
    expect (stopped.exit_code, stopped.stdout) == (3, "")
    expect stopped.stderr.starts_with(`regroup: couldn't record move "a" to "b": "done.log": `)
    expect names_on_disk() == [".regroup-journal", "b", "c"]

    main_host().edit_disk(disk => disk.max_file_size = 1 << 30)
    expect run_command("resume docs --record done.log").exit_code == 0
    expect read_file("done.log") == "{earlier}move \"x\nmove \"c\" to \"d\"\n"
  })
}

// Has the disk fail one call, and returns false if that was a write to the record.
fn record_on_failing_disk(command: Str, number: Int, counts_reads: Bool = false) -> Bool {
  outcome = run_on_failing_disk("{command} --record done.log", number, counts_reads)
  if outcome.stderr.contains("done.log") { expect outcome.exit_code is 2 | 3 }
  not outcome.stderr.contains("couldn't record")
}

fn expect_mirror_in_step(files: Str) {
  expect replayed(expected(files, has_moved: false), read_file("done.log") else "")
    == on_disk(skips_journal: true)
}

test "the record brings a mirror to where the run stopped, whichever call failed" with scenarios {
  // The folder f/g is removed, and its name is taken.
  files = "{tangle} f/g/1>1 f/2>f/g"
  with_table(files, () => {
    main_host().edit_disk(disk => disk.supports_new_renames = each(true, false))
    calls = each(0..=400)
    if record_on_failing_disk("apply docs moves", calls, counts_reads: true) {
      expect_mirror_in_step(files)
    }

    if calls == 400 { expect on_disk() == expected(files) }  // So no call was left out.
  })
}

test "one record keeps a mirror in step through any run, resumes and undos" (seed: u32)
    with scenarios {
  var rng = random.new(seed)
  files = samples.random_files(edit rng)
  with_table(files, () => {
    var command = "apply docs moves{["", " --keep-access"][rng.below(2)]}"
    for _ in 0..3 {
      if not record_on_failing_disk(command, rng.below(40)) { return }

      expect_mirror_in_step(files)
      command = ["resume docs", "undo docs"][rng.below(2)]
    }

    outcome = run_command("{command} --record done.log")
    expect outcome.exit_code == 0 or outcome == refused("there's no unfinished run here")
    expect_mirror_in_step(files)
  })
}

test "runs on two roots can add to one record at once" with scenarios {
  with_table("a>b c>d", () => {
    for name in ["1", "2"] { write_file("other/{name}", name) }
    write_file("others", "1\t3\n2\t4\n")
    (first, second) = sim.pause_at_file_operation(
      each(1..=80),
      1m,
      () => run_command("apply docs moves --record done.log"),
      _ => run_command("apply other others --record done.log"),
    )

    some(other) = second else return
    expect (first.exit_code, other.exit_code) == (0, 0)
    lines = (read_file("done.log") else "").lines()
    expect lines.sorted_by(line => line.bytes.any(byte => byte.is_digit()))
      == [`move "a" to "b"`, `move "c" to "d"`, `move "1" to "3"`, `move "2" to "4"`]
  })
}

fn unusable(name: Str, why: Str) -> CommandResult {
  CommandResult { exit_code: 2, stderr: "regroup: \"{name}\" can't be the record, since {why}\n" }
}

const among_the_files = "it's one of the files below the root"
const in_the_way = "it would be in the run's way"

test "the record can't be one of the tree's files or in the run's way, however it's named"
    with scenarios {
  with_table("{old_to_new} gone/1>1 x>y y>x keep closed/deep/keep", () => {
    in_docs(_ => {
      file_details.make_symlink("docs/keep", "to-file")
      file_details.make_symlink("docs/old", "to-folder")
      file_details.make_symlink("docs/new", "to-nothing")
      file_details.make_hard_link("docs/closed/deep/keep", "twin")
    })

    (name, why) = each(
      ("docs/old/a", among_the_files),
      ("docs/keep", among_the_files),
      ("docs/closed/deep/keep", among_the_files),
      ("docs/old/../keep", among_the_files),
      ("to-file", among_the_files),
      ("twin", `it's a hard link to "closed/deep/keep", below the root`),
      ("to-nothing", "it's a link that leads nowhere"),
      ("docs/.regroup-journal", "its name is reserved for the journal"),
      ("docs/attic-c", in_the_way),
      ("docs/new", in_the_way),
      ("docs/.regroup-parked-1", in_the_way),
      ("docs/old/done.log", in_the_way),
      ("docs/gone/done.log", in_the_way),
      ("to-folder/done.log", in_the_way),
    )

    before = on_disk()
    expect run_command("apply docs moves --record {name}") == unusable(name, why)
    expect on_disk() == before
  })
}

test "a recovery's record can't be one of the tree's files, or block another recovery"
    with scenarios {
  with_table("{old_to_new} a>a/b empty closed/keep", () => {
    write_file("docs/empty", "")
    apply_with_no_reader()
    write_file("docs/newcomer", "new")
    (name, why) = each(
      ("docs/new/a", among_the_files),
      ("docs/closed/keep", among_the_files),
      ("docs/newcomer", among_the_files),
      ("docs/.regroup-journal", among_the_files),
      ("docs/empty", in_the_way),
      ("docs/old", in_the_way),
      ("docs/a/done.log", in_the_way),
    )

    before = on_disk(skips_journal: true)
    expect run_command("{each("resume", "undo")} docs --record {name}") == unusable(name, why)
    expect on_disk(skips_journal: true) == before
    expect run_command("undo docs").exit_code == 0
  })
}

test "a record that's out of the way can be below the root, and a recovery shares it"
    with scenarios {
  with_table("{old_to_new} closed/deep/keep", () => {
    name = each("docs/done.log", "docs/old.log", "docs/closed/deep/done.log")
    apply_until(each("attic-c", "new"), "--record {name}")
    expect run_command("resume docs --record {name}").exit_code == 0
    expect read_file(name) == its_record
    expect run_command("apply docs - --record {name}", input: "attic-c\tc\n")
      == unusable(name, among_the_files)
  })
}

test "a recovery adds to no file that was there before the run, but can have a new record"
    with scenarios {
  with_table(old_to_new, () => {
    write_file("docs/other/e", "")
    write_file("docs/other/earlier.log", "move \"x\" to \"y\"\n")
    apply_until("new")
    (command, name) = (each("resume", "undo"), each("docs/other/e", "docs/other/earlier.log"))
    before = on_disk(skips_journal: true)
    expect run_command("{command} docs --record {name}") == unusable(name, among_the_files)
    expect on_disk(skips_journal: true) == before
    expect run_command("{command} docs --record docs/other/new.log").exit_code == 0
  })
}

test "with an older journal, a recovery shares the run's record, and no file from before"
    with scenarios {
  with_table(old_to_new, () => {
    write_file("docs/other/e", "")
    write_file("docs/other/earlier.log", its_record)
    (name, denied) = each(("docs/done.log", "attic-c"), ("docs/other/done.log", "new"))
    apply_until(denied, "--record {name}")
    in_docs(top => {
      (saved, time) = (
        journal.load(top, Operator.current(), none) catch _ { panic("no journal") },
        journal.time_of_saving(top),
      )
      journal.save(top, Journal { paths: saved.paths, items: saved.items, folders: saved.folders })
      file_details.set_metadata(top, journal.file_name, modified: time)
    })

    for other in ["docs/other/e", "docs/other/earlier.log"] {
      expect run_command("resume docs --record {other}") == unusable(other, among_the_files)
    }

    expect run_command("resume docs --record {name}").exit_code == 0
    expect read_file(name) == its_record
  })
}

test "the record can't be the table" with scenarios {
  with_table(old_to_new, () => {
    rows = read_file("moves")
    name = each("moves", "./moves")
    expect run_command("apply docs moves --record {name}") == unusable(name, "it's the table")
    expect read_file("moves") == rows and on_disk() == expected(old_to_new, has_moved: false)
  })
}

test "an undo doesn't carry off a folder that no row leads into, if its record is in there"
    with scenarios {
  files = "b/a/1>c/a/1 b/3>c/3 b/4>c/4 b/5>c/5 c/1 c/a/closed/1 y/1>z/1"
  with_table(files, () => {
    apply_until("z", "--record docs/c/a/closed/log")
    outcome = run_command("undo docs --record docs/c/a/closed/log")
    expect (outcome.exit_code, outcome.stderr) == (0, "")
    expect on_disk().filter(entry => not entry.contains("log="))
      == expected(files, has_moved: false)
  })
}

test "a record may have a second name that's outside the root" with scenarios {
  with_table(old_to_new, () => {
    write_file("done.log", "")
    in_docs(_ => file_details.make_hard_link("done.log", "twin"))
    expect run_command("apply docs moves --record done.log").exit_code == 0
    expect read_file("done.log") == its_record
  })
}

test "wherever the record is put, it changes no file and no operation" (seed: u32, goes_back: Bool)
    with scenarios {
  var rng = random.new(seed)
  files = samples.random_files(edit rng)
  before = expected(files, has_moved: false)
  folders = before.filter(entry => entry.ends_with("/")) + [""]
  path = folders[rng.below(folders.size)] + ["a", "1", "log", "log"][rng.below(4)]
  with_table(files, () => {
    planned = run_command("plan docs moves").stdout
    first = run_on_failing_disk("apply docs moves --record docs/{path}", rng.below(60))
    if first.stderr.contains("can't be the record") {
      expect first.exit_code == 2 and on_disk() == before
      return
    }

    if first.exit_code == 0 {
      expect "{read_file("docs/{path}") else ""}{first.stdout}" == planned
    }

    has_stopped = is_unfinished()
    if has_stopped {
      command = if goes_back { "undo" } else { "resume" }
      outcome = run_command("{command} docs --record docs/{path}")
      expect (outcome.exit_code, outcome.stderr) == (0, "")
    }

    has_moved = if has_stopped { not goes_back } else { not first.stdout.is_empty() }
    expect on_disk().filter(entry => not entry.starts_with("{path}=")) == expected(files, has_moved)
  })
}

test "no command adds to the table or to a file that was in the tree, whatever it holds or is called" (
  seed: u32,
) with scenarios {
  var rng = random.new(seed)
  files = samples.random_files(edit rng) + " closed/keep closed/deep/keep"
  with_table(files, () => {
    for word in files.words() {
      write_file("docs/{word.cut('>').0}", ["", its_record][rng.below(2)])
    }

    (change, options) = (rng.below(30), ["", " --record docs/done.log"][rng.below(2)])
    _ = run_on_failing_disk("apply docs moves{options}", change)
    has_stopped = is_unfinished()
    if not has_stopped { write_file("moves", "closed/keep\tclosed/kept\n") }

    before = (on_disk(skips_journal: true), read_file("moves"))
    paths = before.0.filter_map(entry => entry.cut('=').1.map(_ => "docs/{entry.cut('=').0}"))
    for at, path in paths.filter(path => path != "docs/done.log") + ["moves"] {
      name = if rng.below(2) == 0 { path } else { "alias{at}" }
      if name != path {
        in_docs(_ => {
          (file, alias) = (system.any_path(path), system.any_path(name))
          if rng.below(2) == 0 {
            file_details.make_symlink(file, alias)
          } else {
            file_details.make_hard_link(file, alias)
          }
        })
      }

      command = if has_stopped {
        ["resume docs", "undo docs"][rng.below(2)]
      } else {
        "apply docs moves"
      }

      expect (path, run_command("{command} --record {name}").exit_code) == (path, 2)
    }

    expect (on_disk(skips_journal: true), read_file("moves")) == before
  })
}
