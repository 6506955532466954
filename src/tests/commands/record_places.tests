// Which files can be the record.
import file_details
import random
import system
import server/scenarios { CommandResult, read_file, run_command, write_file }
import /src/access { Operator }
import /src/journal { Journal }
import /src/samples
import ../helpers/machine {
  apply_until, apply_with_no_reader, expected, in_docs, is_unfinished, its_record, old_to_new,
  on_disk, run_on_failing_disk, with_table,
}

fn unusable(name: Str, why: Str) -> CommandResult {
  CommandResult { exit_code: 2, stderr: "regroup: \"{name}\" can't be the record, since {why}\n" }
}

const among_the_files = "it's one of the files below the root"
const in_the_way = "it would be in the run's way"

test "the record can't be one of the tree's files or in the run's way, however it's named"
    with scenarios {
  with_table("{old_to_new} gone/1>1 x>y y>x keep closed/deep/keep", () => {
    in_docs(_ => {
      file_details.make_symlink("docs/keep", "to-file")
      file_details.make_symlink("docs/old", "to-folder")
      file_details.make_symlink("docs/new", "to-nothing")
      file_details.make_hard_link("docs/closed/deep/keep", "twin")
    })

    (name, why) = each(
      ("docs/old/a", among_the_files),
      ("docs/keep", among_the_files),
      ("docs/closed/deep/keep", among_the_files),
      ("docs/old/../keep", among_the_files),
      ("to-file", among_the_files),
      ("twin", `it's a hard link to "closed/deep/keep", below the root`),
      ("to-nothing", "it's a link that leads nowhere"),
      ("docs/.regroup-journal", "its name is reserved for the journal"),
      ("docs/attic-c", in_the_way),
      ("docs/new", in_the_way),
      ("docs/.regroup-parked-1", in_the_way),
      ("docs/old/done.log", in_the_way),
      ("docs/gone/done.log", in_the_way),
      ("to-folder/done.log", in_the_way),
    )

    before = on_disk()
    expect run_command("apply docs moves --record {name}") == unusable(name, why)
    expect on_disk() == before
  })
}

test "a recovery's record can't be one of the tree's files, or block another recovery"
    with scenarios {
  with_table("{old_to_new} a>a/b empty closed/keep", () => {
    write_file("docs/empty", "")
    apply_with_no_reader()
    write_file("docs/newcomer", "new")
    (name, why) = each(
      ("docs/new/a", among_the_files),
      ("docs/closed/keep", among_the_files),
      ("docs/newcomer", among_the_files),
      ("docs/.regroup-journal", among_the_files),
      ("docs/empty", in_the_way),
      ("docs/old", in_the_way),
      ("docs/a/done.log", in_the_way),
    )

    before = on_disk(skips_journal: true)
    expect run_command("{each("resume", "undo")} docs --record {name}") == unusable(name, why)
    expect on_disk(skips_journal: true) == before
    expect run_command("undo docs").exit_code == 0
  })
}

test "the record can't be the table" with scenarios {
  with_table(old_to_new, () => {
    rows = read_file("moves")
    name = each("moves", "./moves")
    expect run_command("apply docs moves --record {name}") == unusable(name, "it's the table")
    expect read_file("moves") == rows and on_disk() == expected(old_to_new, has_moved: false)
  })
}

test "a recovery adds to no file that was there before the run, but can have a new record"
    with scenarios {
  with_table(old_to_new, () => {
    write_file("docs/other/e", "")
    write_file("docs/other/earlier.log", "move \"x\" to \"y\"\n")
    apply_until("new")
    (command, name) = (each("resume", "undo"), each("docs/other/e", "docs/other/earlier.log"))
    before = on_disk(skips_journal: true)
    expect run_command("{command} docs --record {name}") == unusable(name, among_the_files)
    expect on_disk(skips_journal: true) == before
    expect run_command("{command} docs --record docs/other/new.log").exit_code == 0
  })
}

test "a record that's out of the way can be below the root, and a recovery shares it"
    with scenarios {
  with_table("{old_to_new} closed/deep/keep", () => {
    name = each("docs/done.log", "docs/old.log", "docs/closed/deep/done.log")
    apply_until(each("attic-c", "new"), "--record {name}")
    expect run_command("resume docs --record {name}").exit_code == 0
    expect read_file(name) == its_record
    expect run_command("apply docs - --record {name}", input: "attic-c\tc\n")
      == unusable(name, among_the_files)
  })
}

test "with an older journal, a recovery shares the run's record, and no file from before"
    with scenarios {
  with_table(old_to_new, () => {
    write_file("docs/other/e", "")
    write_file("docs/other/earlier.log", its_record)
    (name, denied) = each(("docs/done.log", "attic-c"), ("docs/other/done.log", "new"))
    apply_until(denied, "--record {name}")
    in_docs(top => {
      (saved, time) = (
        journal.load(top, Operator.current(), none) catch _ { panic("no journal") },
        journal.time_of_saving(top),
      )
      journal.save(top, Journal { paths: saved.paths, items: saved.items, folders: saved.folders })
      file_details.set_metadata(top, journal.file_name, modified: time)
    })

    for other in ["docs/other/e", "docs/other/earlier.log"] {
      expect run_command("resume docs --record {other}") == unusable(other, among_the_files)
    }

    expect run_command("resume docs --record {name}").exit_code == 0
    expect read_file(name) == its_record
  })
}

test "an undo doesn't carry off a folder that no row leads into, if its record is in there"
    with scenarios {
  files = "b/a/1>c/a/1 b/3>c/3 b/4>c/4 b/5>c/5 c/1 c/a/closed/1 y/1>z/1"
  with_table(files, () => {
    apply_until("z", "--record docs/c/a/closed/log")
    outcome = run_command("undo docs --record docs/c/a/closed/log")
    expect (outcome.exit_code, outcome.stderr) == (0, "")
    expect on_disk().filter(entry => not entry.contains("log="))
      == expected(files, has_moved: false)
  })
}

test "a record may have a second name that's outside the root" with scenarios {
  with_table(old_to_new, () => {
    write_file("done.log", "")
    in_docs(_ => file_details.make_hard_link("done.log", "twin"))
    expect run_command("apply docs moves --record done.log").exit_code == 0
    expect read_file("done.log") == its_record
  })
}

test "wherever the record is put, it changes no file and no operation" (seed: u32, goes_back: Bool)
    with scenarios {
  var rng = random.new(seed)
  files = samples.random_files(edit rng)
  before = expected(files, has_moved: false)
  folders = before.filter(entry => entry.ends_with("/")) + [""]
  path = folders[rng.below(folders.size)] + ["a", "1", "log", "log"][rng.below(4)]
  with_table(files, () => {
    planned = run_command("plan docs moves").stdout
    first = run_on_failing_disk("apply docs moves --record docs/{path}", rng.below(60))
    if first.stderr.contains("can't be the record") {
      expect first.exit_code == 2 and on_disk() == before
      return
    }

    if first.exit_code == 0 {
      expect "{read_file("docs/{path}") else ""}{first.stdout}" == planned
    }

    has_stopped = is_unfinished()
    if has_stopped {
      command = if goes_back { "undo" } else { "resume" }
      outcome = run_command("{command} docs --record docs/{path}")
      expect (outcome.exit_code, outcome.stderr) == (0, "")
    }

    has_moved = if has_stopped { not goes_back } else { not first.stdout.is_empty() }
    expect on_disk().filter(entry => not entry.starts_with("{path}=")) == expected(files, has_moved)
  })
}

test "no command adds to the table or to a file that was in the tree, whatever it holds or is called" (
  seed: u32,
) with scenarios {
  var rng = random.new(seed)
  files = samples.random_files(edit rng) + " closed/keep closed/deep/keep"
  with_table(files, () => {
    for word in files.words() {
      write_file("docs/{word.cut('>').0}", ["", its_record][rng.below(2)])
    }

    (change, options) = (rng.below(30), ["", " --record docs/done.log"][rng.below(2)])
    _ = run_on_failing_disk("apply docs moves{options}", change)
    has_stopped = is_unfinished()
    if not has_stopped { write_file("moves", "closed/keep\tclosed/kept\n") }

    before = (on_disk(skips_journal: true), read_file("moves"))
    paths = before.0.filter_map(entry => entry.cut('=').1.map(_ => "docs/{entry.cut('=').0}"))
    for at, path in paths.filter(path => path != "docs/done.log") + ["moves"] {
      name = if rng.below(2) == 0 { path } else { "alias{at}" }
      if name != path {
        in_docs(_ => {
          (file, alias) = (system.any_path(path), system.any_path(name))
          if rng.below(2) == 0 {
            file_details.make_symlink(file, alias)
          } else {
            file_details.make_hard_link(file, alias)
          }
        })
      }

      command = if has_stopped {
        ["resume docs", "undo docs"][rng.below(2)]
      } else {
        "apply docs moves"
      }

      expect (path, run_command("{command} --record {name}").exit_code) == (path, 2)
    }

    expect (on_disk(skips_journal: true), read_file("moves")) == before
  })
}
