// A recovery tells a file's hard links apart.
import file_details
import random
import server/scenarios { read_file, run_command, write_file }
import ../helpers/machine {
  apply_until, apply_with_no_reader, expected, in_docs, mode_and_user, names_on_disk, on_disk,
  refused, set_access, with_table,
}

test "an undo brings back an empty folder, and each of a file's hard links" with scenarios {
  with_table("a/1>b/1 a/2>b/2", () => {
    in_docs(top => {
      top.make_folders("b")
      for name in ["a/3", "a/4"] { file_details.make_hard_link_in(top, "a/1", name) }
    })

    write_file("moves", "a/1\tb/1\na/2\tb/2\na/3\tb/5\n")
    before = on_disk()
    apply_with_no_reader()
    expect run_command("undo docs").exit_code == 0 and on_disk() == before
  })
}

// Replaces each of these files with a hard link to the first.
fn link_together(paths: [Str]) {
  in_docs(
    top => for path in paths[1..] {
      top.remove(path)
      file_details.make_hard_link_in(top, paths[0], path)
    }
  )
}

test "a resume doesn't swap folders that share files by hard links" with scenarios {
  public = "public/1>www/1 public/2>www/2 public/3>www/3"
  hr = "hr/1>staff/1 hr/2>staff/2 hr/3>staff/3 hr/pay>staff/pay"
  with_table(each("a>b {public} {hr}", "a>b {hr} {public}"), () => {
    for name in ["1", "2", "3"] { link_together(["hr/{name}", "public/{name}"]) }
    set_access("hr", 0o700, 0)
    apply_until("b")
    expect run_command("resume docs --record done.log").exit_code == 0
    expect (read_file("done.log") else "").lines().sorted()
      == [`move "a" to "b"`, `move folder "hr" to "staff"`, `move folder "public" to "www"`]
    expect mode_and_user("staff") == (0o700, 0) and mode_and_user("www") == (0o755, 0)
  })
}

test "hard links cost a recovery none of its savings" with scenarios {
  var rng = random.new(1)
  var words = List.filled_by(48, i => {
    "rel{i / 12}/{i % 3}/{i % 12}>archive/r{i / 12}/{i % 3}/{i % 12}"
  })

  rng.shuffle(edit words)
  with_table(words.join(" "), () => {
    for i in 0..12 {
      paths = List.filled_by(4, release => "rel{release}/{i % 3}/{i}")
      link_together(paths.map(path => path[..]))
    }

    apply_until("archive/r{each(0..4)}")
    moved = in_docs(top => top.list_names("archive").size)
    (command, needed) = each(("resume", 4 - moved), ("undo", moved + 1))
    expect run_command("{command} docs").stdout.lines().get(1) == "operations: {needed}"
  })
}

test "a file doesn't go to the path of a hard link that has been removed or replaced"
    with scenarios {
  with_table("a>b hr/pay>hr/pay-2026 public/index>public/start public/pay", () => {
    link_together(["hr/pay", "public/pay"])
    if each(false, true) { apply_until("b") } else { apply_with_no_reader() }
    in_docs(top => top.remove("public/pay"))
    is_replaced = each(false, true)
    if is_replaced { write_file("docs/public/pay", "public/pay") }

    command = each("resume", "undo")
    problem = `what was at "public/pay" has been replaced or removed`
    expect run_command("{command} docs") == refused("{problem} (see --skip-missing)")
    skipped = run_command("{command} docs --skip-missing")
    expect (skipped.exit_code, skipped.stderr) == (0, "regroup: {problem}\n")
    left = "a>b hr/pay>hr/pay-2026 public/index>public/start"
    expect on_disk()
      == expected(if is_replaced { "{left} public/pay" } else { left }, command == "resume")
  })
}

test "two links that trade names are told apart while one is parked" with scenarios {
  with_table("a>b b>a", () => {
    link_together(["a", "b"])
    apply_with_no_reader()
    in_docs(top => top.rename_new("a", ".regroup-parked-1"))  // It's as if the run had just begun.
    (command, wanted) = each(
      ("resume", [`move "b" to "a"`, `move ".regroup-parked-1" to "b"`].join("\n")),
      ("undo", `move ".regroup-parked-1" to "a"`),
    )

    expect run_command("{command} docs --record done.log").exit_code == 0
    expect read_file("done.log") == "{wanted}\n"
  })
}

test "a link that someone has moved is only sent on if none of the others is missing"
    with scenarios {
  with_table("a>b hr/pay>hr/pay-2026 hr/old/x>hr/old/y public/pay>public/pay", () => {
    link_together(["hr/pay", "public/pay"])
    apply_until("b")
    in_docs(top => top.rename_new("hr/pay", "hr/old/pay"))
    is_removed = each(false, true)
    if is_removed { in_docs(top => top.remove("public/pay")) }
    outcome = run_command("resume docs --skip-missing")
    expect (outcome.exit_code, outcome.stderr.lines().size) == (0, if is_removed { 2 } else { 0 })
    expect names_on_disk().filter(name => name.contains("pay")).join(" ")
      == if is_removed { "hr/old/pay" } else { "hr/pay-2026 public/pay" }
  })
}
