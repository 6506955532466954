// What `plan` and `apply` do with --keep-access.
import server/scenarios { CommandResult, run_command, write_file }
import ../helpers/machine {
  expected, in_docs, mode_and_user, on_disk, refused, report_of, set_access, with_files, with_table,
}

test "with --keep-access, plan says what each new folder is like, and apply prints just the counts"
    with scenarios {
  with_table("old/a>new/a old/b>new/b old/c>attic-c", () => {
    report = report_of(3, [1, 1, 0, 0, 0], singly: 5)
    expect run_command("plan docs moves --keep-access").stdout == """
      move "old/c" to "attic-c"
      move folder "old" to "new"
      folder "new" is like "old"
      {report}
      """
    expect run_command("apply docs moves --keep-access") == CommandResult { stdout: report }
    expect run_command("plan docs - --keep-access", input: "attic-c\tnew/c\n").stdout
      == "move \"attic-c\" to \"new/c\"\n{report_of(1, [0, 1, 0, 0, 0], singly: 1)}"
    for command in ["resume", "undo"] {
      outcome = run_command("{command} docs --keep-access")
      expect (outcome.exit_code, outcome.stdout) == (2, "")
    }
  })
}

fn expect_plan_with_option(files: Str, lines: Str, report: Str) {
  with_table(files, () => {
    expect run_command("plan docs moves --keep-access")
      == CommandResult { stdout: "{lines}\n{report}" }
  })
}

test "a folder that moves whole can be like another that has its permissions" with scenarios {
  expect_plan_with_option(
    "p/sv/text/1>dok/sv/text/1 p/sv/text/2>dok/sv/text/2 p/sv/bilder/3>dok/sv/bilder/3",
    """
      move folder "p" to "dok"
      folder "dok" is like "p/sv/text"
      folder "dok/sv" is like "p/sv/text"
      folder "dok/sv/bilder" is like "p/sv/bilder"
      folder "dok/sv/text" is like "p/sv/text"
      """,
    report_of(3, [1, 0, 0, 0, 0], singly: 11),
  )
}

test "the earliest row among the majority names the folder" with scenarios {
  expect_plan_with_option(
    "z/9>lib/9 m/1>lib/1 m/2>lib/2 m/3>lib/3 z/keep",
    """
      move "z/9" to "m/9"
      move folder "m" to "lib"
      folder "lib" is like "z"
      """,
    report_of(4, [1, 1, 0, 0, 0], singly: 6),
  )
}

test "a folder at a file's path is new, and the root is a dot" with scenarios {
  expect_plan_with_option(
    "a>a/b/a",
    """
      park "a" as ".regroup-parked-1"
      make folder "a"
      make folder "a/b"
      move ".regroup-parked-1" to "a/b/a"
      folder "a" is like "."
      folder "a/b" is like "."
      """,
    report_of(1, [0, 1, 1, 2, 0], singly: 4),
  )
}

test "new folders are listed in byte order of their whole paths" with scenarios {
  with_files(["1", "2", "3", "4"], () => {
    write_file("moves", concat(["1\t語/1\n2\t", [0xe5], "/2\n3\ta/b/3\n4\ta-b/4\n"]))
    listed = run_command("plan docs moves --keep-access").stdout
    expect listed.lines().filter_map(line => (try line.strip_prefix(`folder "`)).cut('"').0)
      == ["a", "a-b", "a/b", `\xe5`, "語"]
  })
}

test "two files still can't be sent to one path with --keep-access" with scenarios {
  with_table("a/1>new/1 b/1>new/1", () => {
    expect run_command("apply docs moves --keep-access")
      == refused(`row 2: row 1 also sends a file to "new/1"`)
  })
}

test "a folder only moves whole to a new path if it has the permissions for it" with scenarios {
  with_table("hr/m/1>m/1 hr/m/2>m/2 hr/x team/3>t/3 team/4>t/4", () => {
    set_access("hr", 0o700, 1001)
    set_access("team", 0o2775, 1002)
    expect run_command("apply docs moves --keep-access")
      == CommandResult { stdout: report_of(4, [1, 2, 0, 1, 1], singly: 8) }
    expect mode_and_user("m") == (0o700, 1001) and mode_and_user("t") == (0o2775, 1002)
  })
}

fn unlocking(folder: Str, row: Int) -> Text {
  "the new folder \"{folder}\" wouldn't keep the file of row {row} behind every lock that it had"
    + " (you can make it yourself first)"
}

test "a table is refused if a file would lose a lock, until its folders have been made"
    with scenarios {
  files = "pub/1>z/1 hr/2>z/2 hr/3>z/3 hr/4>z/own/4 hr/5>n/5 law/6>n/6"
  with_table(files, () => {
    set_access("hr", 0o700, 1001)
    set_access("law", 0o700, 1002)
    expect run_command("{each("plan", "apply")} docs moves --keep-access")
      == refused("{unlocking("n", 5)}\nregroup: {unlocking("z", 2)}")
    expect on_disk() == expected(files, has_moved: false)

    in_docs(top => for folder in ["n", "z"] { top.make_folders(folder) })
    outcome = run_command("apply docs moves --keep-access")
    expect (outcome.exit_code, outcome.stderr) == (0, "") and on_disk() == expected(files)
    expect mode_and_user("z") == (0o755, 0) and mode_and_user("z/own") == (0o700, 1001)
  })
}
