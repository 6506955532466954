// How permissions and mounts decide which folders move whole, and when the user is warned.
import server/scenarios { CommandResult, main_host, run_command }
import ../helpers/machine { expected, mode_and_user, on_disk, report_of, set_access, with_table }

const most_of_a = "a/1>b/1 a/2>b/2 a/3>b/3 a/4>b/4 a/5>b/5 a/stays"

fn folders_moved(command: Str) -> Int? {
  outcome = run_command(command)
  expect outcome.exit_code == 0
  rest = try outcome.stdout.cut_text("folders moved whole: ").1
  rest.cut('\n').0.to_int()
}

test "a folder that's made again has the permissions that it had" with scenarios {
  with_table(most_of_a, () => {
    set_access("a", 0o2750, 1000)
    expect folders_moved("apply docs moves") == 1
    expect on_disk() == expected(most_of_a) and mode_and_user("a") == (0o2750, 1000)
  })
}

test "a folder doesn't take the place of one with other permissions" with scenarios {
  with_table("a/1>b/1 a/2>b/2 a/3>b/3 b/4", () => {
    expect folders_moved("plan docs moves") == 1
    set_access("b", 0o700, 0)
    expect folders_moved("apply docs moves") == 0 and mode_and_user("b") == (0o700, 0)
  })
}

test "a folder with a file that stays only moves whole between folders that let in the same people"
    with scenarios {
  manuals = List.filled_by(5, i => "hr/manuals/{i + 1}>public/manuals/{i + 1} ").join("")
  files = "{manuals}hr/manuals/pay public/index"
  with_table(files, () => {
    expect run_command("plan docs moves").stdout == """
      move folder "hr/manuals" to "public/manuals"
      make folder "hr/manuals"
      move "public/manuals/pay" to "hr/manuals/pay"
      {report_of(5, [1, 1, 0, 1, 0], singly: 6)}
      """

    set_access("hr", 0o700, 0)
    report = report_of(5, [0, 5, 0, 1, 0], singly: 6)
    planned = run_command("plan docs moves").stdout
    expect planned.ends_with(report) and not planned.contains("pay")
    expect run_command("apply docs moves")
      == CommandResult { stdout: report, stderr: warning_of("5 files") }
    expect on_disk() == expected(files)
  })
}

test "a folder that holds another file system stays" with scenarios {
  files = most_of_a + " a/usb/x"
  with_table(files, () => {
    main_host().edit_disk(disk => disk.mount("docs/a/usb"))
    expect folders_moved("apply docs moves") == 0 and on_disk() == expected(files)
  })
}

fn warning_of(files: Str) -> Text {
  "regroup: new folders may let more people reach {files} (see --keep-access)\n"
}

test "there's one warning if files end directly in new folders without a lock that they had"
    with scenarios {
  (files, warning) = each(
    ("hr/1>new/1 hr/2>new/sub/2 hr/x pub/3>new/3", warning_of("2 files")),
    ("hr/m/1>m/1 hr/x", warning_of("1 file")),  // The folder moves whole, but not its lock.
    ("hr/1>staff/1 hr/2>staff/2", ""),          // The lock moves too.
    ("hr/1>hr/new/1 hr/x", ""),
    ("hr/1>pub/1 hr/x pub/y", ""),
  )

  with_table(files, () => {
    set_access("hr", 0o700, 0)
    for command in ["plan", "apply"] {
      outcome = run_command("{command} docs moves")
      expect (outcome.exit_code, outcome.stderr) == (0, warning)
    }
  })
}
