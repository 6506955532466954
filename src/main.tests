// These tests run the real main on a simulated machine.
import server/scenarios { CommandResult, main_host, run_command, write_file }

// Runs a scene in which the folder docs has these files, each holding its own first path.
fn with_files(paths: [Str], scene: fn()) {
  scenarios.run(main, autostart: false, () => {
    for path in paths { write_file("docs/{path}", path) }
    scene()
  })
}

fn refused(problem: Str) -> CommandResult {
  CommandResult {
    exit_code: 1,
    stderr: "regroup: {problem}\nregroup: refused, so nothing was moved\n",
  }
}

test "a table that sends two files to one path is refused" with scenarios {
  with_files(["a", "b"], () => {
    expect run_command("plan docs -", input: "a\tc\nb\tc\n")
      == refused(`row 2: row 1 also sends a file to "c"`)
  })
}

test "a table that can't be read is an error" with scenarios {
  with_files(["a"], () => {
    expect run_command("plan docs absent")
      == CommandResult { exit_code: 2, stderr: "regroup: \"absent\": no such file or folder\n" }
  })
}

test "a row has to name a file" with scenarios {
  with_files(["a/x"], () => {
    expect run_command("plan docs -", input: "b/x\tc\n") == refused(`row 1: "b/x" doesn't exist`)
    expect run_command("plan docs -", input: "a\tc\n")
      == refused(`row 1: "a" is a folder, not a file`)
  })
}

test "a file can't replace a folder that no row leads into" with scenarios {
  with_files(["a", "b/x"], () => {
    expect run_command("plan docs -", input: "a\tb\n")
      == refused(`"b" is taken by something that isn't being moved`)
  })
}

test "a row can't lead to another file system" with scenarios {
  with_files(["a", "usb/x"], () => {
    main_host().edit_disk(disk => disk.mount("docs/usb"))
    for row in ["a\tusb/new/a", "usb/x\tx"] {
      expect run_command("plan docs -", input: row)
        == refused(`row 1: "usb" is another file system`)
    }
  })
}

test "plan lists the operations, and counts them" with scenarios {
  with_files(["a", "b"], () => {
    expect run_command("plan docs -", input: "a\tb\nb\tnew/c\n").stdout == """
      make folder "new"
      move "b" to "new/c"
      move "a" to "b"
      files with a new path: 2
      operations: 3
        folders moved whole: 0
        single moves: 2
        temporary names: 0
        folders made: 1
        folders removed: 0
      operations if moved singly: 3
      operations saved: 0

      """
  })
}
