// Tables that can't be carried out are refused.
import file_details
import server/scenarios { CommandResult, main_host, run_command }
import ../helpers/machine { expected, in_docs, on_disk, refused, with_files, with_table }

test "a table that sends two files to one path is refused" with scenarios {
  files = "x>y a>c b>c"
  with_table(files, () => {
    expect run_command("{each("plan", "apply")} docs moves")
      == refused(`row 3: row 2 also sends a file to "c"`)
    expect on_disk() == expected(files, has_moved: false)
  })
}

test "a table that can't be read is an error" with scenarios {
  with_files(["a"], () => {
    expect run_command("plan docs absent")
      == CommandResult { exit_code: 2, stderr: "regroup: \"absent\": no such file or folder\n" }
  })
}

test "a row has to name a file" with scenarios {
  with_files(["a/x"], () => {
    expect run_command("plan docs -", input: "b/x\tc\n") == refused(`row 1: "b/x" doesn't exist`)
    expect run_command("plan docs -", input: "a\tc\n")
      == refused(`row 1: "a" is a folder, not a file`)
  })
}

test "a file can't replace a folder that no row leads into" with scenarios {
  with_files(["a", "b/x"], () => {
    expect run_command("plan docs -", input: "a\tb\n")
      == refused(`"b" is taken by something that isn't being moved`)
  })
}

test "a row can't lead to another file system" with scenarios {
  with_files(["a", "usb/x"], () => {
    main_host().edit_disk(disk => disk.mount("docs/usb"))
    for row in ["a\tusb/new/a", "usb/x\tx"] {
      expect run_command("plan docs -", input: row)
        == refused(`row 1: "usb" is another file system`)
    }
  })
}

test "a file can't be sent onto an unlisted one, or out of the root" with scenarios {
  with_files(["a", "b"], () => {
    expect run_command("apply docs -", input: "a\tb\n")
      == refused(`"b" is taken by something that isn't being moved`)
    expect run_command("apply docs -", input: "a\t../outside\n")
      == refused(`row 1: "../outside" has a part that's empty, . or ..`)
    expect on_disk() == expected("a b")
  })
}

test "a link is moved as a file, and is never followed" with scenarios {
  with_files(["real/x"], () => {
    in_docs(_ => file_details.make_symlink("real", "docs/link"))
    expect run_command("apply docs -", input: "link/x\ty")
      == refused(`row 1: "link/x" doesn't exist`)
    expect run_command("apply docs -", input: "real/x\tlink/y")
      == refused(`"link" would have to be both a file and a folder`)
    expect run_command("apply docs -", input: "link\tother").exit_code == 0
    expect on_disk() == ["other links to real", "real/", "real/x=real/x"]
  })
}
