// What `plan` lists and `apply` does, in a run that doesn't stop.
import random
import server/scenarios { CommandResult, check_concurrent, power_loss, run_command, write_file }
import /src/samples
import ../helpers/machine { expected, in_docs, on_disk, refused, report_of, with_files, with_table }

test "plan lists the operations, and counts them" with scenarios {
  with_files(["a", "b"], () => {
    expect run_command("plan docs -", input: "a\tb\nb\tnew/c\n").stdout == """
      make folder "new"
      move "b" to "new/c"
      move "a" to "b"
      files with a new path: 2
      operations: 3
        folders moved whole: 0
        single moves: 2
        temporary names: 0
        folders made: 1
        folders removed: 0
      operations if moved singly: 3
      operations saved: 0

      """
  })
}

test "a spreadsheet's export swaps two folders" with scenarios {
  with_files(["a/1", "a/2", "b/3", "b/4"], () => {
    write_file("moves", "\u{feff}./a/1\tb/1\r\n\r\na/2\tb/2\r\nb/3\ta/3\r\nb/4\ta/4")
    expect run_command("plan docs moves") == CommandResult {
      stdout: """
        park "a" as ".regroup-parked-1"
        move folder "b" to "a"
        move folder ".regroup-parked-1" to "b"
        {report_of(4, [2, 0, 1, 0, 0], singly: 4)}
        """,
    }
  })
}

test "with --null, a path may hold a tab or a line break, which plan escapes" with scenarios {
  with_files(["a"], () => {
    listed = `move "a" to "new\x09name\x0a"`
    expect run_command("plan docs - --null", input: "a\0new\tname\n\0")
      == CommandResult { stdout: "{listed}\n{report_of(1, [0, 1, 0, 0, 0], singly: 1)}" }
  })
}

test "each file ends where the table says, or else where it began, for good" (seed: u32)
    with scenarios {
  var rng = random.new(seed)
  files = samples.random_files(edit rng)
  with_table(files, () => {
    expect run_command("plan docs moves").exit_code == 0
    expect on_disk() == expected(files, has_moved: false)
    expect run_command("apply docs moves").exit_code == 0
    power_loss()
    expect on_disk() == expected(files)
  })
}

test "a folder that was empty all along stays" with scenarios {
  with_table("a/1>b/1 a/2>b/2 a/3>b/3", () => {
    in_docs(top => top.make_folders("a/empty"))
    expect run_command("apply docs moves").exit_code == 0
    expect on_disk() == ["a/", "a/empty/", "b/", "b/1=a/1", "b/2=a/2", "b/3=a/3"]
  })
}

test "emptied folders are removed, and the finished run can't be undone" with scenarios {
  with_table("a/1>one y/1>z/2 z/1", () => {
    expect run_command("apply docs moves")
      == CommandResult { stdout: report_of(2, [0, 2, 0, 0, 2], singly: 4) }
    expect run_command("undo docs") == refused("there's no unfinished run here")
  })
}

test "in one user's hands, a folder with a file that stays is moved whole and made again"
    with scenarios {
  with_table(samples.manuals_to("library"), () => {
    report = report_of(5, [1, 1, 0, 1, 0], singly: 6)
    expect run_command("plan docs moves").stdout == """
      move folder "manuals" to "library"
      make folder "manuals"
      move "library/keep" to "manuals/keep"
      {report}
      """
    expect run_command("apply docs moves") == CommandResult { stdout: report }
    expect run_command("resume docs") == refused("there's no unfinished run here")
  })
}

test "in one user's hands, a folder is moved whole to below its own name" with scenarios {
  with_table(samples.manuals_to("manuals/old"), () => {
    expect run_command("apply docs moves")
      == CommandResult { stdout: report_of(5, [1, 1, 1, 1, 0], singly: 6) }
  })
}

test "two runs at once act as if one ran after the other" with scenarios {
  with_table("a/1>b/1 b/1>a/1 c>d", () => {
    check_concurrent("apply docs moves", "{each("plan", "apply")} docs moves", busy: ["it's busy"])
  })
}
