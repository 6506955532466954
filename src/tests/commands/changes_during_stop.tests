// Files that are made, removed or edited while a run is stopped.
import server/scenarios { run_command, write_file }
import ../helpers/machine { apply_with_no_reader, in_docs, on_disk, refused, with_table }

test "what has appeared since the run began stays where it is" with scenarios {
  with_table("a/1>b/1 a/2>b/2", () => {
    apply_with_no_reader()
    write_file("docs/b/new", "new")
    in_docs(top => top.make_folders("fresh/empty"))
    expect run_command("undo docs").exit_code == 0
    expect on_disk() == ["a/", "a/1=a/1", "a/2=a/2", "b/", "b/new=new", "fresh/", "fresh/empty/"]
  })
}

test "a file that has gone since the run began is only skipped on request" with scenarios {
  with_table("a/1>b/1 a/2>b/2", () => {
    apply_with_no_reader()
    in_docs(top => top.remove("b/1"))
    problem = `what was at "a/1" has been replaced or removed`
    expect run_command("undo docs") == refused("{problem} (see --skip-missing)")

    skipped = run_command("undo docs --skip-missing")
    expect skipped.exit_code == 0 and skipped.stderr == "regroup: {problem}\n"
    expect on_disk() == ["a/", "a/2=a/2"]
  })
}

fn inode_of(path: Str) -> Int? { in_docs(top => top.stat(path)?.inode) }

test "a new file that has the inode and the name of an old one isn't taken for it" with scenarios {
  with_table("a/index>x/index b/index>y/index", () => {
    apply_with_no_reader()
    inode = inode_of("x/index")
    in_docs(top => for path in ["y/index", "x/index"] { top.remove(path) })
    in_docs(top => top.open_to_write("y/index").add("new"))
    expect inode_of("y/index") == inode
    (command, folders) = each(("resume", "y/"), ("undo", "a/ b/ y/"))
    expect run_command("{command} docs --skip-missing").exit_code == 0
    expect on_disk().join(" ") == "{folders} y/index=new"
  })
}

test "files are found in a folder of the run that has a removed file's inode" with scenarios {
  with_table("1>n/1 bad>n/bad", () => {
    apply_with_no_reader()
    inode = inode_of("n/bad")

    // It's as if the run had stopped at once, and a resume that skipped the file had stopped too.
    in_docs(top => {
      top.remove("n/bad")
      top.make_folders("made")
      top.rename_new("n/1", "made/1")
      top.remove("n")
      top.rename_new("made", "n")
    })

    expect inode_of("n") == inode
    expect run_command("undo docs --skip-missing").exit_code == 0 and on_disk() == ["1=1"]
  })
}

test "with no times of creation, an edited file counts as replaced, but a busy folder doesn't"
    with scenarios {
  with_table("a/1>b/1 a/2>b/2 a/3>b/3 a/4>b/4 a/5>b/5 a/busy/x", () => {
    apply_with_no_reader()
    write_file("docs/a/busy/y", "y")
    in_docs(top => top.open_to_write("b/1").add(" and more"))
    expect run_command("undo docs")
      == refused(`what was at "a/1" has been replaced or removed (see --skip-missing)`)
  })
}
