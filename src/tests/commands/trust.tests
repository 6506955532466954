// Journals that are damaged, forged or another user's.
import file_details
import sim
import server/scenarios { CommandResult, read_file, run_command, write_file }
import /src/journal { Journal, SavedItem, SavedPath }
import ../helpers/machine {
  apply_with_no_reader, expected, in_docs, mode_and_user, names_on_disk, on_disk, refused,
  set_access, tangle, with_files, with_table,
}

test "a damaged journal is refused" with scenarios {
  with_table(tangle, () => {
    apply_with_no_reader()
    in_docs(top => top.open_to_write(".regroup-journal").write_at(20, "damage"))
    expect run_command("resume docs") == refused(".regroup-journal is damaged")
  })
}

// Leaves a journal that sends the file a to the place numbered `to`. The names get numbers from 2.
fn forge_journal(names: [(u32, Str)], to: u32) {
  paths: List<SavedPath> = [SavedPath { parent: 0, name: "a" }]
  more = names.map(((parent, name)) => SavedPath { parent, name })
  in_docs(top => {
    inode = top.stat("a")?.inode else panic("no file")
    journal.save(top, Journal {
      paths: paths + more,
      items: [SavedItem { inode, from: 1, to }],
      folders: [],
    })
  })
}

test "a forged journal that makes no sense, or leads out of the root, is refused" with scenarios {
  with_files(["a"], () => {
    match each(0..6) {
      0 => forge_journal([], to: 2)
      1 => forge_journal([(2, "b")], to: 2)
      2 => forge_journal([(0, "a"), (0, "b")], to: 3)
      3 => forge_journal([(0, ".."), (2, "b")], to: 3)
      4 => forge_journal([(0, "../b")], to: 2)
      else => forge_journal([(0, "")], to: 2)
    }

    expect run_command("{each("resume", "undo")} docs") == refused(".regroup-journal is damaged")
    expect read_file("docs/a") == "a"
  })
}

test "a forged journal can't send a file through a link" with scenarios {
  with_files(["a"], () => {
    write_file("outside/x", "x")
    in_docs(_ => file_details.make_symlink("outside", "docs/link"))
    forge_journal([(0, "link"), (2, "b")], to: 3)
    expect run_command("resume docs") == refused(`"link" would have to be both a file and a folder`)
  })
}

fn distrusted(owner: Int) -> CommandResult {
  refused(".regroup-journal belongs to user {owner}, so it's only followed with --trust {owner}")
}

test "root doesn't follow a journal that a user has brought from another tree" with scenarios {
  with_table("hr/x>x", () => {
    set_access("hr", 0o777, 1001)
    apply_with_no_reader()
    set_access(".regroup-journal", 0o600, 1001)

    // From here on, docs stands for the other tree.
    write_file("docs/hr/pay", "pay")
    set_access("hr", 0o700, 1002)
    before = names_on_disk()
    outcome = run_command("{each("undo", "resume")} docs")
    expect mode_and_user("hr") == (0o700, 1002) and names_on_disk() == before
    expect outcome == distrusted(1001) and mode_and_user(".regroup-journal") == (0o600, 1001)
  })
}

test "a journal is followed just if it's one's own, or if its owner is named" with scenarios {
  with_table("a>b", () => {
    (owner, named, command) = (each(0, 1001), each(0, 1001, 1002), each("resume", "undo"))
    apply_with_no_reader()
    set_access(".regroup-journal", 0o600, owner)
    outcome = run_command("{command} docs --trust {named}")
    if owner == 0 or owner == named {
      expect outcome.exit_code == 0 and on_disk() == expected("a>b", has_moved: command == "resume")
    } else {
      expect outcome == distrusted(owner) and names_on_disk() == [".regroup-journal", "b"]
    }
  })
}

test "another user's journal isn't followed, whenever it takes the place of one's own"
    with scenarios {
  with_files(["a"], () => {
    forge_journal([(0, "theirs")], to: 2)
    set_access(".regroup-journal", 0o600, 1001)
    in_docs(top => top.rename_new(".regroup-journal", ".regroup-journal-2"))
    forge_journal([(0, "ours")], to: 2)
    operation = each(1..=60)
    (outcome, swapped) = sim.pause_at_file_operation(
      operation,
      1m,
      () => run_command("resume docs"),
      _ => in_docs(top => top.rename(".regroup-journal-2", ".regroup-journal")),
    )

    if operation == 60 { expect swapped is none }  // So no operation was left out.
    if outcome.exit_code == 0 {
      expect read_file("docs/ours") == "a"
    } else {
      expect outcome == distrusted(1001) and read_file("docs/a") == "a"
    }
  })
}

test "--trust takes a user's number, and makes up for nothing else" with scenarios {
  with_files(["a"], () => {
    expect run_command("resume docs --trust 1001") == refused("there's no unfinished run here")
    for word in ["ann", "-1", "1.5", "1001x", "4294968297", ""] {
      outcome = run_command("undo docs --trust={word}")
      expect (word, outcome.exit_code, outcome.stdout) == (word, 2, "")
    }

    write_file("docs/.regroup-journal", "not a journal\n")
    expect run_command("undo docs --trust 54321") == refused(".regroup-journal is damaged")
  })
}
