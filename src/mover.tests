import system { FakeDisk }
import unix { FileControl, FileInfo }
import ./record

with Fs, Disk, FileInfo, FileControl = FakeDisk.new()

const root_user = Operator { user: 0, groups: [] }
const two_moves: List<Operation> = [:move_item("a", "b"), :move_item("c", "d")]

fn docs_with(names: [Str]) -> io.Folder {
  for name in names { Fs.write_file("docs/{name}", name) }
  io.Folder.open_to_edit("docs")
}

test "a rename that's reported as failed is recorded just if it has happened, as it may on NFS" {
  (names, lines) = each((["b", "c"], "move \"a\" to \"b\"\n"), (["a", "b"], ""), (["c", "d"], ""))
  top = docs_with(names)
  expect carry_out(top, two_moves, root_user, record.open("done.log")) fails Stopped {
    doing: `move "a" to "b"`,
    ..,
  }

  expect io.read_text("done.log") == lines
}

test "the user is told if there's no telling whether an operation has happened" {
  (top, kept) = (docs_with(["a", "c"]), record.open("done.log"))
  Fs.failing_calls = List.filled(100, 0)  // The disk has died.
  expect carry_out(top, two_moves, root_user, kept) fails Stopped {
    doing: `tell whether to record move "a" to "b"`,
    ..,
  }
}

test "a write that only fails when it's synced stops the run too" {
  (top, kept) = (docs_with(["a", "c"]), record.open("done.log"))
  Fs.failing_syncs = 1
  expect carry_out(top, two_moves, root_user, kept) fails Stopped { doing: "sync the record", .. }
}
