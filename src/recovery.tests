// These tests have several users take turns, which main.tests can't, since its machine only has
// root. The disk keeps owners and refuses to give a folder away, but lets anyone into any folder.
import system { FakeDisk, FakeStdout }
import unix { FakeProcess, FakeStderr }
import ./commands
import ./mover { Stopped }
import ./rows
import ./samples

with Fs, Disk, FileInfo, FileControl = FakeDisk.new(),
  Process = FakeProcess.new(),
  Stdout, Console = FakeStdout.new(),
  Stderr = FakeStderr.new()

// Each user has the group of the same number, and no other.
fn act_as(user: Int) {
  Fs.user = user
  Fs.group = user
  Process.own_user = user
  Process.own_group = user
}

fn docs() -> io.Folder { io.Folder.open_to_edit("docs") }

data Rights { mode: Int, user: Int, group: Int }

fn set_rights(path: Str, rights: Rights) {
  act_as(0)
  file_details.set_metadata(docs(), path, mode: rights.mode, user: rights.user, group: rights.group)
}

fn rights_of(path: Str) -> Rights {
  details = file_details.metadata_of(docs().subfolder(path))
  Rights { mode: details.mode, user: details.user, group: details.group }
}

// Has user 1001 make the files, in the notation of `samples.layout_of`. Each holds its first path.
fn make_files(files: Str) {
  io.make_folders("docs")
  set_rights("", Rights { mode: 0o755, user: 1001, group: 1001 })
  act_as(1001)
  for word in files.words() {
    path = word.cut('>').0
    if path.cut_last('/') is (folder, some(_)) { docs().make_folders(folder) }
    docs().save(path, path)
  }
}

// Whether the files, and no others, are where they should be after the table or before it.
fn are_in_place(files: Str, has_moved: Bool) -> Bool {
  var found = List<Text>()
  for entry in docs().walk(enter: _ => true) {
    if entry.stat.kind is :file { found.push("{docs().read_text(entry.name)}>{entry.name}") }
  }

  wanted = files.words().map(word => {
    (from, to) = word.cut('>')
    "{from}>{if has_moved { to else from } else { from }}"
  })

  found.sorted() == wanted.sorted()
}

// Returns whether the run finished.
fn apply_as(user: Int, files: Str) -> Bool {
  act_as(user)
  listing = files.words().filter(word => word.has('>')).join("\n").replace(">", "\t")
  commands.apply("docs", rows.parse(listing, :lines)) catch Stopped(_) { return false }
  true
}

// Leaves a run unfinished at the step that would put something at `denied`.
fn stop_at(denied: Str, user: Int, files: Str) {
  Fs.denied = ["docs/{denied}"]
  expect not apply_as(user, files)
  Fs.denied = []
}

// Returns the warnings.
fn recover_as(user: Int, direction: Direction) -> Text {
  act_as(user)
  Stderr.bytes = []
  commands.recover("docs", direction, skips_missing: false)
  Stderr.bytes.utf8_lossy()
}

const foreign = Rights { mode: 0o755, user: 1002, group: 1002 }
const shared_with_us = Rights { mode: 0o2775, user: 1002, group: 1001 }

test "root resumes a user's run, and another user's folder keeps its permissions" {
  target = each("library", "manuals/old")
  files = samples.manuals_to(target)
  make_files(files)
  set_rights("manuals", foreign)
  stop_at("{target}/1", 1001, files)
  warnings = recover_as(0, :onward)
  expect rights_of("manuals") == foreign
  expect warnings == "" and are_in_place(files, has_moved: true)
}

test "root undoes a user's run, and another user's folder is back as it was" {
  files = "a/1>one y/1>z/2 z/1"
  make_files(files)
  set_rights("a", shared_with_us)
  set_rights("z", foreign)
  stop_at("z/2", 1001, files)
  expect not docs().exists("a")
  warnings = recover_as(0, :back)
  expect rights_of("a") == shared_with_us and rights_of("z") == foreign
  expect warnings == "" and are_in_place(files, has_moved: false)
}
