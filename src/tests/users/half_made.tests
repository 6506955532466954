// Folders that a stop leaves between being made and being given their permissions.
import random
import /src/commands
import /src/direction { Direction }
import /src/samples { overlap }
import ../helpers/fake_disk { Rights, clear_docs, docs, folders, make_files, rights_of, set_rights }
import ../helpers/old_formats { downgrade_journal }
import ../helpers/runs {
  apply_as, fail_change, fail_each_change, is_unfinished, recover_as, stop_at,
}
import ../helpers/sample_rights { set_default_acl, shared_with_us }

with commands

test "a folder that's made again doesn't inherit an ACL, wherever the run stops" {
  files = samples.manuals_to("library")
  had = Rights { mode: each(0o750, 0o700), user: 1001, group: 1001 }
  make_files(files)
  set_rights("manuals", had)
  set_default_acl()
  fail_each_change(30, () => apply_as(1001, files))
  if is_unfinished() { expect recover_as(each(0, 1001), each(Direction.all)) == "" }
  expect rights_of("manuals") == had
}

// Has root's run stop at each of its changes in turn, and resumes it.
fn stop_anywhere_and_resume(files: Str) {
  fail_each_change(70, () => apply_as(0, files))
  if is_unfinished() { expect recover_as(0, :onward) == "" }
}

test "a new folder in one that was left half made gets the group that it should" {
  files = samples.manuals_to("library") + " x>manuals/new/x"
  make_files(files)
  set_rights("manuals", shared_with_us)
  stop_anywhere_and_resume(files)
  if docs().exists("manuals/new") {
    expect rights_of("manuals/new").group == shared_with_us.group
  }
}

test "a half-made folder doesn't end at a wholly new path" {
  // a/c moves to a, so the new a/c is made as a/c/c.
  files = "x>a/c/c/x a/2>a/b/2 a/3>a/b/5 a/c/1>a/1 a/c/3>a/3 a/c/4>a/4 a/c/6 a/c/7>a/7"
  make_files(files)
  stop_anywhere_and_resume(files)
  if docs().exists("a/c/c") { expect rights_of("a/c/c").mode == 0o755 }
}

test "on a disk with no times of creation, a half-made folder loses its ACL before it's opened up" {
  files = "a/1>one y/1>z/2 z/1"
  had = Rights { mode: 0o750, user: 1001, group: 1001 }
  make_files(files)
  set_rights("a", had)
  set_default_acl()
  inode = docs().stat("a")?.inode
  stop_at("z/2", 1001, files)

  // An undo has stopped just after making it, with the inode that it had before.
  docs().make_folders("a", mode: 0o700)
  expect docs().stat("a")?.inode == inode and rights_of("a").acl == "inherited"
  downgrade_journal()  // Version 1 has no such times.
  expect recover_as(each(0, 1001), :back) == "" and rights_of("a") == had
}

// Adds a row for each old folder that has room, which sends a file to a new folder in it.
fn with_new_subfolders(files: Str) -> Text {
  ends = files.words().map(word => Text(word.cut('>').1 else word))
  old_folders = Set.of(files.words().filter_map(word => {
    (folder, some(_)) = word.cut('>').0.cut_last('/') else return none
    Text(folder)
  }))

  var more = Text(files)
  for at, folder in old_folders.keys() {
    if not ends.any(end => overlap(end, "{folder}/new")) { more.add(" x{at}>{folder}/new/x") }
  }

  more
}

fn has_default_rights(path: Str) -> Bool {
  docs().make_folders("{path}.like")
  given = rights_of("{path}.like")
  docs().remove("{path}.like")
  rights_of(path) == given
}

test "after a resume, a folder is like an old one, or like any that's made beside it" (seed: u32) {
  set_time_limit(120s)
  var rng = random.new(seed)
  files = with_new_subfolders(samples.random_files(edit rng))
  for changes in 0..40 {
    make_files(files)
    before = folders()
    for path in before { set_rights(path, shared_with_us) }
    _ = fail_change(changes, () => apply_as(0, files))

    // One that the first run has made well may be moved whole, and takes its permissions along.
    well_made = folders()
      .filter(path => has_default_rights(path))
      .map(path => (docs().stat(path)?.inode, rights_of(path)))
    if is_unfinished() { expect recover_as(0, :onward) == "" }
    for path in folders() {
      is_well_made =
        has_default_rights(path) or well_made.has((docs().stat(path)?.inode, rights_of(path)))
      expect rights_of(path) == shared_with_us or (is_well_made and not before.has(path))
    }

    clear_docs()
  }
}
