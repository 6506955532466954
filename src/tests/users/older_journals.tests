// Runs that older programs began. hard_links.tests has those with hard links.
import random
import /src/commands
import /src/direction { Direction }
import /src/samples
import ../helpers/fake_disk { Rights, are_in_place, folders, make_files, rights_of, set_rights }
import ../helpers/old_formats { downgrade_journal, forget_plan }
import ../helpers/runs {
  apply_as, cut_short, fail_each_change, is_unfinished, recover_as, stop_at, try_random_runs,
  warning_about,
}
import ../helpers/sample_rights { foreign, on_windows, shared_with_us }

with commands

test "a run of version 1 is resumed or undone, and a folder that has stayed keeps what it has" {
  files = samples.manuals_to("library")
  had = each(
    foreign,
    Rights { ..foreign, acl: "manuals" },
    Rights { ..foreign, mode: 0o700, acl: "manuals" },
  )
  direction = each(Direction.all)
  make_files(files)
  set_rights("manuals", had)
  stop_at("library/1", 1001, files)
  downgrade_journal()
  expect recover_as(0, direction) == "" and rights_of("manuals") == had
  expect are_in_place(files, has_moved: direction is :onward)
}

test "a folder that an unfinished resume of version 1 has locked gets its permissions back" {
  files = samples.manuals_to("library")
  make_files(files)
  set_rights("manuals", foreign)
  stop_at("library/keep", 0, files)
  set_rights("manuals", Rights { mode: 0o700, user: 0, group: 0 })
  downgrade_journal()
  expect recover_as(0, each(Direction.all)) == "" and rights_of("manuals") == foreign
}

test "an undo of version 1 moves a folder back, but can't tell if one that's gone had an ACL" {
  files = "a/1>one m/1>n/1 m/2>n/2 p/1>q/1"
  make_files(files)
  for path in ["a", "m"] { set_rights(path, shared_with_us) }
  stop_at("q", 1001, files)
  expect folders() == ["n", "p"]
  downgrade_journal()
  expect recover_as(0, :back) == warning_about("a") and are_in_place(files, has_moved: false)
  expect rights_of("a") == Rights { mode: 0o700, user: 0, group: 0 }
  expect rights_of("m") == shared_with_us
}

test "a run from before Windows ACLs counted is resumed or undone, and loses none" {
  files = each(
    samples.manuals_to("library"),
    samples.manuals_to("manuals/old"),
    "manuals/1>other/1 manuals/2>other/2 other/3>manuals/3 other/4>manuals/4",
  )

  make_files(files)
  acl: Text? = each(none, some("posix"))
  for path in folders() {
    set_rights(path, Rights { ..on_windows, acl, windows_acl: path })
  }

  before = Map.of(folders(), path => (path, rights_of(path)))
  fail_each_change(25, () => apply_as(0, files, sees_windows_acls: false))
  if not is_unfinished() { return }

  forget_plan()
  direction = each(Direction.all)
  expect recover_as(0, direction) == "" and are_in_place(files, has_moved: direction is :onward)
  for path, had in before { expect (path, rights_of(path)) == (path, had) }
}

test "an undo of such a run brings back folders that have taken the paths of others like them" {
  files = "a/1>b/1 a/2>b/2 b/3>c/3 b/4>c/4 y/1>z/1"
  make_files(files)
  for path in ["a", "b"] { set_rights(path, on_windows) }
  stop_at("z", 0, files, sees_windows_acls: false)
  expect folders() == ["b", "c", "y"]
  forget_plan()
  expect recover_as(0, :back) == "" and ["a", "b"].all(path => rights_of(path) == on_windows)
}

fn try_run_without_windows_acls(edit rng: random.Rng) {
  files = samples.random_files(edit rng)
  make_files(files)
  for path in folders() {
    set_rights(path, Rights { ..on_windows, windows_acl: "{rng.below(2)}" })
  }

  cut_short(edit rng, () => apply_as(0, files, sees_windows_acls: false))
  if is_unfinished() {
    forget_plan()
    direction = Direction.all[rng.below(2)]
    _ = recover_as(0, direction)
    expect are_in_place(files, has_moved: direction is :onward)
  }
}

test "any run from before Windows ACLs counted can be resumed or undone" (seed: u32) {
  try_random_runs(seed, try_run_without_windows_acls)
}
