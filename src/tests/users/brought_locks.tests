// A resume gives a new path the lock of the folder that was to move there.
import random
import unix { FileControl }
import /src/commands
import /src/direction { Direction }
import /src/quoting { quoted }
import /src/samples { overlap }
import ../helpers/fake_disk {
  Rights, all_rights, are_in_place, clear_docs, docs, folders, is_old_folder, make_files, rights_of,
  set_rights,
}
import ../helpers/runs {
  apply_as, cut_short, fail_change, fail_each_change, is_unfinished, recover_as, stop_at,
  stop_resume_at, try_random_runs,
}
import ../helpers/sample_rights { accesses_of, foreign, is_beyond, make_guarded_files, private }
import ../helpers/watcher { Watcher }

with commands

const hr_to_staff = "a>b hr/1>staff/1 hr/2>staff/2 hr/3>staff/3"

// Stops a run before hr has moved whole, and then keeps it from doing so.
fn stop_and_pin_hr(had: Rights) {
  make_files(hr_to_staff)
  set_rights("hr", had)
  stop_at("b", 0, hr_to_staff)
  docs().save("hr/new", "hr/new")
}

test "a folder that a resume makes in the place of one that was to move whole gets its lock" {
  had = each(private, Rights { mode: 0o2770, user: 1002, group: 1001 })
  stop_and_pin_hr(had)
  fail_each_change(20, () => recover_as(0, :onward) == "")
  if is_unfinished() { expect recover_as(0, :onward) == "" }
  expect rights_of("staff") == had and rights_of("hr") == had
  expect are_in_place("{hr_to_staff} hr/new", has_moved: true)
}

test "a folder that can't be given that lock is left private, and the resume that ends says so" {
  (user, had) = each(
    (0, Rights { ..foreign, acl: "hr" }),
    (1001, Rights { mode: 0o770, user: 1002, group: 1001 }),
  )

  stop_and_pin_hr(had)
  if each(false, true) { stop_resume_at("staff/{each(1..=3)}", user) }

  expect recover_as(user, :onward)
    == "regroup: \"staff\" couldn't be given its lock, so it's left private\n"
  expect rights_of("staff") == Rights { mode: 0o700, user, group: user }
  expect are_in_place("{hr_to_staff} hr/new", has_moved: true)
}

test "the new path gets a change that was made to the folder that was to move there" {
  (had, changed) = each(
    (private, Rights { ..private, mode: 0o750 }),
    (Rights { ..private, mode: 0o750 }, private),
    (foreign, private),
  )

  make_files(hr_to_staff)
  set_rights("hr", had)
  stop_at("b", 0, hr_to_staff)
  set_rights("hr", changed)
  if each(false, true) { docs().save("hr/new", "new") }
  expect recover_as(0, :onward) == "" and rights_of("staff") == changed
}

test "a change to a folder that has moved to its new path is kept" {
  files = "{hr_to_staff} y/1>z/1"
  make_files(files)
  set_rights("hr", Rights { ..private, mode: 0o750 })
  stop_at("z", 0, files)
  changed = each(private, foreign)
  set_rights("staff", changed)
  expect recover_as(0, :onward) == "" and rights_of("staff") == changed
}

test "a change to a folder that a resume has made is kept, with a warning if it's open to all" {
  stop_and_pin_hr(private)
  stop_resume_at("staff/{each(1..=3)}", 0)
  (mode, warning) = each(
    (0o750, ""),
    (
      0o755,
      "regroup: \"staff\" was there already, so it's left open to all and not given its lock\n",
    ),
  )

  set_rights("staff", Rights { ..private, mode })
  expect recover_as(0, :onward) == warning and rights_of("staff") == Rights { ..private, mode }
}

test "a public folder that someone makes at the new path doesn't cost the files their lock" {
  had = each(private, Rights { ..private, acl: "hr" })
  make_files(hr_to_staff)
  set_rights("hr", had)
  stop_at("b", 0, hr_to_staff)
  docs().make_folders("staff")
  if had == private and each(false, true) { docs().save("staff/new", "new") }
  var watcher = Watcher {}
  with FileControl = edit watcher { expect recover_as(0, :onward) == "" }
  expect watcher.seen.filter(((file, _)) => file.starts_with("hr/")).keys() == []
  expect rights_of("staff") == had
}

test "a folder that was only passing through the new path doesn't keep the lock from it" {
  // hr was to move to hr/old, so the new hr/old/old is made as hr/old.
  files = "x>hr/old/old/x " + List.filled_by(6, i => "hr/{i}>hr/old/{i}").join(" ")
  make_files(files)
  set_rights("hr", private)
  Fs.default_umask = each(0o022, 0o027)
  stop_at("hr/old/x", 0, files)
  expect folders() == ["hr", "hr/old"]
  docs().save("hr/new", "new")
  _ = fail_change(each(0..25), () => recover_as(0, :onward))
  if is_unfinished() { expect recover_as(0, :onward) == "" }
  expect rights_of("hr/old") == private
}

// The locks that an unbroken run brings to new paths, by moving folders whole.
fn locks_brought(files: Str, seed: Int) -> Map<Text, Rights> {
  make_guarded_files(files, seed)
  before = folders()
  expect apply_as(0, files)
  var brought = all_rights()
  accesses = accesses_of(brought)
  brought.retain((path, _) => {
    path != "" and not before.has(path) and not accesses[path].is_open() and is_old_folder(path)
  })

  clear_docs()
  brought
}

// During the first stop, new files appear in old folders, which then can't move whole.
fn try_run_with_locks(edit rng: random.Rng) {
  (files, seed) = (samples.random_crowds(edit rng), rng.below(1 << 30))
  brought = locks_brought(files, seed)
  make_guarded_files(files, seed)
  old_folders = folders()
  cut_short(edit rng, () => apply_as(0, files))
  if not is_unfinished() { return }

  ends = files.words().map(word => word.cut('>').1 else word)
  for folder in folders() {
    if old_folders.has(folder)
        and rng.below(3) == 0
        and not ends.any(end => overlap(end, "{folder}/new")) {
      docs().save("{folder}/new", "new")
    }
  }

  for _ in 0..rng.below(3) {
    direction = if rng.below(4) == 0 { Direction.back } else { :onward }
    cut_short(edit rng, () => recover_as(0, direction))
    if not is_unfinished() { return }
  }

  warnings = recover_as(0, :onward)
  for path, lock in brought {
    has = rights_of(path)
    if has != lock and is_beyond(lock, 0) {
      expect (files, path, has.mode & 0o777) == (files, path, 0o700)
      expect warnings.contains(quoted(path))
    } else {
      expect (files, path, has) == (files, path, lock)
    }
  }
}

test "a resume ends with every lock that an unbroken run brings to a new path" (seed: u32) {
  set_time_limit(120s)
  try_random_runs(seed, try_run_with_locks)
}
