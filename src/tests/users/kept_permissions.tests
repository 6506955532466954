// Folders keep their permissions, whoever begins a run and whoever ends it.
import random
import /src/commands
import /src/direction { Direction }
import /src/mover { Stopped }
import /src/operations
import /src/quoting { quoted }
import /src/samples
import ../helpers/fake_disk {
  Rights, are_in_place, docs, folders, make_files, rights_of, set_rights,
}
import ../helpers/runs {
  apply_as, cut_short, fail_change, is_unfinished, recover_as, stop_at, try_random_runs,
  warning_about,
}
import ../helpers/sample_rights { foreign, is_beyond, on_windows, set_default_acl, shared_with_us }

with commands

test "root resumes a user's run, and another user's folder keeps its permissions" {
  target = each("library", "manuals/old")
  files = samples.manuals_to(target)
  make_files(files)
  set_rights("manuals", foreign)
  stop_at("{target}/1", 1001, files)
  warnings = recover_as(0, :onward)
  expect rights_of("manuals") == foreign
  expect warnings == "" and are_in_place(files, has_moved: true)
}

test "root undoes a user's run, and another user's folder is back as it was" {
  files = "a/1>one y/1>z/2 z/1"
  make_files(files)
  set_rights("a", shared_with_us)
  set_rights("z", foreign)
  stop_at("z/2", 1001, files)
  expect not docs().exists("a")
  warnings = recover_as(0, :back)
  expect rights_of("a") == shared_with_us and rights_of("z") == foreign
  expect warnings == "" and are_in_place(files, has_moved: false)
}

test "a user who can't remake a folder that root has moved away leaves the resume to root" {
  files = samples.manuals_to("library")
  make_files(files)
  set_rights("manuals", foreign)
  stop_at("library/keep", 0, files)
  docs().remove("manuals")  // So the run has only moved the folder.
  expect recover_as(1001, :onward) fails Stopped { doing: `make folder "manuals"`, .. }
  expect folders() == ["library"]
  expect recover_as(0, :onward) == "" and rights_of("manuals") == foreign
}

test "a folder that an undo can't make alike is left private, with a warning" {
  (user, had) = each(
    (1001, shared_with_us),
    (0, Rights { ..shared_with_us, acl: "a" }),
    (0, Rights { mode: 0o700, user: 0, group: 0, acl: "a" }),
  )

  files = "a/1>one y/1>z/2 z/1"
  make_files(files)
  set_rights("a", had)
  stop_at("z/2", each(0, 1001), files)
  expect recover_as(user, :back) == warning_about("a")
  expect rights_of("a") == Rights { mode: 0o700, user, group: user }
}

test "a folder that was passing through another's path when the run stopped doesn't stay there" {
  // a moves to x, and then c to a, which takes c/b to a/b on its way to z.
  files = "a/1>x/1 a/2>x/2 a/b/3>x/b/3 c/4>a/4 c/5>a/5 c/b/6>z/6 c/b/7>z/7 d/8>a/b/8 d/9>a/b/9"
  passing = each(Rights { mode: 0o770, user: 1001, group: 1001, acl: "c/b" }, shared_with_us)
  direction = each(Direction.all)
  make_files(files)
  set_rights("c/b", passing)
  before = Map.of(folders(), path => (path, rights_of(path)))
  stop_at("z", 1001, files)
  expect rights_of("a/b") == passing
  expect recover_as(each(0, 1001), direction) == ""
  for path in folders() {
    if before.get(path) is some(had) { expect (path, rights_of(path)) == (path, had) }
  }

  expect are_in_place(files, has_moved: direction is :onward)
}

test "a folder in another's path moves on even if it holds one that belongs there" {
  files = "a/1>x a/s/2>y c/3>z"
  make_files(files)
  for path in ["a/s", "c"] { set_rights(path, Rights { ..foreign, acl: path }) }
  before = folders().map(path => (path, rights_of(path)))
  stop_at("x", 1001, files)

  // It takes a much larger table to get here by itself.
  parked = "{operations.parking_prefix}1"
  steps: List<(Text, Text)> = [("a", parked), ("c", "a"), ("{parked}/s", "a/s")]
  for (from, to) in steps { docs().rename_new(from, to) }
  expect recover_as(0, :back) == "" and are_in_place(files, has_moved: false)
  expect folders().map(path => (path, rights_of(path))) == before
}

test "an undo brings back an emptied folder that it couldn't remake, if that still exists" {
  files = "b/1>b b/2>2"
  (user, had) = each((0, Rights { ..shared_with_us, acl: "b" }), (1001, shared_with_us))
  make_files(files)
  set_rights("b", had)
  _ = fail_change(each(0..20), () => apply_as(1001, files))
  if is_unfinished() and not folders().is_empty() {
    expect recover_as(user, :back) == "" and rights_of("b") == had
  }
}

test "a new folder that has a removed one's inode isn't taken for it" {
  files = "a/1>one z/2>n/two z/3"
  make_files(files)
  set_rights("a", Rights { mode: 0o755, user: 0, group: 0, acl: "a" })
  inode = docs().stat("a")?.inode
  stop_at("n/two", 0, files)
  expect docs().stat("n")?.inode == inode
  if each(false, true) {
    set_rights("n", Rights { mode: 0o755, user: 0, group: 0, acl: "inherited" })
  }

  user = each(0, 1001)
  expect recover_as(user, :back) == warning_about("a")
  expect rights_of("a") == Rights { mode: 0o700, user, group: user }
}

test "a folder that was made where one was just removed isn't taken for it" {
  // a moves to b, so the new b/n is made as a/n.
  files = "a/1>b/1 a/2>b/2 a/3>b/3 a/4>b/4 a/5>b/5 a/n/x>y "
    + "b/n/6>q/6 b/n/7>q/7 b/n/8>q/8 b/n/9>q/9 b/n/keep"
  make_files(files)
  had = Rights { mode: 0o750, user: 1001, group: 1001 }
  set_rights("a/n", had)
  inode = docs().stat("a/n")?.inode
  stop_at("q", 1001, files)
  expect docs().stat("a/n")?.inode == inode and rights_of("a/n") != had
  expect recover_as(each(0, 1001), :back) == "" and rights_of("a/n") == had
  expect are_in_place(files, has_moved: false)
}

test "a folder with a Windows ACL stays in place if its path is needed" {
  files = samples.manuals_to("library")
  make_files(files)
  set_rights("manuals", on_windows)
  inode = docs().stat("manuals")?.inode
  expect apply_as(each(0, 1001), files) and are_in_place(files, has_moved: true)
  expect rights_of("manuals") == on_windows and docs().stat("manuals")?.inode == inode
}

// Returns what each folder was given. Each POSIX ACL is different, but Windows ones may be equal.
fn hand_out_rights(edit rng: random.Rng) -> Map<Text, Rights> {
  kinds = [
    Rights { mode: 0o755, user: 1001, group: 1001 },
    Rights { mode: 0o750, user: 1001, group: 1001 },
    Rights { mode: 0o700, user: 1001, group: 1001 },
    Rights { mode: 0o770, user: 1001, group: 1002 },
    Rights { mode: 0o777, user: 1002, group: 1002 },
    Rights { mode: 0o755, user: 0, group: 0 },
    foreign,
    shared_with_us,
  ]

  // Folders only trade places if they're alike, so most are.
  usual = kinds[rng.below(kinds.size)]
  var given = Map<Text, Rights>()
  for path in folders() {
    kind = if rng.below(3) == 0 { kinds[rng.below(kinds.size)] } else { usual }
    given[path] = Rights {
      ..kind,
      acl: if rng.below(5) == 0 { path } else { none },
      windows_acl: if rng.below(5) == 0 { "{rng.below(2)}" } else { none },
    }

    set_rights(path, given[path])
  }

  given
}

fn expect_rights_kept(before: Map<Text, Rights>, user: Int, direction: Direction, warnings: Str) {
  var wanted_warnings = List<Text>()
  for path in folders() {
    has = rights_of(path)
    had = before.get(path) else {
      // A new path can be left private, if it was to get a lock that not everyone can give.
      warning = "regroup: {quoted(path)} couldn't be given its lock, so it's left private\n"
      if direction is :onward and warnings.contains(warning) {
        expect (path, has.mode & 0o777, has.acl, has.windows_acl) == (path, 0o700, none, none)
        expect before.any((_, rights) => is_beyond(rights, has.user))
        wanted_warnings.push(warning)
      }

      continue
    }

    if direction is :back and is_beyond(had, user) and has != had {
      expect (path, has.mode & 0o777, has.acl, has.windows_acl) == (path, 0o700, none, none)
      wanted_warnings.push(warning_about(path))
    } else {
      expect (path, has) == (path, had)
    }
  }

  expect warnings.lines().map(line => "{line}\n").sorted() == wanted_warnings.sorted()
}

fn try_run_by_several_users(edit rng: random.Rng, has_default_acl: Bool) {
  users = [0, 1001, 1002]
  directions = [Direction.onward, :back]
  files = samples.random_files(edit rng)
  make_files(files)
  before = hand_out_rights(edit rng)
  if has_default_acl { set_default_acl() }
  var user = users[rng.below(2)]
  cut_short(edit rng, () => apply_as(user, files))
  var has_changed_hands = false
  if not is_unfinished() {
    expect_rights_kept(before, user, :onward, warnings: "")
    return
  }

  if rng.below(3) == 0 {
    next = users[rng.below(3)]
    has_changed_hands |= replace(edit user, next) != next
    direction = directions[rng.below(2)]
    cut_short(edit rng, () => recover_as(user, direction))
    if not is_unfinished() {
      expect_rights_kept(before, user, direction, Stderr.bytes.utf8_lossy())
      return
    }
  }

  next = users[rng.below(3)]
  has_changed_hands |= replace(edit user, next) != next
  direction = directions[rng.below(2)]
  warnings = recover_as(user, direction) catch Stopped(stopped) {
    // Only root can be sure to get past what another user has left.
    expect stopped.cause.reason is :denied and user != 0 and has_changed_hands
    user = 0
    recover_as(user, direction)
  }

  expect_rights_kept(before, user, direction, warnings)
  expect are_in_place(files, has_moved: direction is :onward)
}

test "folders keep their permissions, whoever begins a run and whoever ends it" (seed: u32) {
  try_random_runs(seed, (edit rng) => try_run_by_several_users(edit rng, has_default_acl: false))
}

test "folders keep their permissions under a default ACL too" (seed: u32) {
  try_random_runs(seed, (edit rng) => try_run_by_several_users(edit rng, has_default_acl: true))
}
