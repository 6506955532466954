// With several users, --keep-access and the warning that's given without it.
import random
import unix { FileControl }
import /src/commands
import /src/direction { Direction }
import /src/journal
import /src/mover { Stopped }
import /src/plain_rules
import /src/quoting { quoted }
import /src/rows { Refusal }
import /src/samples
import ../helpers/fake_disk {
  Rights, all_rights, are_in_place, docs, folders, is_old_folder, make_files, rights_of, set_rights,
}
import ../helpers/runs {
  apply_as, cut_short, fail_each_change, is_unfinished, recover_as, stop_at, try_random_runs,
}
import ../helpers/sample_rights {
  accesses_of, foreign, is_beyond, make_guarded_files, on_windows, private, set_default_acl,
  shared_with_us,
}
import ../helpers/watcher { Reach, Watcher, reach_after_power_cut, reach_now, reach_of_new_paths }

with commands

fn beyond_user(folder: Str, needed: Str) -> Text {
  "the new folder \"{folder}\" needs {needed}, which this user can't give"
    + " (you can make it yourself first)"
}

test "a new folder that this user couldn't make is refused, even if one could move there whole" {
  (user, had, needed) = each(
    (0, Rights { ..foreign, acl: "a" }, "an ACL"),
    (0, on_windows, "an ACL"),
    (1001, shared_with_us, "mode 2775, owner 1002 and group 1001"),
    (1001, Rights { ..private, group: 1002 }, "mode 700, owner 1001 and group 1002"),
  )

  files = "a/1>b/1 a/2>b/2"
  make_files(files)
  set_rights("a", had)
  expect apply_as(user, files, keeps_access: true) fails Refusal {
    problems: [beyond_user("b", needed)],
  }

  expect are_in_place(files, has_moved: false)
}

test "a new folder ends with just its permissions, whatever the umask or a default ACL says" {
  files = "a/1>b/c/1 a/2"
  had = Rights { mode: each(0o2770, 0o1777, 0o700), user: 1001, group: 1001 }
  make_files(files)
  set_rights("a", had)
  set_default_acl()
  Fs.default_umask = each(0, 0o077)
  expect apply_as(each(0, 1001), files, keeps_access: true)
  expect rights_of("b") == had and rights_of("b/c") == had
}

test "a resume gives new folders what apply chose, and an undo removes them, wherever it stopped" {
  files = "b/3>n/3 c/m/4>n/m/4 c/m/5>n/m/5 d/6>x/6"
  team = Rights { mode: 0o2770, user: 1001, group: 1001 }
  make_files(files)
  for path in ["b", "c"] { set_rights(path, team) }
  set_rights("d", private)
  set_default_acl()
  before = Map.of(folders(), path => (path, rights_of(path)))
  fail_each_change(40, () => apply_as(1001, files, keeps_access: true))
  if not is_unfinished() { return }

  direction = each(Direction.all)
  expect recover_as(each(0, 1001), direction) == ""
  expect are_in_place(files, has_moved: direction is :onward)
  wanted = match direction {
    :onward => Map<Text, Rights>.of_pairs([("n", team), ("n/m", before["c/m"]), ("x", private)])
    :back => before
  }

  expect Map.of(folders(), path => (path, rights_of(path))) == wanted
}

test "a resume makes a new folder like an old one that's gone by then" {
  files = "hr/1>new/one"
  make_files(files)
  set_rights("hr", private)
  stop_at("new", 0, files, keeps_access: true)

  // It's as if the file had gone ahead, in a folder that has yet to move.
  docs().rename_new("hr/1", "one")
  docs().remove("hr")
  expect recover_as(0, :onward) == "" and rights_of("new") == private
}

test "a folder that a resume finds at a new path is private until it has what apply chose" {
  files = "hr/pay>new/pay hr/x"
  make_files(files)
  set_rights("hr", private)
  stop_at("new", 0, files, keeps_access: true)
  docs().make_folders("new")
  set_rights("new", each(foreign, Rights { ..foreign, acl: "new" }))
  var watcher = Watcher {}
  with FileControl = edit watcher { expect recover_as(0, :onward) == "" }
  expect watcher.seen.keys() == [] and rights_of("new") == private
  expect are_in_place(files, has_moved: true)
}

test "a user who can't make a new folder as apply chose leaves the resume to root" {
  files = "a/1>new/1 a/2"
  make_files(files)
  set_rights("a", shared_with_us)
  stop_at("new", 0, files, keeps_access: true)
  expect recover_as(1001, :onward) fails Stopped { doing: `make folder "new"`, .. }
  expect recover_as(0, :onward) == "" and rights_of("new") == shared_with_us
}

fn try_run_that_warns(edit rng: random.Rng) {
  files = samples.random_crowds(edit rng)
  make_guarded_files(files, rng.below(1 << 30))
  before = all_rights()
  Stderr.bytes = []
  expect apply_as(0, files)

  var after = all_rights()
  after.retain((path, _) => { before.has(path) or is_old_folder(path) })

  lost = plain_rules.unlocked(plain_rules.moves_in(files), accesses_of(before), accesses_of(after))
  counts = Stderr.bytes.utf8_lossy().words().filter_map(word => word.to_int())
  expect (files, counts) == (files, [lost.size].filter(count => count > 0))
}

test "the warning counts the files that have lost a lock in the end" (seed: u32) {
  set_time_limit(120s)
  try_random_runs(seed, try_run_that_warns)
}

// By the plain rules, what each old or new folder has in the end with --keep-access.
fn rights_to_be(files: Str, before: Map<Text, Rights>) -> Map<Text, Rights> {
  var after = copy before
  for folder, model in plain_rules.models(plain_rules.moves_in(files), accesses_of(before)) {
    after[folder] = before[model]
  }

  after
}

// By the plain rules, each folder at fault, with words that its message has.
fn faults_of(files: Str, user: Int, before: Map<Text, Rights>) -> List<(Text, Text)> {
  after = rights_to_be(files, before)
  lost = plain_rules.unlocked(plain_rules.moves_in(files), accesses_of(before), accesses_of(after))
  after.filter_map((path, rights) => {
    if lost.first_where(((_, folder)) => folder == path) is some((row, _)) {
      return (path, " row {row} ")
    }

    if before.has(path) or not is_beyond(rights, user) { none } else { (path, Text("can't give")) }
  })
}

fn try_table_with_option(edit rng: random.Rng) {
  (files, user) = (samples.random_files(edit rng), [0, 1001][rng.below(2)])
  make_guarded_files(files, rng.below(1 << 30))
  faults = faults_of(files, user, all_rights())
  var problems = List<Text>()
  _ = apply_as(user, files, keeps_access: true) catch Refusal(refusal) {
    problems = refusal.problems
    false
  }

  expect (files, problems.size) == (files, faults.size)
  for at, (folder, words) in faults {
    expect problems[at].contains(quoted(folder)) and problems[at].contains(words)
  }

  expect are_in_place(files, has_moved: faults.is_empty())
}

test "with --keep-access, a table is refused just if the plain rules find fault with it" (
  seed: u32,
) {
  set_time_limit(120s)
  try_random_runs(seed, try_table_with_option)
}

// Begins a run with --keep-access, or else recovers it in this direction.
fn work_on(files: Str, user: Int, direction: Direction?) {
  match direction {
    none => _ = apply_as(user, files, keeps_access: true)
    some(way) => _ = recover_as(user, way)
  }
}

// Has that stop at a disk error or a power cut, unless it ends first.
fn reach_until_stopped(
  edit rng: random.Rng,
  files: Str,
  user: Int,
  direction: Direction?,
) -> Reach {
  if rng.below(2) == 0 {
    return reach_after_power_cut(edit rng, () => work_on(files, user, direction))
  }

  var watcher = Watcher {}
  with FileControl = edit watcher { cut_short(edit rng, () => work_on(files, user, direction)) }
  watcher.seen
}

// A power cut can leave a file with both its names, and the user is told which to remove.
fn recover_without_spare_names(user: Int, direction: Direction) -> Text {
  recover_as(user, direction) catch Refusal(refusal) {
    for problem in refusal.problems {
      rest = problem.strip_prefix(`remove "`) else fail refusal
      docs().remove(rest.cut('"').0)
    }

    recover_as(user, direction)
  }
}

// Only a file that ends directly in an old folder may be reached by someone who couldn't before.
fn reach_allowed_with_option(files: Str) -> Reach {
  old_folders = folders() + [""]
  moves = plain_rules.moves_in(files)
  by_choice = reach_of_new_paths(files).filter(((file, _)) => {
    moves.any(((from, to)) => from == file and old_folders.has(plain_rules.holder(to)))
  })

  reach_now().union(by_choice)
}

fn try_run_that_keeps_access(edit rng: random.Rng) {
  (files, user) = (samples.random_crowds(edit rng), [0, 1001][rng.below(2)])
  make_guarded_files(files, rng.below(1 << 30))
  (before, allowed) = (all_rights(), reach_allowed_with_option(files))
  if not faults_of(files, user, before).is_empty() { return }

  var watcher = Watcher { seen: reach_until_stopped(edit rng, files, user, none) }
  var direction = Direction.onward
  for name in docs().list_names() {
    if journal.is_reserved(name) and name != journal.file_name { docs().remove(name) }  // a draft
  }

  if not is_unfinished() and are_in_place(files, has_moved: false) {
    with FileControl = edit watcher { expect apply_as(user, files, keeps_access: true) }
  }

  if is_unfinished() and rng.below(2) == 0 {
    direction = Direction.all[rng.below(2)]
    watcher.seen.add_all(reach_until_stopped(edit rng, files, user, direction))
  }

  if is_unfinished() {
    direction = if rng.below(4) == 0 { :back } else { :onward }
    with FileControl = edit watcher {
      warnings = recover_without_spare_names([0, user][rng.below(2)], direction)
      expect direction is :back or warnings == ""
    }
  }

  expect (files, reach_now().union(watcher.seen).difference(allowed).keys()) == (files, [])
  expect are_in_place(files, has_moved: direction is :onward)
  if direction is :back {
    expect all_rights().keys() == before.keys()
  } else {
    wanted = rights_to_be(files, before)
    for path, rights in all_rights() { expect (files, path, rights) == (files, path, wanted[path]) }
  }
}

test "with --keep-access, new folders end as chosen and let nobody new in, wherever a run stops" (
  seed: u32,
) {
  set_time_limit(120s)
  try_random_runs(seed, try_run_that_keeps_access)
}
