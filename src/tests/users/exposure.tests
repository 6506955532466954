// No step lets anyone reach a file who can reach neither its old path nor its new one.
import io
import random
import unix { FileControl }
import /src/commands
import /src/direction { Direction }
import /src/samples
import ../helpers/fake_disk { are_in_place, clear_docs, docs, make_files, rights_of, set_rights }
import ../helpers/runs { apply_as, cut_short, is_unfinished, recover_as, stop_at, try_random_runs }
import ../helpers/sample_rights { make_guarded_files, private }
import ../helpers/watcher { Watcher, reach_after_power_cut, reach_now, reach_of_new_paths }

with commands

const pay_stays =
  "hr/manuals/1>public/manuals/1 hr/manuals/2>public/manuals/2 hr/manuals/3>public/manuals/3 "
    + "hr/manuals/4>public/manuals/4 hr/manuals/5>public/manuals/5 public/index hr/manuals/pay"

const pay_moves = "public/m/1>hr/m/1 public/m/2>hr/m/2 public/m/3>hr/m/3 public/m/4>hr/m/4 "
  + "public/m/5>hr/m/5 public/index hr/pay>hr/m/pay"

test "a private file doesn't pass through a public folder" {
  files = each(pay_stays, pay_moves)
  make_files(files)
  set_rights("hr", private)
  var watcher = Watcher {}
  with FileControl = edit watcher { expect apply_as(0, files) }
  expect watcher.seen.filter(((file, _)) => file.ends_with("pay")).keys() == []
  expect are_in_place(files, has_moved: true)
}

test "an undo doesn't put a private file back in a public folder that has taken its old one's path" {
  files = "hr/pay>safe/pay safe/x y/1>z/1 z/2"
  make_files(files)
  for path in ["hr", "safe"] { set_rights(path, private) }
  stop_at("z/1", 0, files)
  docs().make_folders("hr")
  var watcher = Watcher {}
  with FileControl = edit watcher { expect recover_as(0, :back) == "" }
  expect watcher.seen.filter(((file, _)) => file.ends_with("pay")).keys() == []
  expect are_in_place(files, has_moved: false) and rights_of("hr") == private
}

test "a folder isn't opened up until a private file has left it for good" {
  files = "team/1>one hr/pay>hr/old-pay hr/x y/1>z/1 z/2"
  make_files(files)
  set_rights("hr", private)
  stop_at("z/1", 0, files)

  // It's as if a private folder were passing through the path of the public one.
  docs().make_folders("team", mode: 0o700)
  docs().rename_new("hr/old-pay", "team/old-pay")
  io.sync_tree("docs")
  changes = each(0..25)
  Disk.power_loss_after = changes
  has_finished = (recover_as(0, :back) == "") catch _ { false }
  if changes == 24 { expect has_finished }  // So no change was left out.
  Disk.restart(each(0..10))
  expect reach_now().filter(((file, _)) => file == "hr/pay").keys() == []
}

// Someone makes the folders again that listed files have left, for all to use.
fn remake_old_folders(files: Str) {
  for word in files.words() {
    (from, some(_)) = word.cut('>') else continue
    (folder, some(_)) = from.cut_last('/') else continue
    docs().make_folders(folder) catch io.Error { reason: :exists | :not_folder, .. } {}
  }
}

fn try_watched_run(edit rng: random.Rng) {
  (files, seed) = (samples.random_crowds(edit rng), rng.below(1 << 30))
  user = [0, 1001][rng.below(2)]
  make_guarded_files(files, seed)
  at_first = reach_now()
  var watcher = Watcher {}
  with FileControl = edit watcher { expect apply_as(user, files) }
  allowed = reach_now().union(at_first)
  expect (files, watcher.seen.difference(allowed).keys()) == (files, [])

  clear_docs()
  make_guarded_files(files, seed)
  after_cut = reach_after_power_cut(edit rng, () => apply_as(user, files))
  expect (files, after_cut.difference(allowed).keys()) == (files, [])
}

fn try_watched_recovery(edit rng: random.Rng) {
  files = samples.random_crowds(edit rng)
  user = [0, 1001][rng.below(2)]
  (first, last) = (Direction.all[rng.below(2)], Direction.all[rng.below(2)])
  make_guarded_files(files, rng.below(1 << 30))
  allowed = reach_now().union(reach_of_new_paths(files))
  cut_short(edit rng, () => apply_as(user, files))
  if not is_unfinished() { return }

  if rng.below(2) == 0 { remake_old_folders(files) }
  var watcher = Watcher {}
  if rng.below(2) == 0 {
    with FileControl = edit watcher { cut_short(edit rng, () => recover_as(user, first)) }
  }

  if is_unfinished() and rng.below(3) == 0 {
    watcher.seen.add_all(reach_after_power_cut(edit rng, () => recover_as(0, last)))
  } else if is_unfinished() {
    with FileControl = edit watcher { _ = recover_as(0, last) }
    expect are_in_place(files, has_moved: last is :onward)
  }

  expect (files, watcher.seen.difference(allowed).keys()) == (files, [])
}

test "wherever a run stops, only those who can reach a file's old path or its new one can reach it" (
  seed: u32,
) {
  set_time_limit(120s)
  try_random_runs(seed, try_watched_run)
}

test "the same goes for wherever a resume or an undo stops" (seed: u32) {
  set_time_limit(120s)
  try_random_runs(seed, try_watched_recovery)
}
