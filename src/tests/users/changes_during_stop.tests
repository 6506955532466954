// A recovery keeps what others have done to permissions and files while the run was stopped.
import random
import tasks
import /src/commands
import /src/direction { Direction }
import /src/journal
import /src/quoting { quoted }
import /src/samples { all_listed, overlap }
import ../helpers/fake_disk {
  Rights, are_in_place, docs, files_on_disk, folders, is_old_folder, make_files, rights_of,
  set_rights,
}
import ../helpers/runs {
  apply_as, cut_short, fail_change, is_unfinished, recover_as, stop_at, try_random_runs,
}
import ../helpers/sample_rights { foreign }

with commands

test "a folder that was changed so that the run could go on stays as it's been made" {
  files = samples.manuals_to("library")
  make_files(files)
  set_rights("manuals", foreign)
  stop_at("library/1", 1001, files)
  handed_over = Rights { mode: 0o755, user: 1001, group: 1001 }
  set_rights("manuals", handed_over)
  expect recover_as(1001, each(:onward, :back)) == "" and rights_of("manuals") == handed_over
}

test "a folder that was locked while the run was stopped isn't opened up again" {
  files = samples.manuals_to("library")
  make_files(files)
  stop_at("library", 0, files)
  locked = Rights { mode: each(0o700, 0o750), user: 1001, group: 1001 }
  set_rights("manuals", locked)
  expect recover_as(0, each(Direction.all)) == "" and rights_of("manuals") == locked
}

// While a run is stopped, someone changes the permissions of folders that are still at their paths.
fn try_run_with_changed_rights(edit rng: random.Rng) {
  direction = [Direction.onward, :back][rng.below(2)]
  files = samples.random_files(edit rng)
  make_files(files)
  inodes = Map.of(folders(), path => (path, docs().stat(path)?.inode))
  cut_short(edit rng, () => apply_as(0, files))
  if not is_unfinished() { return }

  var changed = Map<Text, Rights>()
  for path in folders() {
    if is_old_folder(path)
        and inodes.get(path) == some(docs().stat(path)?.inode)
        and rng.below(2) == 0 {
      mode = [0o700, 0o2700, 0o750, 0o777][rng.below(4)]
      changed[path] = Rights { mode, user: 1001 + rng.below(2), group: 1001 }
      set_rights(path, changed[path])
    }
  }

  cut_short(edit rng, () => recover_as(0, direction))
  if is_unfinished() { expect recover_as(0, direction) == "" }
  expect are_in_place(files, has_moved: direction is :onward)
  for path in folders() {
    if changed.get(path) is some(given) { expect (path, rights_of(path)) == (path, given) }
  }
}

test "a recovery takes back no change to a folder that it finds at its path" (seed: u32) {
  try_random_runs(seed, try_run_with_changed_rights, count: 20)
}

test "a new file stays where it is, even if a resume is cut short too" {
  files = samples.manuals_to("library")
  make_files(files)
  stop_at("library", 0, files)
  docs().save("manuals/new", "manuals/new")
  _ = fail_change(each(0..12), () => recover_as(0, :onward))
  if is_unfinished() { expect recover_as(0, :onward) == "" }
  expect are_in_place("{files} manuals/new", has_moved: true)
}

// While a run is stopped, someone removes some files, edits others in place, and makes new ones
// where the removed ones were and elsewhere. The disk hands out the freed inodes again.
fn try_meddled_run(edit rng: random.Rng) {
  directions = [Direction.onward, :back]
  direction = directions[rng.below(2)]
  listed = all_listed(samples.random_files(edit rng))
  files = listed.join(" ")
  targets = Map.of(listed, word => (Text(word.cut('>').0), Text(word.cut('>').1 else "")))
  make_files(files)
  first_folders = folders()
  cut_short(edit rng, () => apply_as(0, files))
  if not is_unfinished() { return }

  _ = tasks.sleep(1s)
  var wanted = Map<Text, Text>(), freed = List<Text>(), warnings = List<Text>()
  for path, from in files_on_disk() {
    if path == journal.file_name { continue }
    if rng.below(3) == 0 {
      docs().remove(path)
      freed.push(path)
      warnings.push("regroup: what was at {quoted(from)} has been replaced or removed")
    } else {
      if rng.below(4) == 0 { docs().open_to_write(path).add(" edited") }
      wanted[if direction is :back { from } else { targets[from] }] = docs().read_text(path)
    }
  }

  if rng.below(2) == 0 {
    first = directions[rng.below(2)]
    cut_short(edit rng, () => recover_as(0, first, skips_missing: true))
    if not is_unfinished() { return }
  }

  rng.shuffle(edit freed)
  for path in freed + folders().filter(_ => rng.below(4) == 0).map(folder => "{folder}/new") {
    is_needed = wanted.any((end, _) => overlap(end, path)) or first_folders.has(path)
    has_room = path.cut_last('/') is not (folder, some(_)) or folders().has(folder)
    if is_needed or not has_room or docs().exists(path) { continue }
    wanted[path] = "new at {path}"
    docs().open_to_write(path).add(wanted[path])
  }

  cut_short(edit rng, () => recover_as(0, direction, skips_missing: true))
  if is_unfinished() { _ = recover_as(0, direction, skips_missing: true) }
  expect files_on_disk() == wanted
  expect Stderr.bytes.utf8_lossy().lines().sorted().join("\n") == warnings.sorted().join("\n")
}

test "whatever was done meanwhile, each old file gets to its end and each new one stays" (
  seed: u32,
) {
  set_time_limit(120s)
  try_random_runs(seed, try_meddled_run, count: 20)
}
