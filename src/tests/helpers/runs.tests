// Runs the commands on the fake disk as some user, and stops them partway.
import file_details
import random
import unix { FileControl, FileInfo }
import /src/access { AccountId }
import /src/commands
import /src/direction { Direction }
import /src/journal
import /src/mover { Stopped }
import /src/rows
import ./fake_disk { FullerDisk, act_as, clear_docs, docs }

with commands

// Returns whether the run finished.
pub fn apply_as(
  user: Int,
  files: Str,
  sees_windows_acls: Bool = true,
  keeps_access: Bool = false,
) -> Bool {
  act_as(user)
  listing = files.words().filter(word => word.has('>')).join("\n").replace(">", "\t")
  with FileInfo, FileControl = FullerDisk { shows_windows_acls: sees_windows_acls } {
    commands.apply("docs", rows.parse(listing, :lines), keeps_access) catch Stopped(_) {
      return false
    }
  }

  true
}

// Trusts whoever began the run, and returns the warnings.
pub fn recover_as(user: Int, direction: Direction, skips_missing: Bool = false) -> Text {
  act_as(user)
  Stderr.bytes = []
  trusted = journal_owner()
  with FileInfo, FileControl = FullerDisk {} {
    commands.recover("docs", direction, skips_missing, trusted)
  }

  Stderr.bytes.utf8_lossy()
}

pub fn journal_owner() -> AccountId? { file_details.metadata_in(docs(), journal.file_name)?.user }

pub fn is_unfinished() -> Bool { docs().exists(journal.file_name) }

pub fn warning_about(path: Str) -> Text {
  "regroup: \"{path}\" couldn't be given its old permissions\n"
}

// Leaves a run unfinished at the first step that uses the path `denied`.
pub fn stop_at(
  denied: Str,
  user: Int,
  files: Str,
  sees_windows_acls: Bool = true,
  keeps_access: Bool = false,
) {
  Fs.denied = ["docs/{denied}"]
  expect not apply_as(user, files, sees_windows_acls, keeps_access)
  Fs.denied = []
}

// The same, for a resume.
pub fn stop_resume_at(denied: Str, user: Int) {
  Fs.denied = ["docs/{denied}"]
  expect recover_as(user, :onward) fails Stopped { .. }
  Fs.denied = []
}

// Has the disk fail the change with this number in `work`. Returns none if `work` fails.
pub fn fail_change<R: Owned, E>(number: Int, work: fn() -> R fails E) -> R? {
  Fs.failing_changes = [number]
  outcome: R? = some(work()) catch _ { none }
  Fs.failing_changes = []
  outcome
}

// Runs the test once for each change that `run` makes, with that one failing. `run` returns whether
// it finished, and has to make fewer changes than `limit`.
pub fn fail_each_change<E>(limit: Int, run: fn() -> Bool fails E) {
  number = each(0..limit)
  has_finished = fail_change(number, run) == true
  if number == limit - 1 { expect has_finished }  // So no change was left out.
}

// Has the disk fail at some point in `work`, unless that ends first.
pub fn cut_short<R: Owned, E>(edit rng: random.Rng, work: fn() -> R fails E) {
  _ = fail_change(rng.below(40), work)
}

// Each run begins with no docs.
pub fn try_random_runs<E>(seed: u32, try_run: fn(edit random.Rng) fails E, count: Int = 10) {
  var rng = random.new(seed)
  for _ in 0..count {
    try_run(edit rng)
    clear_docs()
  }
}
