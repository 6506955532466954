// Random runs in which many files are hard links to one another.
import file_details
import random
import unix { FileControl }
import /src/commands
import /src/direction { Direction }
import /src/plain_rules
import /src/samples { all_listed }
import ../helpers/fake_disk { clear_docs, docs, files_on_disk, folder_at, make_files }
import ../helpers/old_formats { forget_plan }
import ../helpers/runs { apply_as, cut_short, is_unfinished, recover_as, try_random_runs }
import ../helpers/watcher { Watcher }

with commands

// A name in a folder, wherever that folder goes.
type Slot = (Int, Text)

fn slot_of(path: Str) -> Slot {
  holder = file_details.metadata_of(folder_at(plain_rules.holder(path))).inode
  (holder, path.cut_last('/').1 else path)
}

// What an unbroken run does with a file.
data Trip { from: Text, to: Text, first: Slot, last: Slot }

fn Trip.end(self, direction: Direction) -> Text {
  if direction is :back { @from } else { @to }
}

fn Trip.meets(self, other: Trip) -> Bool { @last == other.first or @first == other.last }

// If links take each other's names in a ring, the disk looks the same before and after.
fn Trip.closes_ring(self, others: [Trip]) -> Bool {
  var slot = @last
  for _ in others {
    slot = (others.first_where(other => other.first == slot) else return false).last
    if slot == @first { return true }
  }

  false
}

fn trips_of(files: Str) -> List<Trip> {
  make_files(files)
  var trips = files.words().map(word => {
    (from, to) = word.cut('>')
    Trip { from, to: to else from, first: slot_of(from), last: slot_of(from) }
  })

  expect apply_as(0, files)
  for edit trip in trips { trip.last = slot_of(trip.to) }
  clear_docs()
  trips
}

// Makes the files, with many as hard links to one another, though only where `can_join` allows.
fn make_linked_files(
  files: Str,
  trips: [Trip],
  edit rng: random.Rng,
  can_join: fn(Trip, [Trip]) -> Bool,
) {
  make_files(files)
  var groups = List.filled(1 + rng.below(4), List<Trip>())
  for trip in trips {
    edit group = groups[rng.below(groups.size)]
    if rng.below(4) == 0 or not can_join(trip, group) { continue }
    if group.first() is some(first) {
      docs().remove(trip.from)
      file_details.make_hard_link_in(docs(), first.from, trip.from)
    }

    group.push(trip)
  }
}

// Stops a run, and perhaps some recoveries. Returns false if one of them finished.
fn stop_a_few_times(files: Str, edit rng: random.Rng, edit watcher: Watcher) -> Bool {
  with FileControl = edit watcher {
    cut_short(edit rng, () => apply_as(0, files))
    for _ in 0..rng.below(3) {
      direction = Direction.all[rng.below(2)]
      if is_unfinished() { cut_short(edit rng, () => recover_as(0, direction)) }
    }
  }

  is_unfinished()
}

fn try_linked_run(edit rng: random.Rng) {
  files = samples.random_files(edit rng)
  trips = trips_of(files)
  make_linked_files(files, trips, edit rng, (trip, others) => not trip.closes_ring(others))
  var watcher = Watcher {}
  if not stop_a_few_times(files, edit rng, edit watcher) { return }

  direction = Direction.all[rng.below(2)]
  with FileControl = edit watcher { expect recover_as(0, direction) == "" }
  for trip in trips {
    expect (files, trip.from, watcher.trace(trip.from)) == (files, trip.from, trip.end(direction))
  }
}

test "each hard link ends at its own path, however often a run stops" (seed: u32) {
  set_time_limit(120s)
  try_random_runs(seed, try_linked_run)
}

// If one link takes another's name, there may be no telling which of the two was removed.
fn try_run_with_removed_links(edit rng: random.Rng) {
  files = all_listed(samples.random_crowds(edit rng)).join(" ")
  trips = trips_of(files)
  make_linked_files(
    files,
    trips,
    edit rng,
    (trip, others) => not others.any(other => trip.meets(other)),
  )
  var watcher = Watcher {}
  with FileControl = edit watcher { cut_short(edit rng, () => apply_as(0, files)) }

  if not is_unfinished() { return }

  removed = trips.filter(_ => rng.below(4) == 0)
  for trip in removed { docs().remove(watcher.trace(trip.from)) }
  direction = Direction.all[rng.below(2)]
  with FileControl = edit watcher {
    warnings = recover_as(0, direction, skips_missing: true)
    named = warnings.lines().map(line => Text(line.split('"').get(1) else line))
    expect (files, named.sorted()) == (files, removed.map(trip => trip.from).sorted())
  }

  for trip in trips.filter(trip => not removed.has(trip)) {
    expect (files, trip.from, watcher.trace(trip.from)) == (files, trip.from, trip.end(direction))
  }
}

test "the links that were removed are named, and each other one ends at its own path" (seed: u32) {
  set_time_limit(120s)
  try_random_runs(seed, try_run_with_removed_links)
}

fn try_linked_run_without_plan(edit rng: random.Rng) {
  files = samples.random_files(edit rng)
  trips = trips_of(files)
  make_linked_files(files, trips, edit rng, (_, _) => true)
  held = trips.map(trip => docs().read_text(trip.from))
  cut_short(edit rng, () => apply_as(0, files))
  if is_unfinished() {
    forget_plan()
    direction = Direction.all[rng.below(2)]
    expect recover_as(0, direction) == ""
    expect trips.map(trip => docs().read_text(trip.end(direction))) == held
    expect files_on_disk().size == trips.size
  }
}

test "with an older journal, a recovery still gives each file all its names" (seed: u32) {
  set_time_limit(120s)
  try_random_runs(seed, try_linked_run_without_plan)
}
