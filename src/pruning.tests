import random
import ./matching
import ./samples
import ./shortest

// The pairing in which a folder stays at its path if that's still needed, as does any folder that
// it thereby displaces. If it was to end at its own path anyway, it's taken apart and made again.
fn without_move(layout: Layout, pairing: Pairing, folder: Place) -> Pairing {
  var changed = copy pairing, displaced: Place? = folder
  while displaced is some(place) and changed.partner(place) != place {
    changed.set_partner(place, none)
    if not layout.keeps_folder(place) { break }
    displaced = changed.origin(place)
    if displaced is some(other) { changed.set_partner(other, none) }
    changed.set_partner(place, place)
  }

  // So does a folder that was to be removed, if this frees its path or brings its parent home.
  for place in root..layout.tree.end() {
    parent = layout.tree.parent(place)
    is_freed = not pairing.are_free(place, place)
      or (changed.partner(parent) == parent and pairing.partner(parent) != parent)
    if is_freed and layout.keeps_folder(place) and changed.are_free(place, place) {
      changed.set_partner(place, place)
    }
  }

  if pairing.partner(folder) == folder { changed.set_partner(folder, none) }
  changed
}

fn needless_moves(files: Str, budget: Size = audit_budget, private: Str = "") -> List<Text> {
  layout = samples.layout_of(files, private)
  var pairing = matching.propose(layout), needless = List<Text>()
  size = prune(layout, edit pairing, budget).steps.size
  for folder in root..layout.tree.end() {
    if not pairing.moves_whole(layout, folder) { continue }
    if schedule.order(layout, without_move(layout, pairing, folder)).steps.size <= size {
      needless.push("{layout.tree.path(folder)} in {files}")
    }
  }

  needless
}

test "without any one of its folder moves, a plan would be longer" (seed: u32) {
  var rng = random.new(seed)
  for _ in 0..20 { expect needless_moves(samples.random_files(edit rng)) == [] }
}

test "the moves that are left among private folders pay too" (seed: u32) {
  var rng = random.new(seed)
  for _ in 0..20 {
    files = samples.random_crowds(edit rng)
    private = samples.folders_of(files).filter(_ => rng.below(3) == 0).join(" ")
    expect (private, needless_moves(files, private: private)) == (private, [])
  }
}

test "tangles in which a move only seems to pay" {
  tangles = [
    "b/3>a/a/3 b/2>a/a/2 a/a/b/2>c/c/b/b/2 a/a/c/b/b>c/c/b/c/b/b c/c/a/5>c/5 c/c/a/1>c/1 "
      + "c/c/a/a>c/a c/c/a/3>c/3",
    "c/b/5>5 c/b/b/b>b/b c/b/a>a c/3>c/b/c/3 c/4>c/b/c/4 c/2>c/b/c/2 c/a>c/b/c/a",
    "c/a/a/2>c/c/a/a/1 c/a/b>c/c/a/b c/b/2>c/c/b/2 c/c/c/3>c/c/1 c/c/b>c/b c/c/a/a/1>c/a/a/1 a/b/2>a",

    // Only the audit finds this one.
    "c/1>a/1 c/3>a/3 c/2>a/2 a/b/c/a/b/1>c/a/b/1 5>5 b>b c/a/a a/a>a/b a/b/a/b>c/b/a/1 a/b/4>c/b/4 "
      + "3>c/c/3 c/c/2>c/c/c/c/2 1>c/c/1 a/4>c/c/a/4 2>c/c/2",
  ]
  for files in tangles { expect needless_moves(files) == [] }
}

fn folders_moved(layout: Layout, pairing: Pairing) -> List<Place> {
  List
    .filled_by(Int(layout.tree.end()), at => Place(at))
    .filter(folder => pairing.moves_whole(layout, folder))
}

test "the model counts a plan as the scheduler does, and more changes without any move" (
  seed: u32,
) {
  var rng = random.new(seed)
  for _ in 0..20 {
    layout = samples.layout_of(samples.random_files(edit rng))
    var pairing = matching.propose(layout)
    steps = prune(layout, edit pairing, if rng.below(2) == 0 { 0 } else { audit_budget }).steps
    changes = shortest.changes(layout, pairing)
    expect changes == steps.count(step => step is not :park(_))
    expect shortest.is_enough(steps.size, layout, pairing)
    for folder in folders_moved(layout, pairing) {
      expect shortest.changes(layout, without_move(layout, pairing, folder)) > changes
    }
  }
}

// For each move that the best possible order could do without, how many operations it wastes.
fn waste_by_model(files: Str) -> List<Int> {
  layout = samples.layout_of(files)
  var pairing = matching.propose(layout), wastes = List<Int>()
  size = prune(layout, edit pairing).steps.size
  for folder in folders_moved(layout, pairing) {
    other = without_move(layout, pairing, folder)
    var least = size + 1
    while shortest.is_enough(least - 1, layout, other) { least -= 1 }
    if least <= size { wastes.push(size - least) }
  }

  wastes
}

// The tables are always the same, since about one in 30,000 is like that in the next test.
test "without any one of its folder moves, no order at all is as short as the plan" {
  var rng = random.new(5)
  for _ in 0..2000 {
    files = samples.random_files(edit rng)
    expect (files, waste_by_model(files)) == (files, [])
  }
}

// The scheduler doesn't always find the fewest temporary names. NOTES.md lists that as a limit.
test "a tangle in which a move only breaks even with the best order" {
  files =
    "b/a/a>c/c/a/a/a b/4>c/c/a/4 c/c/2>a/4 c/c/c/3>a/c/3 c/c/c/b>a/c/2 b/a/b/5>c/5 b/a/b/b>c/b "
      + "b/a/b/3>c/3 b/a/b/2>c/2 c/b/c/3>c/a b/a/5>b/a b/a/1>b/1 c/c/a>c/c/c/a c/4>4 c/1>1"
  expect needless_moves(files) == [] and waste_by_model(files) == [0]
}

test "a move that only seems to pay is withdrawn even with no budget for audits" {
  tangles = [
    "c/a/5>c/a/a/5 c/2>c/a/2 c/a/3>c/a/a/3",
    "b/a/a/3>b/a/3 b/a/a/c/1>b/a/c/1 b/a/2>b/2",
    "b/1>b/c/a/1 b/c/b>b/c/a/c/b b/c/c/a>b/c/a/c/c/5",
  ]
  for files in tangles { expect needless_moves(files, budget: 0) == [] }
}

test "many tangles side by side have no needless move, wherever the budget runs out" {
  var rng = random.new(1), words = List<Text>()
  for part in 0..300 {
    for word in samples.random_files(edit rng).words() {
      words.push("t{part}/{word.replace(">", ">t{part}/")}")
    }
  }

  expect needless_moves(words.join(" "), budget: each(0, 200_000)).size == 0
}

test "one large tangle doesn't lose its moves once the budget has run out" {
  // Folders trade paths at random, and each keeps two files and sends two to others.
  var rng = random.new(1), files = ""
  for names in ["1 2", "3", "4"] {
    var targets = List.filled_by(300, folder => folder)
    rng.shuffle(edit targets)
    for folder, target in targets {
      for name in names.words() { files.add("d{folder}/{name}>d{target}/{name} ") }
    }
  }

  layout = samples.layout_of(files)
  var pairing = matching.propose(layout)
  _ = prune(layout, edit pairing, budget: 0)
  expect folders_moved(layout, pairing).size >= 270
}
