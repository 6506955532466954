import random
import ./matching
import ./samples

// The pairing in which a folder stays at its path if that's still needed, as does any folder that
// it thereby displaces. If it was to end at its own path anyway, it's taken apart and made again.
fn without_move(layout: Layout, pairing: Pairing, folder: Place) -> Pairing {
  var changed = copy pairing, displaced: Place? = folder
  while displaced is some(place) and changed.partner(place) != place {
    changed.set_partner(place, none)
    if not layout.keeps_folder(place) { break }
    displaced = changed.origin(place)
    if displaced is some(other) { changed.set_partner(other, none) }
    changed.set_partner(place, place)
  }

  // So does a folder that was to be removed, if this frees its path or brings its parent home.
  for place in root..layout.tree.end() {
    parent = layout.tree.parent(place)
    is_freed = not pairing.are_free(place, place)
      or (changed.partner(parent) == parent and pairing.partner(parent) != parent)
    if is_freed and layout.keeps_folder(place) and changed.are_free(place, place) {
      changed.set_partner(place, place)
    }
  }

  if pairing.partner(folder) == folder { changed.set_partner(folder, none) }
  changed
}

fn needless_moves(files: Str) -> List<Text> {
  layout = samples.layout_of(files)
  var pairing = matching.propose(layout), needless = List<Text>()
  size = prune(layout, edit pairing).steps.size
  for folder in root..layout.tree.end() {
    if not pairing.moves_whole(layout, folder) { continue }
    if schedule.order(layout, without_move(layout, pairing, folder)).steps.size <= size {
      needless.push("{layout.tree.path(folder)} in {files}")
    }
  }

  needless
}

test "without any one of its folder moves, a plan would be longer" (seed: u32) {
  var rng = random.new(seed)
  for _ in 0..20 { expect needless_moves(samples.random_files(edit rng)) == [] }
}

test "tangles in which a move only seems to pay" {
  tangles = [
    "b/3>a/a/3 b/2>a/a/2 a/a/b/2>c/c/b/b/2 a/a/c/b/b>c/c/b/c/b/b c/c/a/5>c/5 c/c/a/1>c/1 "
      + "c/c/a/a>c/a c/c/a/3>c/3",
    "c/b/5>5 c/b/b/b>b/b c/b/a>a c/3>c/b/c/3 c/4>c/b/c/4 c/2>c/b/c/2 c/a>c/b/c/a",
    "c/a/a/2>c/c/a/a/1 c/a/b>c/c/a/b c/b/2>c/c/b/2 c/c/c/3>c/c/1 c/c/b>c/b c/c/a/a/1>c/a/a/1 a/b/2>a",

    // Only the audit finds this one.
    "c/1>a/1 c/3>a/3 c/2>a/2 a/b/c/a/b/1>c/a/b/1 5>5 b>b c/a/a a/a>a/b a/b/a/b>c/b/a/1 a/b/4>c/b/4 "
      + "3>c/c/3 c/c/2>c/c/c/c/2 1>c/c/1 a/4>c/c/a/4 2>c/c/2",
  ]
  for files in tangles { expect needless_moves(files) == [] }
}
