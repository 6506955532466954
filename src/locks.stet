// A lock is the permissions of a folder that isn't open to all, and a path is behind the locks of
// all the folders above it. Whoever can reach a file has passed each of its locks.
import ./access { Access }
import ./layout { Layout }
import ./tree { Place, root }

// Each lock, with the outermost folder that has it, and those nearest the root first. Most folders
// share their parents'.
pub type Locks = Frozen<Map<Access, Place>>

// Whether what's directly in `folder` is behind this lock, by the permissions that its path and
// those above it have to have.
pub spec fn is_behind(layout: Layout, folder: Place, lock: Access) -> Bool {
  decreases Int(folder)

  layout.tree.has(folder)
    and not lock.is_open()
    and (layout.requirement(folder)?.access == lock
      or (folder != root and is_behind(layout, layout.tree.parent(folder), lock)))
}

// Whether each file that ends directly in a new folder is then behind every lock that it was.
pub spec fn are_kept(layout: Layout) -> Bool {
  every place: Place {
    if layout.tree.has(place) { are_kept_for(layout, place) }
  }
}

spec fn are_kept_for(layout: Layout, place: Place) -> Bool {
  if layout.destination(place) is some(end) and layout.is_new_folder(layout.tree.parent(end)) {
    every lock: Access {
      if is_behind(layout, layout.tree.parent(place), lock) {
        is_behind(layout, layout.tree.parent(end), lock)
      }
    }
  } else {
    true
  }
}

// What's in a folder is behind the locks that are above that, and its own.
pub fn inside(folder: Place, access: Access?, above: Locks) -> Locks {
  own = access else return above
  if own.is_open() or above.value.has(own) { return above }

  var locks = copy above.value
  locks[own] = folder
  Frozen.of(locks)
}

// The locks of what's directly in each old or new folder. `brought` has permissions for the new
// ones that the layout leaves open, and a folder with none has no lock.
pub fn by_folder(layout: Layout, brought: Map<Place, Access>) -> Map<Place, Locks> {
  claim if brought.is_empty() {
    every folder, locks in result {
      every lock: Access { locks.value.has(lock) == is_behind(layout, folder, lock) }
    }
  }

  var all = Map<Place, Locks>()
  for place in root..layout.tree.end() {
    if layout.before(place) is not :folder and layout.after(place) is not :folder { continue }
    above: Locks = if place == root { Frozen.of(Map()) } else { all[layout.tree.parent(place)] }
    all[place] = inside(place, layout.requirement(place)?.access else brought.get(place), above)
  }

  all
}

// The old places of the files that end directly in new folders without a lock that they were
// behind.
pub fn unlocked_files(layout: Layout, brought: Map<Place, Access> = Map()) -> Set<Place> {
  claim if brought.is_empty() and result.is_empty() { are_kept(layout) }

  all = by_folder(layout, brought)
  var unlocked = Set<Place>()
  for place in root..layout.tree.end() {
    invariant if brought.is_empty() and unlocked.is_empty() {
      every done in root..place { are_kept_for(layout, done) }
    }

    destination = layout.destination(place) else continue
    (from, to) = (layout.tree.parent(place), layout.tree.parent(destination))
    if layout.is_new_folder(to) and not all[from].value.all((lock, _) => all[to].value.has(lock)) {
      unlocked.add(place)
    }
  }

  unlocked
}
