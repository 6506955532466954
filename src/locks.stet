// A lock is the permissions of a folder that isn't open to all, and a path is behind the locks of
// all the folders above it. Whoever can reach a file has passed each of its locks.
import ./access { Access }
import ./layout { Layout }
import ./tree { Place, root }

// Each lock, with the outermost folder that has it, and those nearest the root first. Most folders
// share their parents'.
pub type Locks = Frozen<Map<Access, Place>>

// What's in a folder is behind the locks that are above that, and its own.
pub fn inside(folder: Place, access: Access?, above: Locks) -> Locks {
  own = access else return above
  if own.is_open() or above.value.has(own) { return above }

  var locks = copy above.value
  locks[own] = folder
  Frozen.of(locks)
}

// The locks of what's directly in each old or new folder. `brought` has permissions for the new
// ones that the layout leaves open, and a folder with none has no lock.
pub fn by_folder(layout: Layout, brought: Map<Place, Access>) -> Map<Place, Locks> {
  var all = Map<Place, Locks>()
  for place in root..layout.tree.end() {
    if layout.before(place) is not :folder and layout.after(place) is not :folder { continue }
    above: Locks = if place == root { Frozen.of(Map()) } else { all[layout.tree.parent(place)] }
    all[place] = inside(place, layout.original(place)?.access else brought.get(place), above)
  }

  all
}

// The old places of the files that end directly in new folders without a lock that they were
// behind.
pub fn unlocked_files(layout: Layout, brought: Map<Place, Access> = Map()) -> Set<Place> {
  all = by_folder(layout, brought)
  var unlocked = Set<Place>()
  for place in root..layout.tree.end() {
    destination = layout.destination(place) else continue
    (from, to) = (layout.tree.parent(place), layout.tree.parent(destination))
    if layout.is_new_folder(to) and not all[from].value.all((lock, _) => all[to].value.has(lock)) {
      unlocked.add(place)
    }
  }

  unlocked
}
