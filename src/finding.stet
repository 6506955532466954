// Finds the journal's items on the disk, wherever a run has left them.
import io
import system { FileTime }
import ./access { Operator }
import ./direction { Direction }
import ./journal { Journal, SavedItem }
import ./layout { Survey }
import ./operations { is_parked }
import ./stamp { Stamp }
import ./survey
import ./tree { Name, Place, Tree }

// Lists every folder that the run may have moved or made, wherever it is now. An item that isn't
// one of the journal's is left without an inode, so that it can't be taken for one.
pub fn search(top: io.Folder, saved: Journal, operator: Operator, edit paths: Tree) -> Survey {
  claim paths.extends(old paths)

  known = KnownItems {
    stamps: Map.of(saved.items, item => (item.inode, item.stamp)),
    saved_at: journal.time_of_saving(top),
  }

  folder_names = Set.of(saved.paths.map(path => paths.name(Place(path.parent))))
  var found = survey.take_stock(top, operator, edit paths, (tree, place, inode, now) => {
    (folder_names.has(tree.name(place)) or is_parked(tree, place))
      and not known.has(top, tree, place, inode, now)
  })

  for place, edit entry in found {
    if entry.inode is some(inode)
        and entry.stamp is some(now)
        and not known.has(top, paths, place, inode, now) {
      entry.inode = none
    }
  }

  found
}

type KnownItems { stamps: Map<Int, Stamp?>, saved_at: FileTime }  // by inode

// Whether what's at `place` is one of them, even if it has been edited in place.
fn KnownItems.has(self, top: io.Folder, paths: Tree, place: Place, inode: Int, now: Stamp) -> Bool {
  saved = @stamps.get(inode) else return false
  had = saved else return true
  now == had
    or (now.is_folder == had.is_folder
      and stamp.existed_at(@saved_at, top, paths.path(place), now.is_folder))
}

pub data Located {
  moves: Map<Place, Place> = Map(),
  missing: List<Place> = [],  // the first places of the items that weren't found
  // Some disks, such as NFS, rename by adding one name and then removing the other. A crash can
  // leave both. It could also be a link that someone made, so it's for the user to remove.
  spare: List<Place> = [],
  newcomers: Set<Place> = Set(),  // the items that aren't the journal's
}

spec fn has_item(found: Survey, place: Place, inode: Int) -> Bool {
  found.get(place) is some(entry) and entry.inode == inode and entry.content is not :folder(_)
}

spec fn is_sought(sought: Map<Int, List<SavedItem>>, item: SavedItem) -> Bool {
  sought.get(item.inode) is some(items) and items.has(item)
}

// Whether something with the item's inode is sent to `end`.
spec fn is_located(found: Survey, moves: Map<Place, Place>, inode: Int, end: Place) -> Bool {
  any place, to in moves { to == end and has_item(found, place, inode) }
}

pub fn locate(
  saved: Journal,
  direction: Direction,
  paths: Tree,
  found: Survey,
  link_places: Map<Place, Place?>,
) -> Located {
  claim if result.missing.is_empty() {
    every item in saved.items {
      is_located(found, result.moves, item.inode, item.end(direction))
    }
  }

  // An item isn't sought if it's a hard link that has been told from the others, or else if it's
  // already where it has to end.
  var located = Located {}, sought = Map<Int, List<SavedItem>>(), names = Set<(Int, Name)>()
  for at, item in saved.items {
    invariant every done in saved.items[..at] {
      is_sought(sought, done) or is_located(found, located.moves, done.inode, done.end(direction))
    }

    invariant every inode, items in sought {
      every other in items { other.inode == inode }
    }

    for end in [item.from, item.to] { names.add((item.inode, paths.name(Place(end)))) }
    edit items = sought.get_or_insert(item.inode, [])
    likely: Place? = link_places.get(Place(item.from)) else some(item.end(direction))
    if likely is some(place)
        and found.get(place) is some(entry)
        and entry.inode == item.inode
        and entry.content is not :folder(_)
        and not located.moves.has(place) {
      located.moves[place] = item.end(direction)
    } else {
      items.push(item)
    }
  }

  // No run gives a file any other name, so one that has another is a link that someone has made.
  var others = Map<Place, Int>(), counts = Map<Int, Int>()
  for place, entry in found {
    invariant every other, inode in others {
      has_item(found, other, inode) and not located.moves.has(other)
    }

    if located.moves.has(place) or entry.content is :folder(_) { continue }
    inode = entry.inode else continue
    if names.has((inode, paths.name(place))) or is_parked(paths, place) {
      others[place] = inode
      counts.increment(inode)
    }
  }

  for place, inode in others {
    invariant every sought_inode, items in sought {
      every other in items { other.inode == sought_inode }
    }

    invariant every moved, _ in located.moves { not _rest.has(moved) }
    invariant every item in saved.items {
      is_sought(sought, item) or is_located(found, located.moves, item.inode, item.end(direction))
    }

    edit items = sought.get(inode) else continue

    // There's no telling which links have been removed, and this one mustn't go to their paths.
    if items.size > counts[inode] { continue }
    if items.pop() is some(item) {
      located.moves[place] = item.end(direction)
    } else {
      located.spare.push(place)
    }
  }

  for _, items in sought {
    invariant if located.missing.is_empty() {
      every inode, left in sought { _rest.has(inode) or left.is_empty() }
    }

    located.missing.extend(items.map(item => Place(item.from)))
  }

  located.newcomers = Set.of(found.filter_map((place, entry) => {
    if entry.content is :folder(_) or located.moves.has(place) { none } else { some(place) }
  }))

  located
}
