// Finds the journal's items on the disk, wherever a run has left them.
import io
import system { FileTime }
import ./access { Operator }
import ./direction { Direction }
import ./journal { Journal, SavedItem }
import ./layout { Survey, Ties }
import ./links
import ./older_journals
import ./operations { is_parked }
import ./stamp { Stamp }
import ./survey
import ./tree { Name, Place, Tree }

// Lists every folder that the run may have moved or made, wherever it is now. An item that isn't
// one of the journal's is left without an inode, so that it can't be taken for one.
pub fn search(top: io.Folder, saved: Journal, operator: Operator, edit paths: Tree) -> Survey {
  claim paths.extends(old paths)

  known = KnownItems {
    stamps: Map.of_pairs(saved.items.filter_map(item => (item.inode, try item.stamp))),
    unstamped: older_journals.unstamped_inodes(saved),
    saved_at: journal.time_of_saving(top),
  }

  folder_names = Set.of(saved.paths.map(path => paths.name(Place(path.parent))))
  var found = survey.take_stock(top, operator, edit paths, (tree, place, inode, now) => {
    (folder_names.has(tree.name(place)) or is_parked(tree, place))
      and not known.has(top, tree, place, inode, now)
  })

  for place, edit entry in found {
    if entry.inode is some(inode)
        and entry.stamp is some(now)
        and not known.has(top, paths, place, inode, now) {
      entry.inode = none
    }
  }

  found
}

// The journal's items, by their inodes.
type KnownItems { stamps: Map<Int, Stamp>, unstamped: Set<Int>, saved_at: FileTime }

// Whether what's at `place` is one of them, even if it has been edited in place.
fn KnownItems.has(self, top: io.Folder, paths: Tree, place: Place, inode: Int, now: Stamp) -> Bool {
  had = @stamps.get(inode) else return @unstamped.has(inode)
  now == had
    or (now.is_folder == had.is_folder
      and stamp.existed_at(@saved_at, top, paths.path(place), now.is_folder))
}

pub data Located {
  moves: Map<Place, Place>,  // where each item that was found has to end
  missing: List<Place>,      // where each of the others began
  spare: List<Place>,        // second names of items that were found
  newcomers: Set<Place>,     // the items that aren't the journal's
  ties: Ties,
}

spec fn has_item(found: Survey, place: Place, inode: Int) -> Bool {
  found.get(place) is some(entry) and entry.inode == inode and entry.content is not :folder(_)
}

// Whether something with the item's inode is sent to `end`.
spec fn is_located(found: Survey, moves: Map<Place, Place>, inode: Int, end: Place) -> Bool {
  any place, to in moves { to == end and has_item(found, place, inode) }
}

// `old_paths` has the path that each old folder had, by its inode.
pub fn locate(
  saved: Journal,
  direction: Direction,
  paths: Tree,
  found: Survey,
  old_paths: Map<Int, Place>,
) -> Located {
  claim if result.missing.is_empty() {
    every item in saved.items {
      is_located(found, result.moves, item.inode, item.end(direction))
    }
  }

  candidates = candidates_in(found, saved, paths)
  linked = links.identify(saved, direction, paths, found, old_paths, candidates)
  var first_candidates = Map<Int, Place>()
  for (place, inode) in candidates { _ = first_candidates.get_or_insert(inode, place) }

  var moves = Map<Place, Place>(), missing = List<SavedItem>()
  for at, item in saved.items {
    invariant if missing.is_empty() {
      every done in saved.items[..at] { is_located(found, moves, done.inode, done.end(direction)) }
    }

    // Only `links` can tell where a hard link is. Any other item may be at its end already.
    end = item.end(direction)
    likely: Place? = linked.places.get(Place(item.from))
      else if is_at(found, end, item) { some(end) } else { first_candidates.get(item.inode) }
    if likely is some(place) and is_at(found, place, item) and not moves.has(place) {
      moves[place] = end
    } else {
      missing.push(item)
    }
  }

  Located {
    missing: in_order_of_files(missing, saved).map(item => Place(item.from)),
    spare: spare_names(candidates, moves, missing),
    newcomers: newcomers_in(found, moves),
    moves,
    ties: linked.ties,
  }
}

fn is_at(found: Survey, place: Place, item: SavedItem) -> Bool {
  found.get(place) is some(entry) and entry.inode == item.inode and entry.content is not :folder(_)
}

// Each place, with its inode, that could have one of the journal's items. No run gives a file any
// name but its old one, its new one or a temporary one, so any other is a link that someone made.
fn candidates_in(found: Survey, saved: Journal, paths: Tree) -> List<(Place, Int)> {
  var names = Set<(Int, Name)>()
  for item in saved.items {
    for end in [item.from, item.to] { names.add((item.inode, paths.name(Place(end)))) }
  }

  found.filter_map((place, entry) => {
    if entry.content is :folder(_) { return none }
    inode = try entry.inode
    if names.has((inode, paths.name(place))) or is_parked(paths, place) {
      (place, inode)
    } else {
      none
    }
  })
}

// Some disks, such as NFS, rename by adding one name and then removing the other. A crash can leave
// both. It could also be a link that someone made, so it's for the user to remove. But a name isn't
// spare if it may be one of its file's missing links.
fn spare_names(
  candidates: [(Place, Int)],
  moves: Map<Place, Place>,
  missing: [SavedItem],
) -> List<Place> {
  incomplete = Set.of(missing.map(item => item.inode))
  spare = candidates.filter(((place, inode)) => not moves.has(place) and not incomplete.has(inode))
  spare.map(((place, _)) => place)
}

fn newcomers_in(found: Survey, moves: Map<Place, Place>) -> Set<Place> {
  Set.of(found.filter_map((place, entry) => {
    if entry.content is :folder(_) or moves.has(place) { none } else { some(place) }
  }))
}

// Keeps each file's hard links together, where the journal has the first of them.
fn in_order_of_files(items: [SavedItem], saved: Journal) -> List<SavedItem> {
  claim result.size == items.size

  if items.is_empty() { return [] }
  var ranks = Map<Int, Size>()
  for at, item in saved.items { _ = ranks.get_or_insert(item.inode, at) }
  items.sorted_by(item => ranks[item.inode])
}
