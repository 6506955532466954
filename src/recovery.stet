// Works out what's left to do after a run was cut short, by finding the journal's items on the
// disk.
import io
import system { FileTime }
import ./access { Operator }
import ./brought_locks
import ./direction { Direction }
import ./journal { Journal, SavedItem }
import ./layout { Found, Goal, Layout, Survey }
import ./links
import ./operations { is_parked }
import ./quoting { quoted }
import ./requirement { Requirement, Requirements }
import ./rows { Refusal }
import ./stamp { Stamp }
import ./survey
import ./tree { Name, Place, Tree, root }

// Whatever has appeared since the run began stays where it is. It can't travel with its folder and
// be put back, since the journal wouldn't know where it belongs if this run stopped too.
pub fn lay_out(
  top: io.Folder,
  saved: Journal,
  direction: Direction,
  skips_missing: Bool,
  operator: Operator,
  record_path: Text?,  // below the root
) -> Layout {
  claim if succeeds { saved.has_paths_in(result.tree) }
  claim if succeeds and not skips_missing {
    every item in saved.items { sends(result, item.inode, end_of(item, direction)) }
  }

  var paths = saved.tree() else fail journal.damaged()
  found = search(top, saved, operator, edit paths)
  var requirements = old_folders(saved, found)
  linked = links.identify(saved, direction, paths, found, requirement.own_paths(requirements))
  located = locate(saved, direction, paths, found, linked.places)
  var problems = located.spare.map(
    place => "remove {quoted(paths.path(place))}, which is a spare name for a file"
  )
  for at, place in located.missing {
    invariant skips_missing or at == 0 or not problems.is_empty()

    problem = "what was at {quoted(paths.path(place))} has been replaced or removed"
    if skips_missing {
      io.print_error("regroup: {problem}")
    } else {
      problems.push("{problem} (see --skip-missing)")
    }
  }

  if not problems.is_empty() { fail Refusal { problems } }
  if direction is :onward { add_new_folders(saved, edit requirements) }
  guarded = add_windows_acls(top, paths, found, edit requirements)
  if direction is :onward { brought_locks.add(saved, found, edit requirements) }
  displaced = displaced_folders(paths, found, located.moves, guarded, direction)
  folders: List<Place> = if direction is :back { requirements.keys() } else { [] }
  var fixed = located.newcomers.union(changed_folders(requirements, found))
  if record_path is some(path)
      and closed_folder_above(paths.add_path(path), paths, found) is some(folder) {
    fixed.add(folder)
  }

  half_made = half_made_folders(paths, requirements, found)
  var goal = Goal {
    moves: located.moves,
    folders,
    requirements,
    fixed,
    half_made,
    displaced,
    ties: linked.ties,
  }

  brought_locks.adopt_new_folders(saved, paths, found, operator, edit goal)
  Layout.new(paths, found, goal, operator)
}

// What has appeared in a folder that wasn't looked into can only stay if that folder does.
fn closed_folder_above(place: Place, paths: Tree, found: Survey) -> Place? {
  var at = place
  while not found.has(at) { at = paths.parent(at) }
  if found[at].content is :closed_folder(_) { at } else { none }
}

// A folder that's made again is private and empty until it's given its permissions. It has the old
// one's name, though the folder above it may have yet to move.
fn half_made_folders(paths: Tree, requirements: Requirements, found: Survey) -> Set<Place> {
  old_paths = requirement.own_paths(requirements)
  old_names = Set.of(requirements.map((place, _) => paths.name(place)))
  filled = Set.of(found.map((place, _) => paths.parent(place)))
  Set.of(found.filter_map((place, entry) => {
    :folder(now) = entry.content else return none
    is_half_made = (now.mode & 0o777) == access.private_mode
      and not filled.has(place)
      and old_names.has(paths.name(place))
      and not old_paths.has(try entry.inode)
    if is_half_made { some(place) } else { none }
  }))
}

// The old folders that are at their paths, with other permissions than the journal has. One that's
// made in the place of such a folder would get the journal's.
fn changed_folders(requirements: Requirements, found: Survey) -> Set<Place> {
  Set.of(requirements.filter_map((place, required) => {
    some(Found { content: :folder(now), inode, .. }) = found.get(place) else return none
    if required.is_own(inode) and now != required.access { some(place) } else { none }
  }))
}

// Whether an item with this inode is bound for `end`.
pub spec fn sends(layout: Layout, inode: Int, end: Place) -> Bool {
  any place: Place {
    layout.has_item(place) and layout.inode(place) == inode and layout.destination(place) == end
  }
}

// A removed folder's inode is often given to the next one that's made, even at the same path.
fn old_folders(saved: Journal, found: Survey) -> Requirements {
  creations = Map.of_pairs(found.filter_map((_, entry) => (try entry.inode, try entry.created)))
  Map.of(saved.folders, folder => {
    is_reused = folder.created is some(created)
      and creations.get(folder.inode) is some(latest)
      and latest != created
    inode: Int? = if is_reused { none } else { folder.inode }
    (
      Place(folder.place),
      Requirement { access: folder.access, source: :old_folder(inode, folder.created) },
    )
  })
}

// A resume treats their paths as it does those of old folders. An undo has no use for them.
fn add_new_folders(saved: Journal, edit requirements: Requirements) {
  for folder in saved.new_folders {
    requirements[Place(folder.place)] = Requirement { access: folder.access, source: :keep_access }
  }
}

// An older journal leaves out Windows ACLs, so they're taken from the folders that still exist.
// Returns where each of those is now, and where it began.
fn add_windows_acls(
  top: io.Folder,
  paths: Tree,
  found: Survey,
  edit requirements: Requirements,
) -> Map<Place, Place> {
  old_paths = requirement.own_paths(requirements)
  var guarded = Map<Place, Place>()
  for place, entry in found {
    Found { content: :folder(now), inode: some(inode), .. } = entry else continue
    home = old_paths.get(inode) else continue
    had = requirements[home].access
    if place == root or now.acl == had.acl or not now.is_like(had) { continue }

    if access.acl_apart_from_windows(top.subfolder(paths.path(place))) == had.acl {
      requirements[home].access = now
      guarded[place] = home
    }
  }

  guarded
}

// The run that saved such a journal may have moved one of those folders from a path that's
// needed in the end, where no other can be made like it.
fn displaced_folders(
  paths: Tree,
  found: Survey,
  moves: Map<Place, Place>,
  guarded: Map<Place, Place>,
  direction: Direction,
) -> Set<Place> {
  if guarded.is_empty() { return Set() }

  var needed = Set<Place>()
  for place, entry in found {
    if entry.content is :folder(_) { continue }
    paths.add_with_ancestors(paths.parent(moves.get(place) else place), edit needed)
  }

  Set.of(guarded.filter_map((place, home) => {
    if place != home and (direction is :back or needed.has(home)) { some(place) } else { none }
  }))
}

fn end_of(item: SavedItem, direction: Direction) -> Place {
  match direction {
    :onward => Place(item.to)
    :back => Place(item.from)
  }
}

// Lists every folder that the run may have moved or made, wherever it is now. An item that isn't
// one of the journal's is left without an inode, so that it can't be taken for one.
fn search(top: io.Folder, saved: Journal, operator: Operator, edit paths: Tree) -> Survey {
  claim paths.extends(old paths)

  known = KnownItems {
    stamps: Map.of(saved.items, item => (item.inode, item.stamp)),
    saved_at: journal.time_of_saving(top),
  }

  folder_names = Set.of(saved.paths.map(path => paths.name(Place(path.parent))))
  var found = survey.take_stock(top, operator, edit paths, (tree, place, inode, now) => {
    (folder_names.has(tree.name(place)) or is_parked(tree, place))
      and not known.has(top, tree, place, inode, now)
  })

  for place, edit entry in found {
    if entry.inode is some(inode)
        and entry.stamp is some(now)
        and not known.has(top, paths, place, inode, now) {
      entry.inode = none
    }
  }

  found
}

type KnownItems { stamps: Map<Int, Stamp?>, saved_at: FileTime }  // by inode

// Whether what's at `place` is one of them, even if it has been edited in place.
fn KnownItems.has(self, top: io.Folder, paths: Tree, place: Place, inode: Int, now: Stamp) -> Bool {
  saved = @stamps.get(inode) else return false
  had = saved else return true
  now == had
    or (now.is_folder == had.is_folder
      and stamp.existed_at(@saved_at, top, paths.path(place), now.is_folder))
}

type Located {
  moves: Map<Place, Place> = Map(),
  missing: List<Place> = [],  // the first places of the items that weren't found
  // Some disks, such as NFS, rename by adding one name and then removing the other. A crash can
  // leave both. It could also be a link that someone made, so it's for the user to remove.
  spare: List<Place> = [],
  newcomers: Set<Place> = Set(),  // the items that aren't the journal's
}

spec fn has_item(found: Survey, place: Place, inode: Int) -> Bool {
  found.get(place) is some(entry) and entry.inode == inode and entry.content is not :folder(_)
}

spec fn is_sought(sought: Map<Int, List<SavedItem>>, item: SavedItem) -> Bool {
  sought.get(item.inode) is some(items) and items.has(item)
}

// Whether something with the item's inode is sent to `end`.
spec fn is_located(found: Survey, moves: Map<Place, Place>, inode: Int, end: Place) -> Bool {
  any place, to in moves { to == end and has_item(found, place, inode) }
}

fn locate(
  saved: Journal,
  direction: Direction,
  paths: Tree,
  found: Survey,
  link_places: Map<Place, Place?>,
) -> Located {
  claim if result.missing.is_empty() {
    every item in saved.items {
      is_located(found, result.moves, item.inode, end_of(item, direction))
    }
  }

  // An item isn't sought if it's a hard link that has been told from the others, or else if it's
  // already where it has to end.
  var located = Located {}, sought = Map<Int, List<SavedItem>>(), names = Set<(Int, Name)>()
  for at, item in saved.items {
    invariant every done in saved.items[..at] {
      is_sought(sought, done)
        or is_located(found, located.moves, done.inode, end_of(done, direction))
    }

    invariant every inode, items in sought {
      every other in items { other.inode == inode }
    }

    for end in [item.from, item.to] { names.add((item.inode, paths.name(Place(end)))) }
    edit items = sought.get_or_insert(item.inode, [])
    likely: Place? = link_places.get(Place(item.from)) else some(end_of(item, direction))
    if likely is some(place)
        and found.get(place) is some(entry)
        and entry.inode == item.inode
        and entry.content is not :folder(_)
        and not located.moves.has(place) {
      located.moves[place] = end_of(item, direction)
    } else {
      items.push(item)
    }
  }

  // No run gives a file any other name, so one that has another is a link that someone has made.
  var others = Map<Place, Int>(), counts = Map<Int, Int>()
  for place, entry in found {
    invariant every other, inode in others {
      has_item(found, other, inode) and not located.moves.has(other)
    }

    if located.moves.has(place) or entry.content is :folder(_) { continue }
    inode = entry.inode else continue
    if names.has((inode, paths.name(place))) or is_parked(paths, place) {
      others[place] = inode
      counts.increment(inode)
    }
  }

  for place, inode in others {
    invariant every sought_inode, items in sought {
      every other in items { other.inode == sought_inode }
    }

    invariant every moved, _ in located.moves { not _rest.has(moved) }
    invariant every item in saved.items {
      is_sought(sought, item)
        or is_located(found, located.moves, item.inode, end_of(item, direction))
    }

    edit items = sought.get(inode) else continue

    // There's no telling which links have been removed, and this one mustn't go to their paths.
    if items.size > counts[inode] { continue }
    if items.pop() is some(item) {
      located.moves[place] = end_of(item, direction)
    } else {
      located.spare.push(place)
    }
  }

  for _, items in sought {
    invariant if located.missing.is_empty() {
      every inode, left in sought { _rest.has(inode) or left.is_empty() }
    }

    located.missing.extend(items.map(item => Place(item.from)))
  }

  located.newcomers = Set.of(found.filter_map((place, entry) => {
    if entry.content is :folder(_) or located.moves.has(place) { none } else { some(place) }
  }))

  located
}
