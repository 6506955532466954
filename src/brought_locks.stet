// Where `apply` planned to move a folder with a lock whole to a new path, a resume keeps that path
// as if it had had such a folder. So it has the lock even if the folder can't move there any more.
import ./access { Access, Operator, private_mode }
import ./journal { Journal }
import ./layout { Found, Goal, Original, Survey }
import ./recovery
import ./tree { Place, Tree }

pub fn add(saved: Journal, found: Survey, edit originals: Map<Place, Original>) {
  var folders = Map<Int, (Place, Access)>()
  for place, entry in found {
    if entry is Found { content: :folder(now), inode: some(inode), .. } {
      folders[inode] = (place, now)
    }
  }

  partners = saved.partners_by_place()
  ends = Set.of(partners.values())
  for from, to in partners {
    if originals.has(to) { continue }
    folder = originals.get(from) else continue

    // It would have taken along a change that someone has made. But at another folder's path, a
    // recovery may have made the change.
    access = if folder.inode is some(inode)
        and folders.get(inode) is some((place, now))
        and (place == from or place == to or not (originals.has(place) or ends.has(place))) {
      now
    } else {
      folder.access
    }

    if not access.is_open() {
      originals[to] = Original { ..Original.of_new_folder(access), is_brought: true }
    }
  }
}

// A new folder that's at such a path already may be an earlier resume's, which someone has changed
// since. So it counts as that path's own, and keeps what it has. Unless a file has reached its end
// in it, there are three exceptions: it's half made, `apply` made it for another path, or it's open
// to all and in other use.
pub fn accept_new_folders(
  saved: Journal,
  paths: Tree,
  found: Survey,
  operator: Operator,
  edit goal: Goal,
) {
  if not goal.originals.any((_, original) => original.is_brought) { return }

  homes = recovery.homes_of(goal.originals)
  partners = saved.partners_by_place()
  var in_use = Set<Place>(), in_our_use = Set<Place>(), planned_ends = Map<Place, Place>()
  for place, entry in found {
    parent = paths.parent(place)
    if entry.content is not :folder(_) {
      paths.add_with_ancestors(parent, edit in_use)
      if goal.moves.get(place) == place { paths.add_with_ancestors(parent, edit in_our_use) }
    } else if entry.inode is some(inode) and homes.get(inode) is some(home) {
      if partners.get(home) is some(end) { planned_ends[place] = end }
    } else if planned_ends.get(parent) is some(above)
        and paths.child(above, paths.name(place)) is some(end) {
      planned_ends[place] = end
    }
  }

  for place, edit original in goal.originals {
    some(Found { content: :folder(now), inode: some(inode), .. }) = found.get(place) else continue
    if not original.is_brought or homes.has(inode) { continue }

    is_unfit = (goal.half_made.has(place) and operator.can_remake(original.access))
      or (planned_ends.get(place) else place) != place
      or (now.is_open() and in_use.has(place))
    if in_our_use.has(place) or not is_unfit { original.inode = inode }
  }
}

// What the user has to be told of a folder that has kept what it has, in the place of `lock`.
pub fn warning(now: Access, lock: Access) -> Text? {
  if now.is_open() {
    return "was there already, so it's left open to all and not given its lock"
  }

  is_left_private = (now.mode & 0o777) == private_mode and Access { ..now, mode: lock.mode } != lock
  if is_left_private { left_private } else { none }
}

pub const left_private = "couldn't be given its lock, so it's left private"
