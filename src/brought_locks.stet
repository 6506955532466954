// Where `apply` planned to move a folder with a lock whole to a new path, a resume requires that
// lock of the path. So the path gets it even if the folder can't move there any more.
import ./access { Access, Operator }
import ./journal { Journal }
import ./layout { Found, Goal, Survey }
import ./requirement { Requirement, Requirements }
import ./tree { Place, Tree }

pub fn add(saved: Journal, found: Survey, edit requirements: Requirements) {
  var folders = Map<Int, (Place, Access)>()
  for place, entry in found {
    if entry is Found { content: :folder(now), inode: some(inode), .. } {
      folders[inode] = (place, now)
    }
  }

  partners = saved.partners_by_place()
  ends = Set.of(partners.values())
  for from, to in partners {
    if requirements.has(to) { continue }
    folder = requirements.get(from) else continue

    // It would have taken along a change that someone has made. But at another folder's path, a
    // recovery may have made the change.
    access = if folder.source is :old_folder(some(inode), _)
        and folders.get(inode) is some((place, now))
        and (place == from or place == to or not (requirements.has(place) or ends.has(place))) {
      now
    } else {
      folder.access
    }

    if not access.is_open() {
      requirements[to] = Requirement { access, source: :brought_lock }
    }
  }
}

// A new folder that's at such a path already may be an earlier resume's, which someone has changed
// since. So it counts as that path's own, and keeps what it has. Unless a file has reached its end
// in it, there are three exceptions: it's half made, `apply` made it for another path, or it's open
// to all and in other use.
pub fn adopt_new_folders(
  saved: Journal,
  paths: Tree,
  found: Survey,
  operator: Operator,
  edit goal: Goal,
) {
  if not goal.requirements.any((_, required) => required.source is :brought_lock) { return }

  old_paths = requirement.own_paths(goal.requirements)
  partners = saved.partners_by_place()
  var in_use = Set<Place>(), in_our_use = Set<Place>(), planned_ends = Map<Place, Place>()
  for place, entry in found {
    parent = paths.parent(place)
    if entry.content is not :folder(_) {
      paths.add_with_ancestors(parent, edit in_use)
      if goal.moves.get(place) == place { paths.add_with_ancestors(parent, edit in_our_use) }
    } else if entry.inode is some(inode) and old_paths.get(inode) is some(old_path) {
      if partners.get(old_path) is some(end) { planned_ends[place] = end }
    } else if planned_ends.get(parent) is some(above)
        and paths.child(above, paths.name(place)) is some(end) {
      planned_ends[place] = end
    }
  }

  for place, edit required in goal.requirements {
    some(Found { content: :folder(now), inode: some(inode), .. }) = found.get(place) else continue
    if required.source is not :brought_lock or old_paths.has(inode) { continue }

    is_unfit = (goal.half_made.has(place) and operator.can_remake(required.access))
      or (planned_ends.get(place) else place) != place
      or (now.is_open() and in_use.has(place))
    if in_our_use.has(place) or not is_unfit { required.source = :adopted_folder(inode) }
  }
}
