// What the journals of older programs lack, and how a recovery makes up for it. There are four
// kinds. The oldest is first, and each also lacks what those after it do.
//
// **Version 1** has no ACLs, but only whether its user could remake each folder, and no times of
// creation. `Journal.upgrade` takes a folder that couldn't be remade to have an unknown ACL, unless
// the run had to leave it in place. Nobody can remake such a folder, and `Requirement.accepts` lets
// no other take its path. A private folder is known by `passes_for_old_folder`.
//
// **No stamps.** An item is known by its inode and its name alone (`unstamped_inodes`).
//
// **No Windows ACLs.** They're read from the folders that still exist, and a folder that the run
// has taken from a path that needs it is moved back (`add_windows_acls`). One that the run has
// removed is taken to have had none.
//
// **No plan.** It doesn't say where folders were to end, or what temporary names were to be used,
// and it names neither the table nor the record. So a resume brings no locks to new paths, `links`
// has fewer clues and ties no folders (`lacks_plan`), and the run's record is guessed at
// (`may_be_unnamed_record`).
import io
import system { FileTime, Stat }
import ./access { Access }
import ./direction { Direction }
import ./journal { Journal }
import ./layout { Found, Survey }
import ./requirement { Requirements }
import ./tree { Place, Tree, root }

// Whether a folder with the old one's inode is that one, if no time of creation says so. Version 1
// leaves out the ACL of a folder that stays. An upgraded journal looks like any other, so for all
// of them, an ACL only counts if one was saved.
pub fn passes_for_old_folder(saved: Access, now: Access) -> Bool {
  saved.acl is not :present(_) and now.is_like(saved)
}

// Whatever has one of these inodes is taken for the journal's item.
pub fn unstamped_inodes(saved: Journal) -> Set<Int> {
  Set.of(saved.items.filter_map(item => if item.stamp is none { some(item.inode) } else { none }))
}

// A journal doesn't say whether it has them, so each old folder whose ACL differs is looked at.
// Returns the displaced folders, which have to take their ACLs back to their old paths.
pub fn add_windows_acls(
  top: io.Folder,
  paths: Tree,
  found: Survey,
  moves: Map<Place, Place>,
  direction: Direction,
  edit requirements: Requirements,
) -> Set<Place> {
  old_paths = requirement.own_paths(requirements)
  var moved = Map<Place, Place>()
  for place, entry in found {
    Found { content: :folder(now), inode: some(inode), .. } = entry else continue
    old_path = old_paths.get(inode) else continue
    had = requirements[old_path].access
    if place == root or now.acl == had.acl or not now.is_like(had) { continue }

    if access.acl_apart_from_windows(top.subfolder(paths.path(place))) == had.acl {
      requirements[old_path].access = now
      if place != old_path { moved[place] = old_path }
    }
  }

  if moved.is_empty() or direction is :back { return Set.of(moved.keys()) }
  needed = folders_needed(paths, found, moves)
  Set.of(moved.keys().filter(place => needed.has(moved[place])))
}

// The paths that are above an item in the end.
fn folders_needed(paths: Tree, found: Survey, moves: Map<Place, Place>) -> Set<Place> {
  var needed = Set<Place>()
  for place, entry in found {
    if entry.content is :folder(_) { continue }
    paths.add_with_ancestors(paths.parent(moves.get(place) else place), edit needed)
  }

  needed
}

// Any plan says where the root ends.
pub fn lacks_plan(saved: Journal) -> Bool { saved.partners.is_empty() }

// Whether a file below the root, at `path`, may be a record that the run made just before a journal
// that doesn't name it. That's so if its folder is listed without it, or it's been added to since.
pub fn may_be_unnamed_record(saved: Journal, saved_at: FileTime, path: Str, stat: Stat) -> Bool {
  lacks_plan(saved)
    and not saved.has_inode(stat.inode)
    and (saved.lists_folder_of(path) or (stat.size > 0 and stat.modified >= saved_at))
}
