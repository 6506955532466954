// Works out what's left to do after a run was cut short, from its journal and what's on the disk.
import io
import ./access { Operator }
import ./brought_locks
import ./direction { Direction }
import ./finding { Located }
import ./journal { Journal }
import ./layout { Found, Goal, Layout, Survey }
import ./older_journals
import ./quoting { quoted }
import ./requirement { Requirement, Requirements }
import ./rows { Refusal }
import ./tree { Place, Tree }

// Whatever has appeared since the run began stays where it is. It can't travel with its folder and
// be put back, since the journal wouldn't know where it belongs if this run stopped too.
pub fn lay_out(
  top: io.Folder,
  saved: Journal,
  direction: Direction,
  skips_missing: Bool,
  operator: Operator,
  record_path: Text?,  // below the root
) -> Layout {
  claim if succeeds { saved.has_paths_in(result.tree) }
  claim if succeeds and not skips_missing {
    every item in saved.items { sends(result, item.inode, item.end(direction)) }
  }

  var paths = saved.tree() else fail journal.damaged()
  found = finding.search(top, saved, operator, edit paths)
  var requirements = old_folders(saved, found)
  located = finding.locate(saved, direction, paths, found, requirement.own_paths(requirements))
  refuse_unless_found(located, paths, skips_missing)

  displaced =
    older_journals.add_windows_acls(top, paths, found, located.moves, direction, edit requirements)
  if direction is :onward {
    add_new_folders(saved, edit requirements)
    brought_locks.add(saved, found, edit requirements)
  }

  var fixed = located.newcomers.union(changed_folders(requirements, found))
  if record_path is some(path)
      and closed_folder_above(paths.add_path(path), paths, found) is some(folder) {
    fixed.add(folder)
  }

  var goal = Goal {
    moves: located.moves,
    folders: if direction is :back { requirements.keys() } else { [] },
    half_made: half_made_folders(paths, requirements, found),
    requirements,
    fixed,
    displaced,
    ties: located.ties,
  }

  brought_locks.adopt_new_folders(saved, paths, found, operator, edit goal)
  Layout.new(paths, found, goal, operator)
}

// Whether an item with this inode is bound for `end`.
pub spec fn sends(layout: Layout, inode: Int, end: Place) -> Bool {
  any place: Place {
    layout.has_item(place) and layout.inode(place) == inode and layout.destination(place) == end
  }
}

// A removed folder's inode is often given to the next one that's made, even at the same path.
fn old_folders(saved: Journal, found: Survey) -> Requirements {
  creations = Map.of_pairs(found.filter_map((_, entry) => (try entry.inode, try entry.created)))
  Map.of(saved.folders, folder => {
    is_reused = folder.created is some(created)
      and creations.get(folder.inode) is some(latest)
      and latest != created
    inode: Int? = if is_reused { none } else { folder.inode }
    (
      Place(folder.place),
      Requirement { access: folder.access, source: :old_folder(inode, folder.created) },
    )
  })
}

// With --skip-missing, it only warns of the items that are missing.
fn refuse_unless_found(located: Located, paths: Tree, skips_missing: Bool) {
  claim if succeeds and not skips_missing { located.missing.is_empty() }

  var problems = located.spare.map(
    place => "remove {quoted(paths.path(place))}, which is a spare name for a file"
  )
  for place in located.missing {
    problem = "what was at {quoted(paths.path(place))} has been replaced or removed"
    if skips_missing {
      io.print_error("regroup: {problem}")
    } else {
      problems.push("{problem} (see --skip-missing)")
    }
  }

  if not problems.is_empty() { fail Refusal { problems } }
}

// Those that --keep-access chose permissions for.
fn add_new_folders(saved: Journal, edit requirements: Requirements) {
  for folder in saved.new_folders {
    requirements[Place(folder.place)] = Requirement { access: folder.access, source: :keep_access }
  }
}

// The old folders that are at their paths, with other permissions than the journal has. One that's
// made in the place of such a folder would get the journal's.
fn changed_folders(requirements: Requirements, found: Survey) -> Set<Place> {
  Set.of(requirements.filter_map((place, required) => {
    some(Found { content: :folder(now), inode, .. }) = found.get(place) else return none
    if required.is_own(inode) and now != required.access { some(place) } else { none }
  }))
}

// What has appeared in a folder that wasn't looked into can only stay if that folder does.
fn closed_folder_above(place: Place, paths: Tree, found: Survey) -> Place? {
  var at = place
  while not found.has(at) { at = paths.parent(at) }
  if found[at].content is :closed_folder(_) { at } else { none }
}

// A folder that's made again is private and empty until it's given its permissions. It has the old
// one's name, though the folder above it may have yet to move.
fn half_made_folders(paths: Tree, requirements: Requirements, found: Survey) -> Set<Place> {
  old_paths = requirement.own_paths(requirements)
  old_names = Set.of(requirements.map((place, _) => paths.name(place)))
  filled = Set.of(found.map((place, _) => paths.parent(place)))
  Set.of(found.filter_map((place, entry) => {
    :folder(now) = entry.content else return none
    is_half_made = (now.mode & 0o777) == access.private_mode
      and not filled.has(place)
      and old_names.has(paths.name(place))
      and not old_paths.has(try entry.inode)
    if is_half_made { some(place) } else { none }
  }))
}
