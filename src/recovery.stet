// Works out what's left to do after a run was cut short, by finding the journal's items on the
// disk.
import file_details
import io
import ./access
import ./journal { Journal, SavedItem }
import ./layout { Goal, Layout, Survey }
import ./operations { parking_prefix }
import ./quoting { quoted }
import ./rows { Refusal }
import ./survey
import ./tree { Name, Place, Tree, root }

pub type Direction = onward | back

// Whatever has appeared since the run began stays where it is.
pub fn lay_out(
  top: io.Folder,
  saved: Journal,
  direction: Direction,
  skips_missing: Bool,
) -> Layout {
  var paths = saved.tree()
  found = search(top, saved, edit paths)
  located = locate(saved, direction, paths, found)
  var problems = located.spare.map(
    place => "remove {quoted(paths.path(place))}, which is a spare name for a file"
  )
  for place in located.missing {
    problem = "what was at {quoted(paths.path(place))} has been replaced or removed"
    if skips_missing {
      io.print_error("regroup: {problem}")
    } else {
      problems.push("{problem} (see --skip-missing)")
    }
  }

  if not problems.is_empty() { fail Refusal { problems } }
  accesses = Map.of(saved.folders, folder => (Place(folder.place), folder.access))
  folders: List<Place> = if direction is :back { accesses.keys() } else { [] }
  Layout.new(paths, found, Goal { moves: located.moves, folders, accesses })
}

fn end_of(item: SavedItem, direction: Direction) -> Place {
  match direction {
    :onward => Place(item.to)
    :back => Place(item.from)
  }
}

// Lists every folder that the run may have moved or made, wherever it is now.
fn search(top: io.Folder, saved: Journal, edit paths: Tree) -> Survey {
  item_inodes = Set.of(saved.items.map(item => item.inode))
  folder_names = Set.of(saved.paths.map(path => paths.name(Place(path.parent))))
  survey.take_stock(top, edit paths, (tree, place, inode) => {
    name = tree.name(place)
    not item_inodes.has(inode) and (folder_names.has(name) or is_parked(tree, name))
  })
}

fn is_parked(paths: Tree, name: Name) -> Bool { paths.spelling(name).starts_with(parking_prefix) }

type Located {
  moves: Map<Place, Place> = Map(),
  missing: List<Place> = [],  // the first places of the items that weren't found
  // Some disks, such as NFS, rename by adding one name and then removing the other. A crash can
  // leave both. It could also be a link that someone made, so it's for the user to remove.
  spare: List<Place> = [],
}

fn locate(saved: Journal, direction: Direction, paths: Tree, found: Survey) -> Located {
  // Hard links share an inode, and any of them will do for another. Those that are already where
  // one has to end aren't sought, so that they stay there.
  var sought = Map<Int, List<SavedItem>>(), settled = Set<Place>(), names = Set<(Int, Name)>()
  for item in saved.items {
    for end in [item.from, item.to] { names.add((item.inode, paths.name(Place(end)))) }
    edit items = sought.get_or_insert(item.inode, [])
    if found.get(end_of(item, direction))?.inode == item.inode {
      settled.add(end_of(item, direction))
    } else {
      items.push(item)
    }
  }

  var located = Located {}
  for place, entry in found {
    if settled.has(place) or entry.content is :folder(_) { continue }
    inode = entry.inode else continue
    edit items = sought.get(inode) else continue

    // A new file may have been given the inode of one that was deleted, but hardly its name too.
    name = paths.name(place)
    if not names.has((inode, name)) and not is_parked(paths, name) { continue }
    if items.pop() is some(item) {
      located.moves[place] = end_of(item, direction)
    } else {
      located.spare.push(place)
    }
  }

  for _, items in sought { located.missing.extend(items.map(item => Place(item.from))) }
  located
}

// A crash may have come between making a folder and setting its permissions. A folder that has
// never left its path is left alone, since someone may have changed it so that the run could go on.
pub fn restore_access(top: io.Folder, saved: Journal, layout: Layout) {
  for folder in saved.folders {
    place = Place(folder.place)
    if place == root or layout.after(place) is not :folder { continue }

    path = layout.tree.path(place)
    now = file_details.metadata_in(top, path) else fail top.error(path, :missing)

    // A folder that's removed and made again often gets the same inode.
    may_be_new = now.inode != folder.inode or (now.mode & 0o777) == access.private_mode
    if not may_be_new or folder.access.is_that_of(now) { continue }
    if folder.access.can_be_remade {
      folder.access.give_to(top, path)
    } else {
      io.print_error("regroup: {quoted(path)} couldn't be given its old permissions")
    }
  }
}
