// Works out what's left to do after a run was cut short, by finding the journal's items on the
// disk.
import file_details
import io
import ./journal { Journal, SavedItem }
import ./layout { Goal, Layout, Survey }
import ./operations { parking_prefix }
import ./quoting { quoted }
import ./rows { Refusal }
import ./survey
import ./tree { Name, Place, Tree, root }

// Whatever has appeared since the run began stays where it is.
pub fn lay_out(top: io.Folder, saved: Journal) -> Layout {
  var paths = saved.tree()
  found = search(top, saved, edit paths)
  located = locate(saved, paths, found)
  problems = located.missing.map(
    place => "{quoted(paths.path(place))} has been replaced or removed"
  )
    + located.spare.map(
      place => "remove {quoted(paths.path(place))}, which is a spare name for a file"
    )
  if not problems.is_empty() { fail Refusal { problems } }

  accesses = Map.of(saved.folders, folder => (Place(folder.place), folder.access))
  Layout.new(paths, found, Goal { moves: located.moves, accesses })
}

// Lists every folder that the run may have moved or made, wherever it is now.
fn search(top: io.Folder, saved: Journal, edit paths: Tree) -> Survey {
  item_inodes = Set.of(saved.items.map(item => item.inode))
  folder_names = Set.of(saved.paths.map(path => paths.name(Place(path.parent))))
  survey.take_stock(top, edit paths, (tree, place, inode) => {
    name = tree.name(place)
    not item_inodes.has(inode) and (folder_names.has(name) or is_parked(tree, name))
  })
}

fn is_parked(paths: Tree, name: Name) -> Bool { paths.spelling(name).starts_with(parking_prefix) }

type Located {
  moves: Map<Place, Place> = Map(),
  missing: List<Place> = [],  // the first places of the items that weren't found
  // Some disks, such as NFS, rename by adding one name and then removing the other. A crash can
  // leave both. It could also be a link that someone made, so it's for the user to remove.
  spare: List<Place> = [],
}

fn locate(saved: Journal, paths: Tree, found: Survey) -> Located {
  // Hard links share an inode, and any of them will do for another. Those that are already where
  // one has to end aren't sought, so that they stay there.
  var sought = Map<Int, List<SavedItem>>(), settled = Set<Place>(), names = Set<(Int, Name)>()
  for item in saved.items {
    for end in [item.from, item.to] { names.add((item.inode, paths.name(Place(end)))) }
    edit items = sought.get_or_insert(item.inode, [])
    if found.get(Place(item.to))?.inode == item.inode {
      settled.add(Place(item.to))
    } else {
      items.push(item)
    }
  }

  var located = Located {}
  for place, entry in found {
    if settled.has(place) or entry.content is :folder(_) { continue }
    inode = entry.inode else continue
    edit items = sought.get(inode) else continue

    // A new file may have been given the inode of one that was deleted, but hardly its name too.
    name = paths.name(place)
    if not names.has((inode, name)) and not is_parked(paths, name) { continue }
    if items.pop() is some(item) {
      located.moves[place] = Place(item.to)
    } else {
      located.spare.push(place)
    }
  }

  for _, items in sought { located.missing.extend(items.map(item => Place(item.from))) }
  located
}

// A crash may have come between making a folder and setting its permissions. A folder that has
// never left its path is left alone, since someone may have changed it so that the run could go on.
pub fn restore_access(top: io.Folder, saved: Journal, layout: Layout) {
  for folder in saved.folders {
    place = Place(folder.place)
    if place == root or layout.after(place) is not :folder { continue }

    path = layout.tree.path(place)
    now = file_details.metadata_in(top, path) else fail top.error(path, :missing)
    if now.inode != folder.inode and not folder.access.is_that_of(now) {
      folder.access.give_to(top, path)
    }
  }
}
