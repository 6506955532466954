// Looks at the disk, and changes nothing.
import file_details
import io
import ./access { Operator }
import ./journal
import ./layout { Content, Found, Survey }
import ./stamp { Stamp }
import ./tree { Place, Tree, root }

// Lists the root and each folder that the tree's paths lead into, and adds what's there to the
// tree. So a small table is quick in a huge root, and needs no access to folders that it leaves be.
pub fn along_paths(top: io.Folder, operator: Operator, edit tree: Tree) -> Survey {
  claim tree.extends(old tree)
  claim if succeeds { knows_acls(result) }

  take_stock(top, operator, edit tree, (paths, place, _, _) => paths.has_children(place))
}

// The same, but `should_enter` chooses the folders, from their places, inodes and stamps.
pub fn take_stock(
  top: io.Folder,
  operator: Operator,
  edit tree: Tree,
  should_enter: fn(Tree, Place, Int, Stamp) -> Bool fails io.Error,
) -> Survey {
  claim tree.extends(old tree)
  claim if succeeds { knows_acls(result) }

  var surveyor = Surveyor { device: file_details.metadata_of(top).device, operator }
  surveyor.list(top, root, edit tree, should_enter)
  while surveyor.unlisted.pop() is some(place) {
    surveyor.list(top.subfolder(tree.path(place)), place, edit tree, should_enter)
  }

  surveyor.found
}

type Surveyor { device: Int, operator: Operator, found: Survey = Map(), unlisted: List<Place> = [] }
  claim knows_acls(@found)

pub spec fn knows_acls(survey: Survey) -> Bool {
  every _, found in survey {
    if found.content is :folder(had) { had.acl is not :unknown }
  }
}

fn Surveyor.list(
  edit self,
  folder: io.Folder,
  parent: Place,
  edit tree: Tree,
  should_enter: fn(Tree, Place, Int, Stamp) -> Bool fails io.Error,
) {
  claim tree.extends(old tree)

  @found[parent] = Found {
    content: :folder(access.of_folder(folder)),
    inode: file_details.metadata_of(folder).inode,
    created: stamp.folder_created(folder),
  }

  for entry in folder.list() {
    if parent == root and journal.is_reserved(entry.name) { continue }

    place = tree.add(parent, entry.name)
    inode = entry.stat.inode
    stamped = Stamp.of(entry.stat)
    if entry.stat.kind is not :folder {
      @found[place] = Found { content: :file, inode, stamp: stamped }
    } else if entry.stat.device != @device {
      @found[place] = Found { content: :mount, inode: none }
    } else if should_enter(tree, place, inode, stamped) {
      @unlisted.push(place)
    } else {
      details =
        file_details.metadata_in(folder, entry.name) else fail folder.error(entry.name, :missing)
      @found[place] = Found {
        content: :closed_folder(@operator.can_move(details)),
        inode,
        stamp: stamped,
      }
    }
  }
}
