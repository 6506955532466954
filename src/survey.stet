// Looks at the disk, and changes nothing.
import file_details
import io
import ./access { Operator }
import ./layout { Survey }
import ./tree { Place, Tree, root }

// Lists the root and each folder that the tree's paths lead into, and adds what's there to the
// tree. So a small table is quick in a huge root, and needs no access to folders that it leaves be.
pub fn along_paths(top: io.Folder, edit tree: Tree) -> Survey {
  var surveyor = Surveyor {
    device: file_details.metadata_of(top).device,
    operator: Operator.current(),
  }

  surveyor.list(top, root, edit tree)
  while surveyor.unlisted.pop() is some(place) {
    surveyor.list(top.subfolder(tree.path(place)), place, edit tree)
  }

  surveyor.found
}

type Surveyor { device: Int, operator: Operator, found: Survey = Map(), unlisted: List<Place> = [] }

fn Surveyor.list(edit self, folder: io.Folder, parent: Place, edit tree: Tree) {
  @found[parent] = :folder(access.of_folder(folder, @operator))
  for entry in folder.list() {
    place = tree.add(parent, entry.name)
    if entry.stat.kind is not :folder {
      @found[place] = :file
    } else if entry.stat.device != @device {
      @found[place] = :mount
    } else if tree.has_children(place) {
      @unlisted.push(place)
    } else {
      details =
        file_details.metadata_in(folder, entry.name) else fail folder.error(entry.name, :missing)
      @found[place] = :closed_folder(@operator.can_move(details))
    }
  }
}
