// Looks at the disk, and changes nothing.
import io
import ./layout { Content, Survey }
import ./tree { Place, Tree, root }

// Lists the root and each folder that the tree's paths lead into, and adds what's there to the
// tree. So a small table is quick in a huge root, and needs no access to folders that it leaves be.
pub fn along_paths(top: io.Folder, edit tree: Tree) -> Survey {
  device = (top.stat() else fail top.error("", :missing)).device
  var found = Survey(), unlisted: List<Place> = [root]
  found[root] = :folder
  while unlisted.pop() is some(folder) {
    for entry in top.list(tree.path(folder)) {
      place = tree.add(folder, entry.name)
      content: Content = if entry.stat.kind is not :folder {
        :file
      } else if entry.stat.device != device {
        :mount
      } else if tree.has_children(place) {
        unlisted.push(place)
        :folder
      } else {
        :closed_folder
      }

      found[place] = content
    }
  }

  found
}
