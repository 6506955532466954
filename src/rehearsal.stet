// Tries a list of operations on a copy of the names in memory. It reads paths as the system would,
// and knows nothing of how they were planned, so a mistake in the planner can't reach the disk.
import ./layout { Layout }
import ./operations { Operation }
import ./tree { Place, root }

// Whether every operation is possible in its turn and replaces nothing, and whether each item then
// is at its destination, with no folder missing or left over.
pub fn goes_well(layout: Layout, planned: [Operation]) -> Bool {
  var stage = Stage.of(layout)
  for operation in planned {
    if stage.perform(operation) is none { return false }
  }

  stage.is_at_end_of(layout)
}

// What was found has the number of its place, and each folder that's made gets a new one.
type Id = Int

type Stage {
  entries: Map<(Id, Str), Id>,
  folder_sizes: Map<Id, Int>,  // Only folders are in here.
  next_id: Id,
}

fn Stage.of(layout: Layout) -> Stage {
  paths: read tree.Tree = layout.tree
  var stage = Stage { entries: Map(), folder_sizes: Map(), next_id: Int(paths.end()) }
  for place in root..paths.end() {
    if layout.before(place) is :nothing { continue }
    if layout.before(place) is :folder { stage.folder_sizes[Int(place)] = 0 }
    if place == root { continue }

    stage.entries[(Int(paths.parent(place)), paths.spelling(paths.name(place)))] = Int(place)
    stage.folder_sizes[Int(paths.parent(place))] += 1
  }

  stage
}

// Returns the entry that the operation acted on, or none if the system would refuse it.
fn Stage.perform(edit self, operation: Operation) -> Id? {
  from operation

  match operation {
    :make_folder(path, _) => {
      made = @next_id
      @next_id += 1
      @folder_sizes[made] = 0
      @link(path, made)
    }
    // Once it's unlinked, no path leads into a folder, so it can't be moved into itself.
    :move_item(from, to) | :move_folder(from, to) | :park(from, to) => @link(to, try @unlink(from))
    :remove_folder(path) => {
      removed = try @unlink(path)
      if @folder_sizes.get(removed) == 0 { removed } else { none }
    }
  }
}

fn Stage.link(edit self, path: Str, entry: Id) -> Id? {
  from path

  (folder, name) = try @slot(path)
  if @entries.has((folder, name)) { return none }
  @entries[(folder, name)] = entry
  @folder_sizes[folder] += 1
  entry
}

fn Stage.unlink(edit self, path: Str) -> Id? {
  (folder, name) = try @slot(path)
  entry = try @entries.swap_remove((folder, name))
  @folder_sizes[folder] -= 1
  entry
}

// Returns the folder that a path leads into, and the path's last name.
fn Stage.slot(self, path: Str) -> (Id, Str)? {
  (above, some(name)) = path.cut_last('/') else return (Int(root), path)
  var folder = Int(root)
  for part in above.split('/') { folder = try @entries.get((folder, part)) }
  if @folder_sizes.has(folder) { (folder, name) } else { none }
}

fn Stage.is_at_end_of(self, layout: Layout) -> Bool {
  paths: read tree.Tree = layout.tree
  var entry_at = paths.side_table(Int(root)), entry_count = 0
  for place in root..paths.end() {
    if place == root or layout.after(place) is :nothing { continue }

    slot = (entry_at[paths.parent(place)], paths.spelling(paths.name(place)))
    entry_at[place] = @entries.get(slot) else return false
    if @folder_sizes.has(entry_at[place]) != (layout.after(place) is :folder) { return false }
    entry_count += 1
  }

  for place in root..paths.end() {
    if layout.destination(place) is some(end) and entry_at[end] != Int(place) { return false }
  }

  entry_count == @entries.size
}
