// Tries a list of operations on a copy of the names in memory. It knows nothing of how they were
// planned, so a mistake in the planner can't reach the disk.
import ./access { Access }
import ./effects { follow }
import ./layout { Layout }
import ./operations { Operation }
import ./stage { Id, Stage }
import ./tree { Place, Route, root, route_of }

// Whether each item ends at its destination, with all that's inside it if it's a folder.
pub spec fn delivers(layout: Layout, planned: [Operation]) -> Bool {
  every place: Place {
    if layout.has_item(place) {
      layout.destination(place) is some(end)
        and follow(planned, layout.tree.route(place)) == some(layout.tree.route(end))
        and every below: List<List<u8>> {
          follow(planned, layout.tree.route(place) + below) == some(layout.tree.route(end) + below)
        }
    }
  }
}

// Whether any folder that ends at an old folder's path suits it, or is made with its permissions.
pub spec fn keeps_permissions(layout: Layout, planned: [Operation]) -> Bool {
  every place: Place {
    if layout.tree.has(place)
        and layout.after(place) is :folder
        and layout.requirement(place) is some(required) {
      end = layout.tree.route(place)
      is_made_with(planned, end, required.access) and every from: Place {
        if layout.tree.has(from)
            and layout.before(from) is not :nothing
            and follow(planned, layout.tree.route(from)) == some(end) {
          layout.suits(from, place)
        }
      }
    }
  }
}

// Whether any folder that's made and then ends at `end` is to get these permissions.
pub spec fn is_made_with(planned: [Operation], end: Route, wanted: Access) -> Bool {
  every at, operation in planned {
    if operation is :make_folder(path, given)
        and follow(planned[at + 1..], route_of(path)) == some(end) {
      given == wanted
    }
  }
}

// Whether every operation is possible in its turn and replaces nothing, and whether each item then
// is at its destination, with no folder missing, left over or with the wrong permissions.
pub fn goes_well(layout: Layout, planned: [Operation]) -> Bool {
  claim if result {
    delivers(layout, planned) and keeps_permissions(layout, planned)
  }

  var scene = set_up(layout) else return false
  for at, operation in planned {
    invariant has_followed(scene, layout, planned[..at])
    invariant are_items_whole(scene, layout, planned[..at])
    invariant has_made(scene, layout, planned[..at])

    if not scene.perform(operation) { return false }
  }

  is_at_end(scene, layout, planned)
}

spec fn has_followed(scene: Stage, layout: Layout, done: [Operation]) -> Bool {
  scene.routes.size == layout.tree.routes.size + done.size and every place: Place {
    if layout.tree.has(place) and layout.before(place) is not :nothing {
      scene.route(Int(place)) == follow(done, layout.tree.route(place))
    }
  }
}

spec fn has_made(scene: Stage, layout: Layout, done: [Operation]) -> Bool {
  every at, operation in done {
    if operation is :make_folder(path, _) {
      scene.route(layout.tree.routes.size + at) == follow(done[at + 1..], route_of(path))
    }
  }
}

spec fn are_items_whole(scene: Stage, layout: Layout, done: [Operation]) -> Bool {
  every place: Place {
    if layout.has_item(place) {
      not scene.is_folder(Int(place))
        and scene.route(Int(place)) is some(now)
        and every below: List<List<u8>> {
          follow(done, layout.tree.route(place) + below) == some(now + below)
        }
    }
  }
}

// What was found has the number of its place.
fn set_up(layout: Layout) -> Stage? {
  claim if result is some(scene) {
    has_followed(scene, layout, []) and are_items_whole(scene, layout, [])
  }

  if layout.before(root) is not :folder { return none }
  var scene = Stage.new()
  for place in Place(1)..layout.tree.end() {
    invariant scene.routes.size == Int(place)

    // No path can lead into an item, even if it's a folder on the disk.
    invariant every done in root..place {
      if layout.has_item(done) { not scene.is_folder(Int(done)) }
    }

    invariant every done in root..place {
      scene.route(Int(done))
        == if done == root or layout.before(done) is not :nothing {
          some(layout.tree.route(done))
        } else {
          none
        }
    }

    if layout.before(place) is :nothing {
      scene.skip()
      continue
    }

    slot = (Int(layout.tree.parent(place)), layout.tree.spelling(layout.tree.name(place)))
    if not scene.add(slot, is_folder: layout.before(place) is :folder) { return none }
  }

  scene
}

// Whether this entry may end at `place`, if that's the path of an old folder.
fn has_permissions(id: Id, place: Place, layout: Layout, planned: [Operation]) -> Bool {
  required = layout.requirement(place) else return true
  found_count = Int(layout.tree.end())
  if id < found_count { return layout.suits(Place(id), place) }
  planned.get(id - found_count) is some(:make_folder(_, given)) and given == required.access
}

fn is_at_end(scene: Stage, layout: Layout, planned: [Operation]) -> Bool {
  proved require has_followed(scene, layout, planned) and has_made(scene, layout, planned)
  claim if result { keeps_permissions(layout, planned) }
  claim if result {
    every place: Place {
      if layout.has_item(place) {
        layout.destination(place) is some(end)
          and scene.route(Int(place)) == some(layout.tree.route(end))
      }
    }
  }

  paths: read tree.Tree = layout.tree
  var entry_at = paths.side_table<Id>(0), entry_count = 0
  for place in Place(1)..paths.end() {
    invariant entry_at.items.size == paths.routes.size
    invariant every done in root..place {
      if done == root or layout.after(done) is not :nothing {
        scene.route(entry_at[done]) == some(paths.route(done))
      }
    }

    if layout.after(place) is :nothing { continue }

    slot = (entry_at[paths.parent(place)], paths.spelling(paths.name(place)))
    entry_at[place] = scene.entry(slot) else return false
    if scene.is_folder(entry_at[place]) != (layout.after(place) is :folder) { return false }
    entry_count += 1
  }

  for place in root..paths.end() {
    if layout.destination(place) is some(end) and entry_at[end] != Int(place) { return false }
    if layout.after(place) is :folder
        and not has_permissions(entry_at[place], place, layout, planned) {
      return false
    }
  }

  prove every place in root..paths.end() {
    every id in 0..scene.routes.size {
      if layout.after(place) is :folder and scene.route(id) == some(paths.route(place)) {
        id == entry_at[place]
      }
    }
  } by {
    stage.entries_differ(scene, id, entry_at[place])
  }

  entry_count == scene.size()
}
