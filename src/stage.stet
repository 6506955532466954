// A copy of the names in memory. It reads paths as the system would, and refuses what that would.
import ./effects { after, renamed }
import ./operations { Operation }
import ./tree { Route, route_of }

// Entries are numbered as they're added. The root is 0.
pub type Id = Size

// A folder, and a name in it.
pub type Slot = (Id, Str)

pub type Stage {
  entries: Map<Slot, Id>,
  folder_sizes: Map<Id, Int>,  // Only folders are in here.
  next_id: Id,
  pub readonly routes: ProofOnly<List<Route?>>,  // where each entry is, if it exists
  slots: ProofOnly<List<Slot>>,
}
  claim @routes.size == @next_id and @slots.size == @next_id
  claim @next_id > 0 and @routes[0] is some(top) and top.is_empty()
  claim every slot, id in @entries { is_in(@routes, id, slot) and @folder_sizes.has(slot.0) }
  claim every id, route in @routes {
    id == 0 or route is none or (id < @slots.size and @entries.get(@slots[id]) == id)
  }
  claim every id, size in @folder_sizes {
    @routes.get(id) is some(some(_))
      and size == @entries.entry_list().count(entry => entry.key.0 == id)
  }

spec fn is_in(routes: [Route?], id: Id, slot: Slot) -> Bool {
  routes.get(slot.0) is some(some(above))
    and routes.get(id) is some(some(route))
    and route == above + [slot.1.bytes]
}

pub spec fn Stage.route(self, id: Int) -> Route? { @routes.get(id) else none }

// No two entries have one path.
pub proof fn entries_differ(stage: Stage, a: Id, b: Id) {
  claim if stage.route(a) is not none and stage.route(a) == stage.route(b) { a == b }
  decreases (stage.route(a) else []).size

  if stage.route(a) is not none and stage.route(a) == stage.route(b) and a != 0 and b != 0 {
    entries_differ(stage, stage.slots[a].0, stage.slots[b].0)
  }
}

// Nothing is inside an entry that isn't a folder.
proof fn only_folders_hold(stage: Stage, above: Id, id: Id) {
  claim if stage.route(above) is some(outer)
      and stage.route(id) is some(route)
      and outer.is_prefix_of(route) {
    above == id or stage.is_folder(above)
  }

  decreases (stage.route(id) else []).size

  entries_differ(stage, above, id)
  if stage.route(id) is not none and id != 0 { only_folders_hold(stage, above, stage.slots[id].0) }
}

// Whether the path doesn't lead into an item, such as a folder that wasn't listed.
pub spec fn Stage.keeps_out(self, path: Route) -> Bool {
  every id, route in @routes {
    if route is some(item) and not @is_folder(id) and item.is_prefix_of(path) { item == path }
  }
}

proof fn entries_keep_out(stage: Stage, entry: Id) {
  claim if stage.route(entry) is some(route) { stage.keeps_out(route) }

  if stage.route(entry) is some(path) {
    prove every id, route in stage.routes {
      if route is some(item) and not stage.is_folder(id) and item.is_prefix_of(path) {
        item == path
      }
    } by {
      only_folders_hold(stage, id, entry)
    }
  }
}

pub fn Stage.new() -> Stage {
  claim result.routes.size == 1

  var folder_sizes = Map<Id, Int>()
  folder_sizes[0] = 0
  Stage {
    entries: Map(),
    folder_sizes,
    next_id: 1,
    routes: proof_only([some([])]),
    slots: proof_only([(0, "")]),
  }
}

pub fn Stage.size(self) -> Size { @entries.size }

pub fn Stage.is_folder(self, id: Id) -> Bool { @folder_sizes.has(id) }

pub fn Stage.entry(self, slot: Slot) -> Id? {
  claim if result is some(id) { is_in(@routes, id, slot) }

  @entries.get(slot)
}

// Leaves a number unused.
pub fn Stage.skip(edit self) {
  claim @routes == old @routes + [none]
  claim every id: Id { @is_folder(id) == (old self).is_folder(id) }

  @next_id += 1
  @routes = proof_only(@routes + [none])
  @slots = proof_only(@slots + [(0, "")])
}

// Returns false if the slot is taken, or isn't in a folder.
pub fn Stage.add(edit self, slot: Slot, is_folder: Bool) -> Bool {
  from slot

  claim if result {
    (old self).route(slot.0) is some(above)
      and @routes == old @routes + [some(above + [slot.1.bytes])]
  }

  claim every id: Id {
    @is_folder(id)
      == if result and id == old @routes.size { is_folder } else { (old self).is_folder(id) }
  }

  if @entries.has(slot) or not @folder_sizes.has(slot.0) { return false }
  @entries[slot] = @next_id
  @folder_sizes[slot.0] += 1
  if is_folder { @folder_sizes[@next_id] = 0 }
  @next_id += 1
  @routes = proof_only(@routes + [some((@routes[slot.0] else []) + [slot.1.bytes])])
  @slots = proof_only(@slots + [slot])
  true
}

// Returns false if the system would refuse. Each operation takes a number, which is that of any
// folder that it makes.
pub fn Stage.perform(edit self, operation: Operation) -> Bool {
  from operation
  claim if result { @routes.size == old @routes.size + 1 }
  claim if result {
    every id, route in old @routes { @routes[id] == after(operation, route) }
  }

  claim if result and operation is :make_folder(path, _) {
    @route(old @routes.size) == some(route_of(path))
  }

  // An item is never removed, and whatever is inside it goes where it goes.
  claim if result {
    every id, route in old @routes {
      if route is some(item) and not (old self).is_folder(id) {
        not @is_folder(id)
          and @route(id) is some(now)
          and every below: List<List<u8>> { after(operation, item + below) == some(now + below) }
      }
    }
  }

  is_done = match operation {
    :make_folder(path, _) => return @slot(path) is some(slot) and @add(slot, is_folder: true)
    :move_item(from, to) | :move_folder(from, to) | :park(from, to) => @rename(from, to)
    :remove_folder(path) => @remove_folder(path)
  }

  @skip()
  is_done
}

fn Stage.rename(edit self, from: Str, to: Str) -> Bool {
  from to
  claim @routes.size == old @routes.size
  claim if result {
    every id, route in old @routes { @routes[id] == moved(route, route_of(from), route_of(to)) }
  }

  claim if result { (old self).keeps_out(route_of(from)) }
  claim every id: Id { @is_folder(id) == (old self).is_folder(id) }

  source = @slot(from) else return false
  entry = @entry(source) else return false
  proof entries_keep_out(self, entry)
  target = @slot(to, avoiding: entry) else return false
  if @entries.has(target) { return false }

  spec routes = @routes.map(route => moved(route, route_of(from), route_of(to)))
  prove @route(entry) == some(route_of(from))
  prove every slot, id in @entries {
    slot == source or (id != entry and is_in(routes, id, slot))
  } by {
    entries_differ(self, id, entry)
    entries_differ(self, slot.0, source.0)
  }

  prove is_in(routes, entry, target)

  @entries.swap_remove(source)
  @folder_sizes[source.0] -= 1
  @entries[target] = entry
  @folder_sizes[target.0] += 1
  @routes = proof_only(routes)
  @slots = proof_only(@slots.with_item_at(entry, target))
  true
}

spec fn moved(before: Route?, from: Route, to: Route) -> Route? {
  if before is some(route) { renamed(route, from, to) } else { none }
}

fn Stage.remove_folder(edit self, path: Str) -> Bool {
  claim @routes.size == old @routes.size
  claim if result {
    every id, route in old @routes {
      @routes[id] == if route == some(route_of(path)) { none } else { route }
    }
  }

  claim if result { (old self).keeps_out(route_of(path)) }
  claim every id: Id {
    if not (old self).is_folder(id) { not @is_folder(id) and @route(id) == (old self).route(id) }
  }

  source = @slot(path) else return false
  entry = @entry(source) else return false
  proof entries_keep_out(self, entry)
  if @folder_sizes.get(entry) != 0 { return false }

  prove every id in 0..@next_id { (@routes[id] == some(route_of(path))) == (id == entry) } by {
    entries_differ(self, id, entry)
  }

  prove every slot, id in @entries { slot.0 != entry and (slot == source or id != entry) } by {
    entries_differ(self, slot.0, source.0)
  }

  @entries.swap_remove(source)
  @folder_sizes[source.0] -= 1
  @folder_sizes.swap_remove(entry)
  @routes = proof_only(@routes.with_item_at(entry, none))
  true
}

// Returns the slot that a path names, unless the way there leads through `avoiding`.
fn Stage.slot(self, path: Str, avoiding: Id? = none) -> Slot? {
  from path
  proved require if avoiding is some(id) { @route(id) is some(route) and not route.is_empty() }
  claim if result is some((folder, name)) {
    @is_folder(folder)
      and @route(folder) is some(above)
      and above + [name.bytes] == route_of(path)
      and @is_outside(above, avoiding)
  }

  (above, some(name)) = path.cut_last('/') else {
    return if @is_folder(0) { (0, path) } else { none }
  }

  proof parts_join(above, '/', name)
  var folder: Id = 0
  for part in above.split('/') {
    invariant @route(folder) is some(route)
      and route + _rest.remaining() == route_of(above)
      and @is_outside(route, avoiding)

    folder = try @entry((folder, part))
    if folder == avoiding { return none }
    proof entries_differ(self, folder, avoiding else 0)
  }

  if @is_folder(folder) { (folder, name) } else { none }
}

spec fn Stage.is_outside(self, route: Route, folder: Id?) -> Bool {
  if folder is some(id) and @route(id) is some(inside) {
    not inside.is_prefix_of(route)
  } else {
    true
  }
}
