// Chooses the old folder that each new one is to be like, for --keep-access. It goes by the table
// and the old permissions alone, so the choice doesn't depend on which folders move whole.
import system
import ./access { Access, Operator }
import ./layout { Layout, Models, Request }
import ./locks { Locks }
import ./quoting { quoted }
import ./rows { Refusal }
import ./tree { Place, root }

// Gives the new folders their models, and refuses the table if that won't do.
pub fn keep_access(edit layout: Layout, wanted: [Request], operator: Operator) {
  claim layout.adds_models_to(old layout, layout.tree.routes.size)
  claim if succeeds { locks.are_kept(layout) }

  layout.set_models(choose(layout, wanted))
  unlocked = locks.unlocked_files(layout)
  beyond_user = layout.models.filter_map((folder, model) => {
    access = layout.found_access(model)
    if operator.can_remake(access) { none } else { (folder, access) }
  })

  if not unlocked.is_empty() or not beyond_user.is_empty() {
    fail refusal(layout, wanted, unlocked, beyond_user)
  }
}

// Names each folder once, for its first fault.
fn refusal(
  layout: Layout,
  wanted: [Request],
  unlocked: Set<Place>,
  beyond_user: [(Place, Access)],
) -> Refusal {
  var faults = Map<Place, Text>()
  for request in wanted {
    if not unlocked.has(request.from) { continue }
    _ = faults.get_or_insert_by(
      layout.tree.parent(request.to),
      () => "wouldn't keep the file of row {request.row_number} behind every lock that it had",
    )
  }

  for (folder, access) in beyond_user {
    _ = faults.get_or_insert(folder, "needs {described(access)}, which this user can't give")
  }

  Refusal {
    problems: in_byte_order(layout, faults.keys()).map(folder => {
      "the new folder {shown(layout, folder)} {faults[folder]} (you can make it yourself first)"
    }),
  }
}

fn described(access: Access) -> Text {
  if access.acl is not :absent { return "an ACL" }
  "mode {access.mode.to_radix(8, 3)}, owner {access.user} and group {access.group}"
}

// What `plan` prints of the new folders.
pub fn lines(layout: Layout) -> List<Text> {
  in_byte_order(layout, layout.models.keys()).map(folder => {
    "folder {shown(layout, folder)} is like {shown(layout, layout.models[folder])}"
  })
}

fn shown(layout: Layout, folder: Place) -> Text {
  quoted(if folder == root { "." } else { layout.tree.path(folder) })
}

fn in_byte_order(layout: Layout, folders: [Place]) -> List<Place> {
  paths = folders.map(folder => (system.raw_name_bytes(layout.tree.path(folder)), folder))
  paths.sorted().map(((_, folder)) => folder)
}

fn choose(layout: Layout, wanted: [Request]) -> Models {
  var behind = locks.by_folder(layout, Map()), models = Models()
  tallies = tally(layout, wanted, behind)
  for place in root..layout.tree.end() {
    if not layout.is_new_folder(place) { continue }

    parent = layout.tree.parent(place)
    model = tallies[place].missing_lock(behind[parent])
      else tallies[place].majority()
      else models.get(parent)
      else parent
    models[place] = model
    behind[place] = locks.inside(place, layout.found_access(model), behind[parent])
  }

  models
}

// Where the files that end below one new folder were.
type Tally {
  files: Int = 0,
  shared_locks: Map<Access, Place>,  // those of the earliest row that all the others had too
  holders: Map<Access, Holders> = Map(),
}

// The folders with equal permissions that held some of them directly.
type Holders { of_earliest_row: Place, files: Int = 0 }

fn tally(layout: Layout, wanted: [Request], behind: Map<Place, Locks>) -> Map<Place, Tally> {
  var tallies = Map<Place, Tally>()
  for request in wanted {
    holder = layout.tree.parent(request.from)
    access = layout.found_access(holder)
    had = behind[holder]
    var folder = layout.tree.parent(request.to)
    while layout.is_new_folder(folder) {
      edit own = tallies.get_or_insert_by(folder, () => Tally { shared_locks: had.value })
      own.files += 1
      own.shared_locks.retain((lock, _) => had.value.has(lock))
      own.holders.get_or_insert(access, Holders { of_earliest_row: holder }).files += 1
      folder = layout.tree.parent(folder)
    }
  }

  tallies
}

// The outermost folder with a lock that all the files were behind, and that isn't in `above`.
fn Tally.missing_lock(self, above: Locks) -> Place? {
  for lock, folder in @shared_locks {
    if not above.value.has(lock) { return folder }
  }

  none
}

// A folder like those that held most of the files, unless it would lock the others in.
fn Tally.majority(self) -> Place? {
  for access, holders in @holders {
    if 2 * holders.files > @files and (access.is_open() or @shared_locks.has(access)) {
      return holders.of_earliest_row
    }
  }

  none
}
