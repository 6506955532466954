import ./access { Access }
import ./layout { Layout }
import ./matching
import ./operations { Operation }
import ./pairing { Pairing }
import ./pruning
import ./rehearsal
import ./schedule { Step }
import ./tree { Place, root }

pub type Plan {
  pub readonly operations: List<Operation>,
  pub readonly operations_singly: Size,  // how many it would take with no folder moved whole
  // These folders keep another's path, and have to be made private before the first operation.
  pub readonly stand_ins: List<Place>,
  pub readonly brought: Map<Place, Access>,  // the permissions that old folders take to new paths
  pub readonly partners: Map<Place, Place>,  // where each old folder ends, unless it's removed
  pub readonly made: List<Place>,            // where the folders that are made end, in order
  pub readonly parkings: Map<Place, Text>,   // the temporary names
  files_moved: Int,
}

pub fn Plan.new(layout: Layout) -> Plan {
  claim rehearsal.goes_well(layout, result.operations)
  claim rehearsal.delivers(layout, result.operations)
  claim rehearsal.keeps_permissions(layout, result.operations)
  claim result.operations.size <= result.operations_singly

  // In a recovery, even a folder that keeps its path may have to leave the one that it's in.
  var in_place = Pairing.in_place(layout)
  pruning.withdraw_risky(layout, edit in_place)
  singly = schedule.order(layout, in_place).steps
  var matched = matching.propose(layout)
  together = pruning.prune(layout, edit matched).steps
  (pairing, steps) = if together.size < singly.size {
    (matched, together)
  } else {
    (in_place, singly)
  }

  planned = operations.spell_out(layout, pairing, steps)
  if not rehearsal.goes_well(layout, planned) { panic("the plan failed its rehearsal") }
  Plan {
    operations: planned,
    operations_singly: singly.size,
    stand_ins: stand_ins(layout, pairing),
    brought: brought(layout, pairing),
    partners: partners(layout, pairing),
    made: steps.filter_map(step => if step is :make(place) { some(place) } else { none }),
    parkings: parkings(steps, planned),
    files_moved: files_moved(layout),
  }
}

fn stand_ins(layout: Layout, pairing: Pairing) -> List<Place> {
  var places = List<Place>()
  for place in root..layout.tree.end() {
    if pairing.partner(place) == place and layout.stood_in_for(place) is not none {
      places.push(place)
    }
  }

  places
}

fn brought(layout: Layout, pairing: Pairing) -> Map<Place, Access> {
  var accesses = Map<Place, Access>()
  for place in root..layout.tree.end() {
    if layout.is_new_folder(place) and pairing.origin(place) is some(folder) {
      accesses[place] = layout.found_access(folder)
    }
  }

  accesses
}

fn partners(layout: Layout, pairing: Pairing) -> Map<Place, Place> {
  var ends = Map<Place, Place>()
  for place in root..layout.tree.end() {
    if pairing.partner(place) is some(end) { ends[place] = end }
  }

  ends
}

fn parkings(steps: [Step], planned: [Operation]) -> Map<Place, Text> {
  var names = Map<Place, Text>()
  for at, step in steps {
    if step is :park(place) and planned[at] is :park(_, to) {
      names[place] = operations.name_of(to)
    }
  }

  names
}

fn files_moved(layout: Layout) -> Int {
  var count = 0
  for place in root..layout.tree.end() {
    if layout.destination(place) is some(destination) and destination != place { count += 1 }
  }

  count
}

pub fn Plan.report(self) -> Text {
  """
    files with a new path: {@files_moved}
    operations: {@operations.size}
      folders moved whole: {@operations.count(operation => operation is :move_folder(_, _))}
      single moves: {@operations.count(operation => operation is :move_item(_, _))}
      temporary names: {@operations.count(operation => operation is :park(_, _))}
      folders made: {@operations.count(operation => operation is :make_folder(_, _))}
      folders removed: {@operations.count(operation => operation is :remove_folder(_))}
    operations if moved singly: {@operations_singly}
    operations saved: {@operations_singly - @operations.size}
    """
}
