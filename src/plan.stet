import ./layout { Layout }
import ./matching
import ./operations { Operation }
import ./pairing { Pairing }
import ./pruning
import ./rehearsal
import ./schedule
import ./tree { root }

pub type Plan {
  pub readonly operations: List<Operation>,
  pub readonly operations_singly: Size,  // how many it would take with no folder moved whole
  files_moved: Int,
}

pub fn Plan.new(layout: Layout) -> Plan {
  claim rehearsal.goes_well(layout, result.operations)
  claim rehearsal.delivers(layout, result.operations)
  claim rehearsal.keeps_permissions(layout, result.operations)
  claim result.operations.size <= result.operations_singly

  in_place = Pairing.in_place(layout)
  singly = schedule.order(layout, in_place).steps
  var matched = matching.propose(layout)
  together = pruning.prune(layout, edit matched).steps
  planned = if together.size < singly.size {
    operations.spell_out(layout, matched, together)
  } else {
    operations.spell_out(layout, in_place, singly)
  }

  if not rehearsal.goes_well(layout, planned) { panic("the plan failed its rehearsal") }
  Plan { operations: planned, operations_singly: singly.size, files_moved: files_moved(layout) }
}

fn files_moved(layout: Layout) -> Int {
  var count = 0
  for place in root..layout.tree.end() {
    if layout.destination(place) is some(destination) and destination != place { count += 1 }
  }

  count
}

pub fn Plan.report(self) -> Text {
  """
    files with a new path: {@files_moved}
    operations: {@operations.size}
      folders moved whole: {@operations.count(operation => operation is :move_folder(_, _))}
      single moves: {@operations.count(operation => operation is :move_item(_, _))}
      temporary names: {@operations.count(operation => operation is :park(_, _))}
      folders made: {@operations.count(operation => operation is :make_folder(_, _))}
      folders removed: {@operations.count(operation => operation is :remove_folder(_))}
    operations if moved singly: {@operations_singly}
    operations saved: {@operations_singly - @operations.size}
    """
}
