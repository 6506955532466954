import ./layout { Layout }
import ./operations { Operation }
import ./pairing { Pairing }
import ./rehearsal
import ./schedule
import ./tree { root }

pub type Plan {
  pub readonly operations: List<Operation>,
  pub readonly operations_singly: Size,  // how many it would take with no folder moved whole
  files_moved: Int,
}

pub fn Plan.new(layout: Layout) -> Plan {
  claim rehearsal.goes_well(layout, result.operations)

  singly = Pairing.in_place(layout)
  planned = operations.spell_out(layout, singly, schedule.order(layout, singly))
  if not rehearsal.goes_well(layout, planned) { panic("the plan failed its rehearsal") }

  Plan { operations_singly: planned.size, operations: planned, files_moved: files_moved(layout) }
}

fn files_moved(layout: Layout) -> Int {
  var count = 0
  for place in root..layout.tree.end() {
    if layout.destination(place) is some(destination) and destination != place { count += 1 }
  }

  count
}

pub fn Plan.report(self) -> Text {
  """
    files with a new path: {@files_moved}
    operations: {@operations.size}
      folders moved whole: {@operations.count(operation => operation is :move_folder(_, _))}
      single moves: {@operations.count(operation => operation is :move_item(_, _))}
      temporary names: {@operations.count(operation => operation is :park(_, _))}
      folders made: {@operations.count(operation => operation is :make_folder(_))}
      folders removed: {@operations.count(operation => operation is :remove_folder(_))}
    operations if moved singly: {@operations_singly}
    operations saved: {@operations_singly - @operations.size}
    """
}
