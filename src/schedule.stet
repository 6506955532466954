// Puts the steps that a pairing calls for in an order in which each is possible.
//
// Steps name entries and not paths, so a file can go into its new folder before or after that
// folder moves. The order comes from a depth-first search of what each step waits for. When steps
// wait for each other in a ring, one entry is parked: it gets a temporary name in the same folder.
import ./layout { Layout }
import ./pairing { Pairing }
import ./tree { Place, root }

// An item or a folder, known by where it was found, or else by where it's made for.
pub type Entry = found(Place) | made(Place)

pub type Step = make(Place) | move(Place) | park(Place) | remove(Place)

pub data Schedule {
  steps: List<Step> = [],
  // a ring's number, and an old folder with a part in it
  folders_in_rings: List<(Size, Place)> = [],
}

// A ring of more than `longest_noted` steps is left out of `folders_in_rings`.
pub fn order(layout: Layout, pairing: Pairing, longest_noted: Size? = none) -> Schedule {
  var scheduler = Scheduler.new(layout, pairing, longest_noted)

  // Exceptions are pulled out before their folders move, unless they have to wait for one that
  // does.
  for may_move_folders in [false, true] {
    for place in root..layout.tree.end() {
      scheduler.finish(:found(place), may_move_folders)
      scheduler.finish(:made(place), may_move_folders)
    }
  }

  scheduler.schedule
}

// The entry that holds `place` in the end.
pub fn final_holder(layout: Layout, pairing: Pairing, place: Place) -> Entry {
  parent = layout.tree.parent(place)
  if pairing.origin(parent) is some(folder) { :found(folder) } else { :made(parent) }
}

// An entry that needs no step is done from the start. A postponed one waits for a folder to move.
type Progress = due | on_stack | postponed | done

type Scheduler {
  layout: read Layout,
  pairing: read Pairing,
  found: SideTable<Place, Progress>,
  made: SideTable<Place, Progress>,
  parked: Set<Place> = Set(),
  to_empty: Map<Place, List<Place>>,  // what may still be in each folder to remove, last first
  longest_noted: Size?,
  schedule: Schedule = Schedule {},
}

fn Scheduler.new(layout: Layout, pairing: Pairing, longest_noted: Size?) -> Scheduler {
  var found = layout.tree.side_table(Progress.done), made = layout.tree.side_table(Progress.done)
  var to_empty = Map<Place, List<Place>>()
  for place in reverse root..layout.tree.end() {
    if layout.after(place) is :folder and pairing.origin(place) is none { made[place] = :due }
    if layout.before(place) is :nothing or pairing.carries(layout, place) { continue }

    found[place] = :due
    parent = layout.tree.parent(place)
    if pairing.destination(layout, parent) is none {
      to_empty.get_or_insert(parent, []).push(place)
    }
  }

  Scheduler { layout, pairing, found, made, to_empty, longest_noted }
}

fn Scheduler.progress(self, entry: Entry) -> edit Progress {
  match entry {
    :found(place) => @found[place]
    :made(place) => @made[place]
  }
}

// Adds the entry's step, after those that it waits for. A chain of waits can be as long as the
// table, so this keeps its own stack.
fn Scheduler.finish(edit self, first: Entry, may_move_folders: Bool) {
  if @progress(first) is :done { return }

  var stack: List<Entry> = [first]
  while stack.last() is some(entry) {
    if not may_move_folders and (@progress(entry) is :postponed or @is_folder_move(entry)) {
      for waiting in stack { @progress(waiting) = :postponed }
      return
    }

    @progress(entry) = :on_stack
    if @awaited_by(entry) is some(awaited) {
      if @progress(awaited) is :on_stack {
        @note_ring(stack, awaited)
        @break_ring(edit stack)
      } else {
        stack.push(awaited)
      }
    } else {
      @schedule.steps.push(@step_of(entry))
      @progress(entry) = :done
      _ = stack.pop()
    }
  }
}

// The ring runs from `first` to the top of the stack. A folder has a part in it if it's one of the
// entries, if one of them is made at its path, or if one of them waits for a name in it.
fn Scheduler.note_ring(edit self, stack: [Entry], first: Entry) {
  if @longest_noted is some(size) and not stack.last_items(size).has(first) { return }

  ring = @parked.size
  for entry in reverse stack {
    (:found(place) | :made(place)) = entry
    if @layout.before(place) is :folder { @schedule.folders_in_rings.push((ring, place)) }

    if @occupant(entry) is some(occupant) {
      @schedule.folders_in_rings.push((ring, @layout.tree.parent(occupant)))
    }

    if entry == first { return }
  }
}

// Every ring has a step that waits for a name, since the other waits only lead up the new tree or
// down the old one. This frees the name that's nearest the top of the stack.
fn Scheduler.break_ring(edit self, edit stack: List<Entry>) {
  loop {
    entry = stack.last() else panic("a ring has no step that waits for a name")
    if @occupant(entry) is some(place) {
      @schedule.steps.push(:park(place))
      @parked.add(place)
      return
    }

    @progress(entry) = :due
    _ = stack.pop()
  }
}

fn Scheduler.step_of(self, entry: Entry) -> Step {
  match entry {
    :made(place) => :make(place)
    :found(place) => if @target(entry) is none { :remove(place) } else { :move(place) }
  }
}

fn Scheduler.target(self, entry: Entry) -> Place? {
  match entry {
    :found(place) => @pairing.destination(@layout, place)
    :made(place) => place
  }
}

fn Scheduler.is_folder_move(self, entry: Entry) -> Bool {
  @step_of(entry) is :move(place) and @layout.before(place) is :folder
}

// Returns an entry whose step has to come before this one's, or none if this one's is possible now.
fn Scheduler.awaited_by(edit self, entry: Entry) -> Entry? {
  if @step_of(entry) is :remove(folder) { return :found(try @still_inside(folder)) }
  if @occupant(entry) is some(place) { return :found(place) }

  holder = final_holder(@layout, @pairing, try @target(entry))
  if holder is :made(_) and @progress(holder) is not :done { return holder }
  if @is_folder_move(entry) { @way_out_of(entry, holder) } else { none }
}

fn Scheduler.still_inside(edit self, folder: Place) -> Place? {
  edit inside = try @to_empty.get(folder)
  while inside.last() is some(place) and @found[place] is :done { _ = inside.pop() }
  inside.last()
}

// Returns what still has the name that this entry needs, in the folder that it's going to.
fn Scheduler.occupant(self, entry: Entry) -> Place? {
  target = try @target(entry)
  folder = try @pairing.origin(@layout.tree.parent(target))
  place = try @layout.tree.child(folder, @layout.tree.name(target))
  if @found[place] is :done or @parked.has(place) { none } else { place }
}

// A folder can't move into itself. If `holder` is inside `folder`, this returns the nearest entry
// at or above `holder` that has yet to move. There is one, or the end would have a loop.
fn Scheduler.way_out_of(self, folder: Entry, holder: Entry) -> Entry? {
  var at = holder, unmoved: Entry? = none
  while at != folder {
    if at == :found(root) { return none }
    if at is :found(place) and @found[place] is not :done {
      if unmoved is none { unmoved = at }
      at = :found(@layout.tree.parent(place))
    } else {
      at = final_holder(@layout, @pairing, @target(at) else panic("a removed folder holds another"))
    }
  }

  some(unmoved else panic("a folder ends inside itself"))
}
