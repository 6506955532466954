// Finds the folder moves that could show a file to someone who can reach neither its old path nor
// its new one.
//
// A gate is whatever may keep someone out of a folder. That's its lock, or else the unknown default
// permissions of a folder that has yet to be made. `locks` counts those as no lock, since it
// mustn't rely on them to keep anyone out. Here it's just as unsafe to rely on them to let anyone
// in.
//
// To reach an entry, a person has to pass the gate of each folder above it. Nothing is assumed of
// two gates that differ, so an entry is safe only behind all the gates of its old path, or all
// those of its new one. At any step it's in its old folder or its new one. If that folder is safe,
// and the entry would be safe in it at either end of the folder's journey, then the entry is safe
// too. So the order of the steps doesn't matter, and nor does which of them survive a power cut.
import ./access { Access }
import ./layout { Layout }
import ./pairing { Pairing }
import ./tree { Place, Tree, root }

type Gate = lock(Access) | made_at(Place)

// Those of a folder and all that are above it. Most folders share their parents'.
type Gates = Frozen<Set<Gate>>

// What a folder is behind before any step, and after all of them. One that's removed or made is
// taken to travel with its parent for the whole run.
type Journey { start: Gates, end: Gates }

// The folders that mustn't keep their partners. Parting them may bring others to light.
pub fn risky_folders(layout: Layout, pairing: Pairing) -> Set<Place> {
  var risky = Set<Place>()
  if layout.has_no_inner_locks() { return risky }

  // An entry that's unsafe in one folder would next be unsafe in those above it, so they're all
  // taken at once.
  (of_old, of_new) = journeys(layout, pairing)
  var above_leavers = Set<Place>(), above_arrivals = Set<Place>()
  for place in Place(1)..layout.tree.end() {
    destination = pairing.destination(layout, place) else continue
    (from, to) = (layout.tree.parent(place), layout.tree.parent(destination))
    if pairing.partner(from) == to { continue }

    (first, last) = (of_old[from], of_new[to])
    if not is_safe(first.end, first.start, last.end) {
      layout.tree.add_with_ancestors(from, edit above_leavers)
    }

    if not is_safe(last.start, first.start, last.end) {
      layout.tree.add_with_ancestors(to, edit above_arrivals)
    }
  }

  for folder in above_leavers {
    journey = of_old[folder]
    if pairing.partner(folder) is not none and not covers(journey.end, journey.start) {
      risky.add(folder)
    }
  }

  for place in above_arrivals {
    journey = of_new[place]
    if pairing.origin(place) is some(folder) and not covers(journey.start, journey.end) {
      risky.add(folder)
    }
  }

  risky
}

fn covers(gates: Gates, others: Gates) -> Bool { gates.value.has_all(others.value) }

fn is_safe(meanwhile: Gates, old_path: Gates, new_path: Gates) -> Bool {
  covers(meanwhile, old_path) or covers(meanwhile, new_path)
}

// Returns those of the old folders, and those of the new ones.
fn journeys(layout: Layout, pairing: Pairing) -> (Map<Place, Journey>, Map<Place, Journey>) {
  own_old = own_gates_of_old(layout, pairing)
  own_new = own_gates_of_new(layout, pairing, own_old)
  starts = pass_down(layout.tree, own_old, _ => none)
  ends = pass_down(layout.tree, own_new, _ => none)
  later = pass_down(layout.tree, own_old, place => ends[try pairing.partner(place)])
  earlier = pass_down(layout.tree, own_new, place => starts[try pairing.origin(place)])
  (
    Map.of_pairs(starts.map((place, start) => (place, Journey { start, end: later[place] }))),
    Map.of_pairs(ends.map((place, end) => (place, Journey { start: earlier[place], end }))),
  )
}

// Each folder's own gates, with parents first.
type OwnGates = Map<Place, List<Gate>>

fn own_gates_of_old(layout: Layout, pairing: Pairing) -> OwnGates {
  var own = OwnGates()
  for place in root..layout.tree.end() {
    if layout.before(place) is not :folder { continue }
    own[place] = gates_of(layout.found_access(place))

    // It's kept private during the run, so it shuts out whoever either of the two would.
    if pairing.partner(place) == place and layout.stood_in_for(place) is some(required) {
      own[place] += gates_of(required)
    }
  }

  own
}

fn own_gates_of_new(layout: Layout, pairing: Pairing, own_old: OwnGates) -> OwnGates {
  var own = OwnGates()
  for place in root..layout.tree.end() {
    if layout.after(place) is not :folder { continue }
    own[place] = if pairing.origin(place) is some(folder) {
      own_old[folder]
    } else if layout.requirement(place) is some(required) {
      gates_of(required.access)
    } else {
      [:made_at(place)]
    }
  }

  own
}

fn gates_of(access: Access) -> List<Gate> {
  if access.is_open() { [] } else { [:lock(access)] }
}

// Gives each folder its own gates and its parent's, unless `known` has them all.
fn pass_down(tree: Tree, own: OwnGates, known: fn(Place) -> Gates?) -> Map<Place, Gates> {
  var all = Map<Place, Gates>()
  for place, gates in own {
    all[place] = known(place) else {
      above = if place == root { Frozen.of(Set<Gate>()) } else { all[tree.parent(place)] }
      if gates.all(gate => above.value.has(gate)) {
        above
      } else {
        Frozen.of(Set.of(gates).union(above.value))
      }
    }
  }

  all
}
