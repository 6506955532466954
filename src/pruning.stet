// Withdraws each folder move that doesn't save operations, or that could expose a file.
//
// The matching only estimates what subfolders save, and can't see that a move may tie steps into a
// ring, which costs a parking. Here each move is withdrawn on trial, and restored only if the plan
// is longer without it. Apart from parkings, the difference is counted exactly and cheaply.
import ./exposure
import ./layout { Layout }
import ./pairing { Pairing }
import ./schedule { Schedule }
import ./tree { Place, root }

// How many places may be visited in scheduling trials afresh, which is about a second's work. Each
// trial visits them all, so a tangled table of 1,500 files can use it up.
const audit_budget = 10_000_000

// How many times folders may be noted as having a part in a ring, for it to count as short.
const max_short_ring = 12

// Taking risky folders apart can tie a tangle into thousands of rings, each of thousands of steps.
// From then on, only those of up to this many steps are noted.
const max_ring_after_risks = 100

// Returns the schedule of the pairing that's left. Each round but the last brings a folder home or
// leaves one that's at home without a partner, and none sends a folder away, so this ends.
pub fn prune(layout: Layout, edit pairing: Pairing, budget: Size = audit_budget) -> Schedule {
  contents = contents_by_folder(layout)
  judge = Judge { layout, contents }
  var audits_left = budget / Int(layout.tree.end())
  var last_size: Int? = none, charges_rings = true, longest_noted: Size? = none
  loop {
    if withdraw_risky(layout, edit pairing) { longest_noted = max_ring_after_risks }
    scheduled = schedule.order(layout, pairing, longest_noted)

    // Some rings outlive any withdrawal. If paying for them has made the plan longer, stop.
    if last_size is some(size) and scheduled.steps.size > size { charges_rings = false }
    last_size = scheduled.steps.size

    charged: [(Size, Place)] = if charges_rings { scheduled.folders_in_rings } else { [] }
    if judge.estimate(charged, edit pairing)
        or judge.audit(scheduled, edit pairing, edit audits_left) {
      continue
    }

    // Once no audit is left to clear a move, it has to pay for its short rings after all.
    if charges_rings
        or audits_left > 0
        or not judge.estimate(in_short_rings(scheduled), edit pairing) {
      return scheduled
    }
  }
}

// Withdraws each move that could expose a file, whatever it saves. Returns true if there was one.
pub fn withdraw_risky(layout: Layout, edit pairing: Pairing) -> ignorable Bool {
  var risky = exposure.risky_folders(layout, pairing)
  if risky.is_empty() { return false }

  contents = contents_by_folder(layout)
  judge = Judge { layout, contents }
  var trial = Trial {}
  while not risky.is_empty() {
    for folder in risky { judge.withdraw(folder, edit pairing, edit trial) }
    risky = exposure.risky_folders(layout, pairing)
  }

  true
}

// A long ring is part of a larger tangle, and tends to close again by another way whatever is
// withdrawn. Charging for those without end would take away every move in the tangle.
fn in_short_rings(scheduled: Schedule) -> List<(Size, Place)> {
  var sizes = Map<Size, Int>()
  for (ring, _) in scheduled.folders_in_rings { sizes.increment(ring) }
  scheduled.folders_in_rings.filter(((ring, _)) => sizes[ring] <= max_short_ring)
}

// Every old folder is a key, with parents first.
fn contents_by_folder(layout: Layout) -> Map<Place, List<Place>> {
  var contents = Map<Place, List<Place>>()
  for place in root..layout.tree.end() {
    if layout.before(place) is :folder { contents[place] = [] }
    if layout.before(place) is not :nothing and place != root {
      contents[layout.tree.parent(place)].push(place)
    }
  }

  contents
}

type Judge { layout: read Layout, contents: read Map<Place, List<Place>> }

// Moves that are withdrawn for now.
type Trial {
  changes: List<(Place, Place?)> = [],  // each folder that has changed, and its partner before that
  loss: Int = 0,                        // how many more operations it takes, apart from parkings
}

// Charges a move for every ring that it has a part in, and withdraws it unless it still pays. A
// ring may run through thousands of folders and costs only one parking, so it's spent on one
// withdrawal. Returns true if it withdrew any.
fn Judge.estimate(self, folders_in_rings: [(Size, Place)], edit pairing: Pairing) -> Bool {
  var rings_of = Map<Place, List<Size>>(), spent = Set<Size>(), has_withdrawn = false
  for (ring, folder) in folders_in_rings { rings_of.get_or_insert(folder, []).push(ring) }

  for chain in @chains(pairing) {
    var rings = Set<Size>(), changes_seen = 0, rings_spent = 0
    has_withdrawn |= @try_withdrawing(chain, edit pairing, (trial, _) => {
      for (folder, _) in trial.changes[changes_seen..] {
        if rings_of.get(folder) is some(own) {
          rings.extend(own.filter(ring => not spent.has(ring)))
        }
      }

      changes_seen = trial.changes.size
      if trial.loss > rings.size { return false }
      rings_spent = rings.size
      true
    })

    spent.extend(rings.keys()[..rings_spent])
  }

  has_withdrawn
}

// The estimate can miss a ring that a move brings about. That only matters if the move saves no
// more than the number of parkings, so such a move is tested by scheduling everything without it.
// Returns true once it has withdrawn one.
fn Judge.audit(self, scheduled: Schedule, edit pairing: Pairing, edit audits_left: Int) -> Bool {
  parkings = scheduled.steps.count(step => step is :park(_))
  if parkings == 0 { return false }

  for chain in @chains(pairing) {
    has_withdrawn = @try_withdrawing(chain, edit pairing, (trial, changed) => {
      if trial.loss > parkings or audits_left == 0 { return false }
      audits_left -= 1
      schedule.order(@layout, changed, longest_noted: 0).steps.size <= scheduled.steps.size
    })

    if has_withdrawn { return true }
  }

  false
}

// Groups the folders that leave their paths, so that each in a chain takes the path of the next. A
// folder can only go home once all those before it have. A chain may close into a circle. Each
// folder that's renamed is then listed alone as well, since it could instead be taken apart.
fn Judge.chains(self, pairing: Pairing) -> List<List<Place>> {
  var chains = List<List<Place>>(), seen = Set<Place>()
  for are_circles_left in [false, true] {
    for first, _ in @contents {
      if pairing.origin(first) is not none and not are_circles_left { continue }

      var chain = List<Place>(), folder = first
      while pairing.partner(folder) is some(next) and next != folder and seen.add(folder) {
        chain.push(folder)
        folder = next
      }

      if chain.size > 1 { chains.push(chain) }
    }
  }

  for folder, _ in @contents {
    if pairing.partner(folder) is not none { chains.push([folder]) }
  }

  chains.retain(chain => chain.all(folder => @layout.owed_to(folder) is none))
  chains
}

// Withdraws the longest start of the chain that has a needless move, and returns true if there is
// one.
fn Judge.try_withdrawing(
  self,
  chain: [Place],
  edit pairing: Pairing,
  is_needless: fn(Trial, Pairing) -> Bool,
) -> Bool {
  first_move = chain.find_where(folder => pairing.moves_whole(@layout, folder)) else return false
  var trial = Trial {}, changes_to_keep = 0
  for at, folder in chain {
    @withdraw(folder, edit pairing, edit trial)
    if at >= first_move and is_needless(trial, pairing) { changes_to_keep = trial.changes.size }
  }

  for (folder, partner) in reverse trial.changes[changes_to_keep..] {
    pairing.set_partner(folder, partner)
  }

  changes_to_keep > 0
}

// Parts a folder from its partner. Then, at both paths and below, each old folder with no partner
// stays where it is if it can.
fn Judge.withdraw(self, folder: Place, edit pairing: Pairing, edit trial: Trial) {
  partner = pairing.partner(folder) else panic("a folder with no partner is in a chain")
  trial.loss += @savings(folder, pairing)
  trial.changes.push((folder, partner))
  pairing.set_partner(folder, none)
  if partner == folder { return }

  var freed: List<Place> = [folder, partner]
  while freed.pop() is some(place) {
    if not @layout.keeps_folder(place) or not pairing.are_free(place, place) { continue }
    pairing.set_partner(place, place)
    trial.changes.push((place, none))
    trial.loss -= @savings(place, pairing)
    freed.extend(@contents[place])
  }
}

// How many more operations it would take if this folder had no partner, apart from parkings.
fn Judge.savings(self, folder: Place, pairing: Pairing) -> Int {
  kept = @contents[folder].count(entry => pairing.carries(@layout, entry))
  1 + kept + Int(pairing.carries(@layout, folder))
}
