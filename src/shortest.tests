// A slow model of how few operations a pairing can take. It tries every order, with a temporary
// name for any entry that's stuck, and shares nothing with the scheduler.
import ./layout { Layout }
import ./pairing { Pairing }
import ./tree { Place, root }

// Entries are numbered. Apart from the root, one with no slot isn't made yet or has been removed.
data Slot { folder: Int, name: Text }
data Entry { now: Slot?, end: Slot?, exists: Bool, is_kept_folder: Bool = false }

// What was found has the number of its place, and what's made comes after those.
fn entries_of(layout: Layout, pairing: Pairing) -> List<Entry> {
  paths: read tree.Tree = layout.tree
  count = Int(paths.end())
  var ends_at = List.filled_by(count, place => count + place)
  for place in root..paths.end() {
    if (layout.destination(place) else pairing.partner(place)) is some(end) {
      ends_at[Int(end)] = Int(place)
    }
  }

  var entries = List.filled(2 * count, Entry { now: none, end: none, exists: false })
  entries[0].exists = true
  for place in Place(1)..paths.end() {
    (parent, name) = (Int(paths.parent(place)), paths.spelling(paths.name(place)))
    if layout.before(place) is not :nothing {
      entries[Int(place)].now = Slot { folder: parent, name }
      entries[Int(place)].exists = true
      entries[Int(place)].is_kept_folder = pairing.partner(place) is not none
    }

    if layout.after(place) is not :nothing {
      entries[ends_at[Int(place)]].end = Slot { folder: ends_at[parent], name }
    }
  }

  entries
}

fn is_possible(entries: [Entry], id: Int) -> Bool {
  end = entries[id].end else return not entries.any(other => other.now?.folder == id)
  if not entries[end.folder].exists or entries.any(other => other.now == end) { return false }

  var above = end.folder
  while above != id { above = entries[above].now?.folder else return true }
  false
}

fn take_step(edit entry: Entry) {
  entry.now = entry.end
  entry.exists = entry.end is not none
}

// Only a folder's move can get in the way of another step, so the others are taken at once.
fn can_finish(
  take entries: List<Entry>,
  parkings: Int,
  edit tried: Set<(List<Entry>, Int)>,
) -> Bool {
  var due = List.filled_by(entries.size, id => id).filter(id => entries[id].now != entries[id].end)
  while due.find_where(id => not entries[id].is_kept_folder and is_possible(entries, id))
      is some(at) {
    take_step(edit entries[due.swap_remove(at)])
  }

  if due.is_empty() { return true }
  if not tried.add((entries, parkings)) { return false }
  for id in due {
    var next = copy entries
    if is_possible(entries, id) {
      take_step(edit next[id])
      if can_finish(next, parkings, edit tried) { return true }
    } else if parkings > 0 and edit next[id].now is some(slot) {
      slot.name = "parked {id}"
      if can_finish(next, parkings - 1, edit tried) { return true }
    }
  }

  false
}

// How many entries have to be made, renamed or removed. That leaves out only the temporary names.
pub fn changes(layout: Layout, pairing: Pairing) -> Int {
  entries_of(layout, pairing).count(entry => entry.now != entry.end)
}

pub fn is_enough(operations: Int, layout: Layout, pairing: Pairing) -> Bool {
  needed = changes(layout, pairing)
  var tried = Set<(List<Entry>, Int)>()
  needed <= operations and can_finish(entries_of(layout, pairing), operations - needed, edit tried)
}
