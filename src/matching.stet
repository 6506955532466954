// Matches old folders to new ones by how many entries they would keep together.
//
// A pair saves one operation for each entry that it keeps, and one more because a rename stands in
// for making one folder and removing another. Whether a subfolder is kept depends on its own match,
// so that's estimated from what each folder would choose if it had no rivals.
import ./assignment { Bid }
import ./layout { Layout }
import ./pairing { Pairing }
import ./tree { Place, root }

// The new folders that one old folder could become, with the number of entries that each keeps.
type Choices = Map<Place, Size>

pub fn propose(layout: Layout) -> Pairing {
  choices = choices_by_folder(layout)
  var bidders = List<Place>(), bids = List<List<Bid>>(), favorites = Map<Place, Place>()
  favorites[root] = root
  for folder in root..layout.tree.end() {
    if folder == root { continue }
    own = choices.get(folder) else continue
    favorite_of_parent = favorites.get(layout.tree.parent(folder))
    offers = own.map((to, kept) => {
      is_carried = favorite_of_parent == layout.tree.parent(to)
        and layout.tree.name(folder) == layout.tree.name(to)
      saved = 1 + kept + Int(is_carried)

      // Staying in place breaks ties, but can't outweigh one operation, however many folders stay.
      Bid { prize: Int(to), gain: saved * (choices.size + 1) + Int(to == folder) }
    })

    if offers.max_by(bid => bid.gain) is some(top) { favorites[folder] = Place(top.prize) }
    bidders.push(folder)
    bids.push(offers)
  }

  var proposal = Pairing.empty(layout)
  proposal.set_partner(root, root)
  for bidder, won in assignment.best(bids, Int(layout.tree.end())) {
    if won is some(prize) { proposal.set_partner(bidders[bidder], Place(prize)) }
  }

  carry_leftovers(layout, edit proposal)
  proposal
}

// A subfolder that keeps none of its entries may still be carried to where a folder is needed.
fn carry_leftovers(layout: Layout, edit proposal: Pairing) {
  for folder in root..layout.tree.end() {
    if layout.before(folder) is not :folder { continue }
    new_parent = proposal.partner(layout.tree.parent(folder)) else continue
    to = layout.tree.child(new_parent, layout.tree.name(folder)) else continue
    if layout.after(to) is :folder
        and layout.may_move(folder, to)
        and proposal.are_free(folder, to) {
      proposal.set_partner(folder, to)
    }
  }
}

// Works from the deepest entries up, so a folder's counts are complete before its parent's.
fn choices_by_folder(layout: Layout) -> Map<Place, Choices> {
  var choices = Map<Place, Choices>()
  for place in reverse root..layout.tree.end() {
    if layout.destination(place) is some(to) { count_entry(edit choices, layout, place, to) }
    if layout.before(place) is not :folder or place == root { continue }

    edit own = choices.get_or_insert(place, Map())
    if layout.keeps_folder(place) { _ = own.get_or_insert(place, 0) }

    // A stopped run may have emptied a folder that can't be made again, but hasn't removed it yet.
    if layout.home(place) is some(home)
        and layout.after(home) is :folder
        and layout.may_move(place, home) {
      _ = own.get_or_insert(home, 0)
    }

    most = own.values().max() else continue
    for to in own.filter_map((to, kept) => if kept == most { some(to) } else { none }) {
      count_entry(edit choices, layout, place, to)
    }
  }

  choices
}

// An entry that keeps its name counts for the pair of its old folder and its new one.
fn count_entry(edit choices: Map<Place, Choices>, layout: Layout, from: Place, to: Place) {
  (old_folder, new_folder) = (layout.tree.parent(from), layout.tree.parent(to))
  if layout.tree.name(from) == layout.tree.name(to) and layout.may_move(old_folder, new_folder) {
    choices.get_or_insert(old_folder, Map()).get_or_insert(new_folder, 0) += 1
  }
}
