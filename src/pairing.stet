// Which old folder becomes which new one. Everything else in a plan follows from that: an old
// folder with no partner is removed, a new one with no partner is made, and an entry is renamed
// unless its folder carries it to the right place.
import ./layout { Layout }
import ./tree { Place, root }

pub type Pairing { new_of: SideTable<Place, Place?>, old_of: SideTable<Place, Place?> }

// Leaves each folder that's still needed where it is, so that files move singly.
pub fn Pairing.in_place(layout: Layout) -> Pairing {
  var pairing = Pairing.empty(layout)
  for place in root..layout.tree.end() {
    if layout.keeps_folder(place) { pairing.set_partner(place, place) }
    if layout.owed_to(place) is some(home) { pairing.set_partner(place, home) }
  }

  pairing
}

pub fn Pairing.empty(layout: Layout) -> Pairing {
  unpaired = layout.tree.side_table<Place?>(none)
  Pairing { new_of: unpaired, old_of: unpaired }
}

pub fn Pairing.set_partner(edit self, from: Place, to: Place?) {
  require if to is some(place) { @old_of[place] is none }

  if replace(edit @new_of[from], to) is some(previous) { @old_of[previous] = none }
  if to is some(place) { @old_of[place] = from }
}

// Whether neither the old folder at `from` nor the new one at `to` has a partner.
pub fn Pairing.are_free(self, from: Place, to: Place) -> Bool {
  @new_of[from] is none and @old_of[to] is none
}

// The new folder that the old one at `place` becomes, if any.
pub fn Pairing.partner(self, place: Place) -> Place? { @new_of[place] }

// The old folder that ends at `place`, if any does.
pub fn Pairing.origin(self, place: Place) -> Place? { @old_of[place] }

// Where the item or folder that's now at `place` ends. Returns none for a folder that's removed.
pub fn Pairing.destination(self, layout: Layout, place: Place) -> Place? {
  layout.destination(place) else @new_of[place]
}

// Whether what's at `place` gets to its destination with no rename of its own.
pub fn Pairing.carries(self, layout: Layout, place: Place) -> Bool {
  destination = @destination(layout, place) else return false
  layout.tree.name(place) == layout.tree.name(destination)
    and @new_of[layout.tree.parent(place)] == layout.tree.parent(destination)
}

// Whether `place` has an old folder that's renamed.
pub fn Pairing.moves_whole(self, layout: Layout, place: Place) -> Bool {
  @new_of[place] is not none and not @carries(layout, place)
}
