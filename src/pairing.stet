// Which old folder becomes which new one. Everything else in a plan follows from that: an old
// folder with no partner is removed, a new one with no partner is made, and an entry is renamed
// unless its folder carries it to the right place.
import ./layout { Layout }
import ./tree { Place, root }

pub type Pairing { new_of: SideTable<Place, Place?>, old_of: SideTable<Place, Place?> }

// Leaves each folder that's still needed where it is, so that files move singly.
pub fn Pairing.in_place(layout: Layout) -> Pairing {
  var pairing = Pairing.empty(layout)
  for place in root..layout.tree.end() {
    if layout.keeps_folder(place) { pairing.join(place, place) }
  }

  pairing
}

pub fn Pairing.empty(layout: Layout) -> Pairing {
  unpaired = layout.tree.side_table<Place?>(none)
  Pairing { new_of: unpaired, old_of: unpaired }
}

pub fn Pairing.join(edit self, from: Place, to: Place) {
  require @new_of[from] is none, @old_of[to] is none

  @new_of[from] = to
  @old_of[to] = from
}

// The old folder that ends at `place`, if any does.
pub fn Pairing.origin(self, place: Place) -> Place? { @old_of[place] }

// Where the item or folder that's now at `place` ends. Returns none for a folder that's removed.
pub fn Pairing.destination(self, layout: Layout, place: Place) -> Place? {
  layout.destination(place) else @new_of[place]
}

// Whether what's at `place` gets to its destination with no rename of its own.
pub fn Pairing.carries(self, layout: Layout, place: Place) -> Bool {
  destination = @destination(layout, place) else return false
  layout.tree.name(place) == layout.tree.name(destination)
    and @new_of[layout.tree.parent(place)] == layout.tree.parent(destination)
}
