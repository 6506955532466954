// Tells a file's hard links apart. They share an inode, so each is known by its name and folder.
//
// Wherever a run stops, a link has its old name in a folder that stands for its old parent, or its
// new name in one that stands for its new parent, or else a temporary name of its own. The journal
// says which paths an old folder stands for. One that a run has made is known as a link is.
import ./assignment { Bid }
import ./direction { Direction }
import ./journal { Journal, SavedItem }
import ./layout { Survey, Ties }
import ./older_journals
import ./operations { is_parked }
import ./tree { Place, Tree, root }

pub data Links {
  places: Map<Place, Place?> = Map(),  // by each link's old path, where it is, if that can be told
  ties: Ties = Ties {},
}

// `old_paths` has the path that each old folder had, by its inode. `candidates` has the places,
// with their inodes, whose names a run could have given them.
pub fn identify(
  saved: Journal,
  direction: Direction,
  paths: Tree,
  found: Survey,
  old_paths: Map<Int, Place>,
  candidates: [(Place, Int)],
) -> Links {
  var counts = Map<Int, Int>()
  for item in saved.items { counts.increment(item.inode) }
  if counts.size == saved.items.size { return Links {} }

  linked = saved.items.filter(item => counts[item.inode] > 1)
  seen = found.filter_map((place, entry) => {
    is_link = entry.content is not :folder(_) and (try counts.get(try entry.inode)) > 1
    if is_link { some(place) } else { none }
  })

  partners = saved.partners_by_place()
  new_paths = Map.of_pairs(old_paths.filter_map((inode, path) => (inode, try partners.get(path))))
  clues = Clues {
    before: View.new(paths, found, linked.map(item => Place(item.from)), old_paths),
    after: View.new(paths, found, linked.map(item => Place(item.to)), new_paths),
    parked_by_apply: Map.of(saved.parkings, parking => (parking.name, Place(parking.place))),
  }

  bids = seen.map(place => {
    clues.bids_for(paths, place, direction, seen.size)
      .filter(bid => found[place].inode == linked[bid.prize].inode)
  })

  var links = Links { places: Map<Place, Place?>.of(linked, item => (Place(item.from), none)) }
  for at, won in assignment.best(bids, linked.size) {
    first_place = Place(linked[won else continue].from)
    links.places[first_place] = seen[at]
    links.ties.first_places[seen[at]] = first_place
  }

  match_leftovers(linked, candidates, edit links)
  if not older_journals.lacks_plan(saved) {
    clues.view(direction).tie(paths, seen, edit links.ties)
  }

  links
}

// A link that someone has moved to another folder fits none of the paths. It's only taken for a
// missing one if there's one for each that its file is missing. Otherwise there's no telling which
// have been removed, and it mustn't go to their paths.
fn match_leftovers(linked: [SavedItem], candidates: [(Place, Int)], edit links: Links) {
  leftovers = candidates
    .filter(((place, _)) => not links.ties.first_places.has(place))
    .group_by(((_, inode)) => inode)
  unmatched = linked.filter(item => links.places[Place(item.from)] is none)
  for inode, items in unmatched.group_by(item => item.inode) {
    places = leftovers.get(inode) else continue
    if places.size < items.size { continue }
    for at, item in items.reversed() { links.places[Place(item.from)] = places[at].0 }
  }
}

type Clues { before: View, after: View, parked_by_apply: Map<Text, Place> }

fn Clues.view(self, direction: Direction) -> read View {
  if direction is :back { @before } else { @after }
}

// What's at `place` bids for each link that it could be. One link can take the name that another
// has left, so it takes a matching of them all to tell. That matches as many as it can, then as
// many as it can where `apply` would have them, and then as many as need no move of their own.
fn Clues.bids_for(
  self,
  paths: Tree,
  place: Place,
  direction: Direction,
  rivals: Size,
) -> List<Bid> {
  as_planned = rivals + 1
  matched = as_planned * as_planned
  var bids = List<Bid>()
  if @first_place_if_parked(paths, place) is some(first)
      and @before.links.get(first) is some(prize) {
    bids.push(Bid { prize, gain: matched + as_planned })
  }

  for side in Direction.all {
    view = @view(side)
    for path in view.paths_for(paths, place) {
      prize = view.links.get(path) else continue
      is_as_planned = not is_parked(paths, place)
        and (view.holders.get(paths.parent(path)) else paths.parent(place)) == paths.parent(place)
      bids.push(Bid {
        prize,
        gain: matched + as_planned * Int(is_as_planned) + Int(side == direction),
      })
    }

    // A recovery may have had to leave a folder at a path that it doesn't stand for.
    if view.links.get(place) is some(prize) { bids.push(Bid { prize, gain: matched }) }
  }

  bids
}

fn Clues.first_place_if_parked(self, paths: Tree, place: Place) -> Place? {
  name = paths.spelling(paths.name(place))
  @parked_by_apply.get(name)
    else Place(try u32.of(try name.strip_prefix(operations.link_parking_prefix)?.to_int()))
}

// What's on the disk, in terms of the old paths or of the new ones.
type View {
  links: Map<Place, Size>,  // the number of the link at each path
  entries: Map<Place, List<Place>>,  // for each path above a link, those in it that lead to one
  folders: Map<Place, List<Place>> = Map(),  // the paths that each found folder may stand for
  holders: Map<Place, Place> = Map(),  // where the old folder is that a path belongs to
}

// `known` has the path that an old folder stands for, by its inode.
fn View.new(paths: Tree, found: Survey, link_paths: [Place], known: Map<Int, Place>) -> View {
  var links = Map<Place, Size>(), ways = Set.of([root]), entries = Map<Place, List<Place>>()
  for at, path in link_paths {
    links[path] = at
    paths.add_with_ancestors(path, edit ways)
  }

  for path in ways {
    if path != root { entries.get_or_insert(paths.parent(path), []).push(path) }
  }

  var view = View { links, entries }
  view.folders[root] = [root]
  for place, entry in found {
    if place == root or entry.content is not :folder(_) { continue }
    if entry.inode is some(inode) and known.get(inode) is some(path) {
      view.folders[place] = [path]
      view.holders[path] = place
    } else {
      view.folders[place] = view.paths_for(paths, place)
    }
  }

  view
}

// The paths that an entry may stand for, by its name and the folder that it's in.
fn View.paths_for(self, paths: Tree, place: Place) -> List<Place> {
  above = @folders[paths.parent(place)]
  if is_parked(paths, place) {
    above.flat_map(folder => @entries.get(folder) else [])
  } else {
    above.filter_map(folder => paths.child(folder, paths.name(place)))
  }
}

// This recovery may stop too, so it has to leave the links where the next can tell them apart.
fn View.tie(self, paths: Tree, seen: [Place], edit ties: Ties) {
  for place in seen {
    paths.add_with_ancestors(paths.parent(place), edit ties.holders)
  }

  ties.ends = Set.of(@entries.keys())
  ties.allowed = @folders
}
