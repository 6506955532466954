// Turns steps into calls to the system, with the paths that entries have at the time of each.
import ./access { Access }
import ./layout { Layout }
import ./pairing { Pairing }
import ./quoting { quoted }
import ./schedule { Entry, Step }
import ./tree { Place, Tree, root }

pub type Operation =
  | make_folder(path: Text, access: Access?)
  | move_item(from: Text, to: Text)
  | move_folder(from: Text, to: Text)
  | park(from: Text, to: Text)
  | remove_folder(path: Text)

pub const parking_prefix = ".regroup-parked-"

// A recovery parks a hard link under the number of its old path. No other number begins with 0.
pub const link_parking_prefix = ".regroup-parked-0"

pub fn name_of(path: Str) -> Str { path.cut_last('/').1 else path }

pub fn is_parked(paths: Tree, place: Place) -> Bool {
  paths.spelling(paths.name(place)).starts_with(parking_prefix)
}

pub fn Operation.describe(self) -> Text {
  match self {
    :make_folder(path, _) => "make folder {quoted(path)}"
    :move_item(from, to) => "move {quoted(from)} to {quoted(to)}"
    :move_folder(from, to) => "move folder {quoted(from)} to {quoted(to)}"
    :park(from, to) => "park {quoted(from)} as {quoted(to)}"
    :remove_folder(path) => "remove folder {quoted(path)}"
  }
}

// Whether the text begins as a description does.
pub fn starts_like_one(text: [u8]) -> Bool {
  ["make folder", "move", "move folder", "park", "remove folder"].any(
    verb => text.starts_with("{verb} \"")
  )
}

// Whether it moves, makes, removes or takes this path, or that of a folder above it.
pub fn Operation.disturbs(self, path: Str) -> Bool {
  match self {
    :make_folder(at, _) | :remove_folder(at) => leads_to(at, path)
    :move_item(from, to) | :move_folder(from, to) | :park(from, to) => {
      leads_to(from, path) or leads_to(to, path)
    }
  }
}

fn leads_to(above: Str, path: Str) -> Bool {
  path.strip_prefix(above) is some(rest) and (rest.is_empty() or rest.starts_with("/"))
}

pub fn spell_out(layout: Layout, pairing: Pairing, steps: [Step]) -> List<Operation> {
  claim result.size == steps.size

  var tracker = Tracker { layout, pairing, has_moved: layout.tree.side_table(false) }
  steps.map(step => tracker.take_step(step))
}

type Tracker {
  layout: read Layout,
  pairing: read Pairing,
  has_moved: SideTable<Place, Bool>,
  parked_names: Map<Place, Text> = Map(),
  names_tried: Int = 0,
}

fn Tracker.take_step(edit self, step: Step) -> Operation {
  match step {
    :make(place) => :make_folder(@path(:made(place)), @layout.requirement(place)?.access)
    :remove(place) => :remove_folder(@path(:found(place)))
    :park(place) => {
      from = @path(:found(place))
      name = @name_for_link(place) else @unused_name()
      @parked_names[place] = name
      :park(from, @path(:found(place)))
    }
    :move(place) => {
      from = @path(:found(place))
      @has_moved[place] = true
      to = @path(:found(place))
      if @layout.before(place) is :folder { :move_folder(from, to) } else { :move_item(from, to) }
    }
  }
}

fn Tracker.name_for_link(self, place: Place) -> Text? {
  name = "{link_parking_prefix}{Int(try @layout.first_place_of_link(place))}"
  if @layout.tree.has_name(name) { none } else { name }
}

fn Tracker.unused_name(edit self) -> Text {
  loop {
    @names_tried += 1
    name = "{parking_prefix}{@names_tried}"
    if not @layout.tree.has_name(name) { return name }
  }
}

fn Tracker.path(self, entry: Entry) -> Text {
  var parts = List<Str>(), at = entry
  while at != :found(root) {
    (holder, name) = @position(at)
    parts.push(name)
    at = holder
  }

  parts.reverse()
  parts.join("/")
}

// The folder that holds the entry now, and its name there.
fn Tracker.position(self, entry: Entry) -> (Entry, Str) {
  target = match entry {
    :made(place) => place
    :found(place) if @has_moved[place] => {
      @pairing.destination(@layout, place) else panic("a folder with no partner was moved")
    }
    :found(place) => {
      name: Str = @parked_names.get(place) else @layout.tree.spelling(@layout.tree.name(place))
      return (:found(@layout.tree.parent(place)), name)
    }
  }

  (
    schedule.final_holder(@layout, @pairing, target),
    @layout.tree.spelling(@layout.tree.name(target)),
  )
}
