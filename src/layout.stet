// What's at each path now, and what has to be there in the end.
import ./quoting { quoted }
import ./rows { Refusal, Row }
import ./tree { Place, Tree, root }

pub type Content =
  | nothing
  | file           // anything but a folder, including a symbolic link
  | closed_folder  // a folder that no row leads into, so it's handled like a file that isn't listed
  | mount          // a folder on another file system
  | folder

// An item is what can only move as one piece.
pub type Shape = nothing | item | folder

pub table Content.shape(self) -> Shape {
  :nothing                          => :nothing
  :file or :closed_folder or :mount => :item
  :folder                           => :folder
}

// What was found on the disk.
pub type Survey = Map<Place, Content>

// A row, with its paths as places.
pub data Request { row_number: Int, from: Place, to: Place }

pub fn requests(edit tree: Tree, table_rows: [Row]) -> List<Request> {
  table_rows.map(row => {
    Request { row_number: row.number, from: tree.add_path(row.from), to: tree.add_path(row.to) }
  })
}

type Spot { before: Content = :nothing, after: Shape = :nothing, destination: Place? = none }

pub type Layout { pub readonly tree: Tree, spots: SideTable<Place, Spot> }

pub fn Layout.before(self, place: Place) -> Shape { @spots[place].before.shape() }

pub fn Layout.after(self, place: Place) -> Shape { @spots[place].after }

// Whether there's a folder at `place` both now and in the end.
pub fn Layout.keeps_folder(self, place: Place) -> Bool {
  @before(place) is :folder and @after(place) is :folder
}

// Whether the old folder at `from` may become the new one at `to`.
pub fn Layout.may_move(self, from: Place, to: Place) -> Bool {
  from == to or (from != root and to != root)
}

// Where the item that's now at `place` has to end. Returns none if there's no item there.
pub fn Layout.destination(self, place: Place) -> Place? { @spots[place].destination }

// Refuses rows that don't name a file, or that leave no room for each other or for what stays.
pub fn Layout.of_requests(take tree: Tree, survey: Survey, wanted: [Request]) -> Layout {
  var moves = Map<Place, Place>(), problems = List<Text>()
  for request in wanted {
    if obstacle_to(request, tree, survey) is some(obstacle) {
      problems.push(rows.problem(request.row_number, obstacle))
    }

    moves[request.from] = request.to
  }

  if not problems.is_empty() { fail Refusal { problems } }
  Layout.new(tree, survey, moves)
}

fn obstacle_to(request: Request, tree: Tree, survey: Survey) -> Text? {
  for end in [request.from, request.to] {
    var found = end
    while not survey.has(found) { found = tree.parent(found) }
    if survey[found] is :mount { return "{quoted(tree.path(found))} is another file system" }
  }

  match survey.get(request.from) else :nothing {
    :file => none
    :nothing => "{quoted(tree.path(request.from))} doesn't exist"
    :closed_folder | :mount | :folder => "{quoted(tree.path(request.from))} is a folder, not a file"
  }
}

// An item that isn't in `moves` stays where it is. The folders in the end are those above an item.
fn Layout.new(take tree: Tree, survey: Survey, moves: Map<Place, Place>) -> Layout {
  var spots = tree.side_table(Spot {}), problems = List<Text>()
  for place, content in survey {
    spots[place].before = content
    if content.shape() is not :item { continue }

    destination = moves.get(place) else place
    spots[place].destination = destination
    if replace(edit spots[destination].after, :item) is :item {
      problems.push("{quoted(tree.path(destination))} is taken by something that isn't being moved")
    }
  }

  for place in reverse root..tree.end() {
    if place != root and spots[place].after is :nothing { continue }
    parent = tree.parent(place)
    if replace(edit spots[parent].after, :folder) is :item {
      problems.push("{quoted(tree.path(parent))} would have to be both a file and a folder")
    }
  }

  if not problems.is_empty() { fail Refusal { problems } }
  Layout { tree, spots }
}
