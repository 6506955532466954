// What's at each path now, and what has to be there in the end.
import ./access { Access, Operator }
import ./quoting { quoted }
import ./rows { Refusal, Row }
import ./tree { Place, Tree, root }

pub type Content =
  | file                           // anything but a folder, including a symbolic link
  | closed_folder(can_move: Bool)  // no row leads into it, so it's like a file that isn't listed
  | mount                          // a folder on another file system
  | folder(Access)

// An item is what can only move as one piece.
pub type Shape = nothing | item | folder

pub table Content.shape(self) -> Shape {
  :file or :closed_folder(_) or :mount => :item
  :folder(_)                           => :folder
}

// Whether this run couldn't put it back, or make another like it, once a folder move had taken it.
fn Content.is_irreplaceable(self, operator: Operator) -> Bool {
  match self {
    :file => false
    :closed_folder(can_move) => not can_move
    :mount => true
    :folder(access) => not operator.can_remake(access)
  }
}

// A mount has no inode on this file system. Only a folder has its time of creation, if the disk
// keeps one.
pub data Found { content: Content, inode: Int?, created: Int? = none }

// What was found on the disk.
pub type Survey = Map<Place, Found>

// A folder as it was before the run began. It has no inode once that's known to be another's.
pub data Original { inode: Int?, created: Int?, access: Access }

// Whether a folder may take this one's path. If its ACL is unknown, no other will do.
pub fn Original.accepts(self, inode: Int?, access: Access) -> Bool {
  if @access.acl is :unknown {
    inode == @inode and access.is_like(@access)
  } else {
    access == @access
  }
}

// Whether a folder that a stopped run has left at this one's path has to make way. It needn't if
// this user can just set its permissions.
fn Original.rejects(self, inode: Int?, access: Access, operator: Operator) -> Bool {
  inode != @inode
    and not @accepts(inode, access)
    and not (operator.can_remake(access) and operator.can_remake(@access))
}

pub data Goal {
  moves: Map<Place, Place>,         // An item that isn't in here stays where it is.
  folders: List<Place> = [],        // These have to exist even if they're empty.
  originals: Map<Place, Original>,  // what a path has to be like if it ends as a folder
}

// A row, with its paths as places.
pub data Request { row_number: Int, from: Place, to: Place }

pub fn requests(edit tree: Tree, table_rows: [Row]) -> List<Request> {
  table_rows.map(row => {
    Request { row_number: row.number, from: tree.add_path(row.from), to: tree.add_path(row.to) }
  })
}

type Spot {
  before: Shape = :nothing,
  after: Shape = :nothing,
  destination: Place? = none,
  inode: Int? = none,
  is_pinned: Bool = false,  // What's here can't be moved away and put back, so it has to stay.
}

pub type Layout {
  pub readonly tree: Tree,
  spots: SideTable<Place, Spot>,
  found_accesses: Map<Place, Access>,
  originals: Map<Place, Original>,
  strays: Set<Place>,  // folders that a stopped run has left at paths that they don't fit
  homes: Map<Place, Place>,
}

pub fn Layout.before(self, place: Place) -> Shape { @spots[place].before }

pub fn Layout.after(self, place: Place) -> Shape { @spots[place].after }

pub fn Layout.inode(self, place: Place) -> Int? { @spots[place].inode }

// Whether the folder that's now at `place` may be the one that's there in the end.
pub fn Layout.keeps_folder(self, place: Place) -> Bool {
  @before(place) is :folder and @after(place) is :folder and @may_move(place, place)
}

// Whether the old folder at `from` may become the new one at `to`.
pub fn Layout.may_move(self, from: Place, to: Place) -> Bool {
  if from == to { return not @strays.has(from) }
  if @spots[from].is_pinned or @spots[to].is_pinned { return false }
  original = @originals.get(to) else return true
  @found_accesses.get(from) is some(access) and original.accepts(@inode(from), access)
}

// A path that had a folder keeps its permissions, whichever folder ends there.
pub fn Layout.original(self, place: Place) -> Original? { @originals.get(place) }

// Where the folder that's now at `place` began, if this user couldn't make another like it.
pub fn Layout.home(self, place: Place) -> Place? { @homes.get(place) }

// Where the item that's now at `place` has to end. Returns none if there's no item there.
pub fn Layout.destination(self, place: Place) -> Place? { @spots[place].destination }

// Refuses rows that don't name a file, or that leave no room for each other or for what stays.
pub fn Layout.of_requests(
  take tree: Tree,
  survey: Survey,
  wanted: [Request],
  operator: Operator,
) -> Layout {
  var moves = Map<Place, Place>(), problems = List<Text>()
  for request in wanted {
    if obstacle_to(request, tree, survey) is some(obstacle) {
      problems.push(rows.problem(request.row_number, obstacle))
    }

    moves[request.from] = request.to
  }

  if not problems.is_empty() { fail Refusal { problems } }
  var originals = Map<Place, Original>()
  for place, found in survey {
    if found.content is :folder(access) {
      originals[place] = Original { inode: found.inode, created: found.created, access }
    }
  }

  Layout.new(tree, survey, Goal { moves, originals }, operator)
}

fn accesses_in(survey: Survey) -> Map<Place, Access> {
  var accesses = Map<Place, Access>()
  for place, found in survey {
    if found.content is :folder(access) { accesses[place] = access }
  }

  accesses
}

fn obstacle_to(request: Request, tree: Tree, survey: Survey) -> Text? {
  for end in [request.from, request.to] {
    var found = end
    while not survey.has(found) { found = tree.parent(found) }
    if survey[found].content is :mount {
      return "{quoted(tree.path(found))} is another file system"
    }
  }

  match survey.get(request.from)?.content {
    some(:file) => none
    none => "{quoted(tree.path(request.from))} doesn't exist"
    some(_) => "{quoted(tree.path(request.from))} is a folder, not a file"
  }
}

// The folders in the end are the goal's, and those above an item.
pub fn Layout.new(take tree: Tree, survey: Survey, goal: Goal, operator: Operator) -> Layout {
  // Each item is bound for where the goal sends it, or else for where it is.
  claim if succeeds {
    every place, found in survey {
      if found.content.shape() is :item {
        result.destination(place) == (goal.moves.get(place) else place)
      }
    }
  }

  var spots = tree.side_table(Spot {}), problems = List<Text>()
  for place in goal.folders { spots[place].after = :folder }
  for place, found in survey {
    spots[place].before = found.content.shape()
    spots[place].inode = found.inode
    spots[place].is_pinned = goal.pins(place, found.content, operator)
    if found.content.shape() is not :item { continue }

    destination = goal.moves.get(place) else place
    spots[place].destination = destination
    if replace(edit spots[destination].after, :item) is not :nothing {
      problems.push("{quoted(tree.path(destination))} is taken by something that isn't being moved")
    }
  }

  strays = strays_in(survey, goal, operator)
  for place in reverse root..tree.end() {
    // A folder that isn't needed at its path in the end has nothing to be put back for.
    if spots[place].before is :folder and (spots[place].after is not :folder or strays.has(place)) {
      spots[place].is_pinned = false
    }

    if place != root and spots[place].after is :nothing { continue }

    parent = tree.parent(place)
    if place == root or spots[place].is_pinned { spots[parent].is_pinned = true }
    if replace(edit spots[parent].after, :folder) is :item {
      problems.push("{quoted(tree.path(parent))} would have to be both a file and a folder")
    }
  }

  if not problems.is_empty() { fail Refusal { problems } }
  homes = homes_in(survey, goal, operator)
  Layout {
    tree,
    spots,
    found_accesses: accesses_in(survey),
    originals: goal.originals,
    strays,
    homes,
  }
}

// Someone may have changed a folder since the run began, but it's the old one that would have to be
// made again.
fn Goal.pins(self, place: Place, content: Content, operator: Operator) -> Bool {
  content.is_irreplaceable(operator)
    or (content is :folder(_)
      and @originals.get(place) is some(original)
      and not operator.can_remake(original.access))
}

fn strays_in(survey: Survey, goal: Goal, operator: Operator) -> Set<Place> {
  var strays = Set<Place>()
  for place, original in goal.originals {
    some(Found { content: :folder(access), inode, .. }) = survey.get(place) else continue
    if place != root and original.rejects(inode, access, operator) { strays.add(place) }
  }

  strays
}

fn homes_in(survey: Survey, goal: Goal, operator: Operator) -> Map<Place, Place> {
  first_places =
    Map.of_pairs(goal.originals.filter_map((place, original) => (try original.inode, place)))
  Map.of_pairs(survey.filter_map((place, found) => {
    if found.content is not :folder(_) or not found.content.is_irreplaceable(operator) {
      return none
    }

    (place, try first_places.get(try found.inode))
  }))
}
