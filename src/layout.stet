// What's at each path now, and what has to be there in the end.
import ./access { Access, Operator }
import ./quoting { quoted }
import ./requirement { Requirement, Requirements }
import ./rows { Refusal, Row }
import ./stamp { Stamp }
import ./tree { Place, Route, Tree, root, route_of }

pub type Content =
  | file                           // anything but a folder, including a symbolic link
  | closed_folder(can_move: Bool)  // no row leads into it, so it's like a file that isn't listed
  | mount                          // a folder on another file system
  | folder(Access)

// An item is what can only move as one piece.
pub type Shape = nothing | item | folder

pub table Content.shape(self) -> Shape {
  :file or :closed_folder(_) or :mount => :item
  :folder(_)                           => :folder
}

// The claims about unlisted files speak of items, so nothing that's found may be left out of those.
claim every content: Content {
  content.shape() == if content is :folder(_) { :folder } else { :item }
}

// Whether this run couldn't put it back, or make another like it, once a folder move had taken it.
fn Content.is_irreplaceable(self, operator: Operator) -> Bool {
  match self {
    :file => false
    :closed_folder(can_move) => not can_move
    :mount => true
    :folder(access) => not operator.can_remake(access)
  }
}

// A mount has no inode on this file system. Only a folder has its time of creation, if the disk
// keeps one, and only an item has a stamp.
pub data Found { content: Content, inode: Int?, created: Int? = none, stamp: Stamp? = none }

// What was found on the disk.
pub type Survey = Map<Place, Found>

pub data Goal {
  moves: Map<Place, Place>,   // An item that isn't in here stays where it is.
  folders: List<Place> = [],  // These have to exist even if they're empty.
  requirements: Requirements,
  // These mustn't leave their paths even for a moment, and nor may the folders above them.
  fixed: Set<Place> = Set(),
  half_made: Set<Place> = Set(),  // empty folders that may never have been given their permissions
  // Folders whose Windows ACLs are needed back at their old paths (see `older_journals`).
  displaced: Set<Place> = Set(),
  ties: Ties = Ties {},
}

// The folders in `holders`, and any that end at the paths in `ends`, may only end as `allowed`
// says.
pub data Ties {
  holders: Set<Place> = Set(),
  ends: Set<Place> = Set(),
  allowed: Map<Place, List<Place>> = Map(),
  first_places: Map<Place, Place> = Map(),  // where each link that's been told apart began
}

fn Ties.allow(self, from: Place, to: Place) -> Bool {
  not (@holders.has(from) or @ends.has(to)) or (@allowed.get(from) is some(ends) and ends.has(to))
}

// A row, with its paths as places.
pub data Request { row_number: Int, from: Place, to: Place }

pub spec fn stand_for(wanted: [Request], table_rows: [Row], tree: Tree) -> Bool {
  wanted.size == table_rows.size and every at, request in wanted {
    tree.has(request.from)
      and tree.route(request.from) == route_of(table_rows[at].from)
      and tree.has(request.to)
      and tree.route(request.to) == route_of(table_rows[at].to)
  }
}

pub fn requests(edit tree: Tree, table_rows: [Row]) -> List<Request> {
  claim stand_for(result, table_rows, tree)

  var wanted = List<Request>()
  for row in table_rows {
    wanted.push(Request {
      row_number: row.number,
      from: tree.add_path(row.from),
      to: tree.add_path(row.to),
    })
  }

  wanted
}

// Each new folder, with the old one that gives it its permissions.
pub type Models = Map<Place, Place>

type Spot {
  before: Shape = :nothing,
  after: Shape = :nothing,
  destination: Place? = none,
  inode: Int? = none,
  stamp: Stamp? = none,
  is_pinned: Bool = false,  // What's here can't be moved away and put back, so it has to stay.
}

pub type Layout {
  pub readonly tree: Tree,
  spots: SideTable<Place, Spot>,
  found_accesses: Map<Place, Access>,
  requirements: Requirements,
  strays: Set<Place>,  // folders that a stopped run has left at paths that they don't fit
  half_made: Set<Place>,
  displaced: Set<Place>,
  homes: Map<Place, Place>,
  ties: Ties,
  pub readonly models: Models = Map(),
}
  claim @spots.items.size == @tree.routes.size
  claim are_items_bound(@spots.items)
  claim is_whole(@tree, @spots.items, 1)

// Each item has a destination of its own, and nothing else has one.
spec fn are_items_bound(spots: [Spot]) -> Bool {
  every at, spot in spots {
    match spot.destination {
      some(to) => spot.before is :item
        and Int(to) < spots.size
        and spots[Int(to)].after is :item
        and every other in 0..at { spots[other].destination != to }
      none => spot.before is not :item
    }
  }
}

// From the place numbered `first` on, whatever is there in the end is in a folder.
spec fn is_whole(tree: Tree, spots: [Spot], first: Int) -> Bool {
  spots.size == tree.routes.size and every place: Place {
    if first <= Int(place) < spots.size and spots[Int(place)].after is not :nothing {
      spots[Int(tree.parent(place))].after is :folder
    }
  }
}

// Whether the layout has a file at the row's old path, which is bound for its new one.
pub spec fn Layout.follows(self, row: Row) -> Bool {
  any place: Place {
    @tree.has(place)
      and @tree.route(place) == route_of(row.from)
      and @destination(place) is some(to)
      and @tree.route(to) == route_of(row.to)
  }
}

pub spec fn is_listed(table_rows: [Row], route: Route) -> Bool {
  any row in table_rows { route_of(row.from) == route }
}

// Whether each listed file is bound for its new path, and every other item for where it is.
pub spec fn Layout.is_for(self, table_rows: [Row]) -> Bool {
  (every row in table_rows { @follows(row) }) and every place: Place {
    if @has_item(place) and not is_listed(table_rows, @tree.route(place)) {
      @destination(place) == place
    }
  }
}

pub spec fn Layout.has_item(self, place: Place) -> Bool {
  @tree.has(place) and @before(place) is :item
}

// Whether the layout has just what was found.
pub spec fn Layout.matches(self, survey: Survey) -> Bool {
  (every place, _ in survey { @tree.has(place) }) and every place: Place {
    if @tree.has(place) {
      @before(place) == (survey.get(place)?.content.shape() else :nothing)
        and @inode(place) == survey.get(place)?.inode
    }
  }
}

// Whether each found folder's path requires its permissions, so only its like can replace it.
pub spec fn Layout.guards_folders_of(self, survey: Survey) -> Bool {
  every place, found in survey {
    if found.content is :folder(had) and had.acl is not :unknown {
      @requirement(place)?.access == had and every from, other in survey {
        if @suits(from, place) { other.content == found.content }
      }
    }
  }
}

pub fn Layout.before(self, place: Place) -> Shape { @spots[place].before }

pub fn Layout.after(self, place: Place) -> Shape { @spots[place].after }

pub fn Layout.inode(self, place: Place) -> Int? { @spots[place].inode }

pub fn Layout.stamp(self, place: Place) -> Stamp? { @spots[place].stamp }

// Whether there's a folder at `place` in the end, and none now.
pub fn Layout.is_new_folder(self, place: Place) -> Bool {
  @after(place) is :folder and @before(place) is not :folder
}

// Whether the folder that's now at `place` may be the one that's there in the end.
pub fn Layout.keeps_folder(self, place: Place) -> Bool {
  @before(place) is :folder and @after(place) is :folder and @may_move(place, place)
}

// Whether the old folder at `from` may become the new one at `to`.
pub fn Layout.may_move(self, from: Place, to: Place) -> Bool {
  if @spots[from].is_pinned or @spots[to].is_pinned { return from == to and @suits(from, to) }
  @suits(from, to) and (@ties.allow(from, to) or @home(from) == to)
}

// Whether the old folder at `from` has the permissions to end at `to`.
pub fn Layout.suits(self, from: Place, to: Place) -> Bool {
  claim if result and from != to and @requirement(to) is some(wanted) {
    wanted.access.acl is :unknown or @found_accesses.get(from) == wanted.access
  }

  required = @requirements.get(to) else return not (@half_made.has(from) or @displaced.has(from))
  if from == to { return not @strays.has(from) }
  @found_accesses.get(from) is some(access) and required.accepts(@inode(from), access)
}

// The permissions that a path has to have, whichever folder ends there.
pub fn Layout.requirement(self, place: Place) -> Requirement? { @requirements.get(place) }

// From here on, each new folder's path requires the permissions of its model.
pub fn Layout.set_models(edit self, take models: Models) {
  claim @adds_models_to(old self, @tree.routes.size)

  for place in root..@tree.end() {
    invariant @adds_models_to(old self, Int(place))

    if @is_new_folder(place) {
      @requirements[place] = Requirement {
        access: @found_access(models[place]),
        source: :keep_access,
      }
    }
  }

  @models = models
}

// Whether it's the earlier layout, with permissions for each new folder that's numbered below
// `end`.
pub spec fn Layout.adds_models_to(self, earlier: Layout, end: Int) -> Bool {
  identical(self, Layout { ..earlier, requirements: @requirements, models: @models })
    and every place: Place {
      if Int(place) < end and @tree.has(place) and @is_new_folder(place) {
        @requirement(place) is not none
      } else {
        @requirement(place) == earlier.requirement(place)
      }
    }
}

pub fn Layout.found_access(self, folder: Place) -> Access { @found_accesses[folder] }

// Whether every folder is either open to all or just like the root, and will be in the end.
pub fn Layout.has_no_inner_locks(self) -> Bool {
  top = @found_access(root)
  @found_accesses.all((_, access) => access.is_open() or access == top)
    and @requirements.all((_, required) => required.access.is_open() or required.access == top)
}

// If the folder at `place` may let in people whom its path's requirement shuts out, returns the
// required permissions. A recovery only sets those in the end.
pub fn Layout.stood_in_for(self, place: Place) -> Access? {
  required = try @requirements.get(place)
  if place == root or required.access.is_open() { return none }
  if required.is_unmet_by(@inode(place), @found_access(place)) { required.access } else { none }
}

// Where the folder that's now at `place` began, if this user couldn't make another like it.
pub fn Layout.home(self, place: Place) -> Place? { @homes.get(place) }

// Where the folder that's now at `place` has to go back to, whether or not that saves operations.
pub fn Layout.owed_to(self, place: Place) -> Place? {
  if @displaced.has(place) and @home(place) is some(home) and @may_move(place, home) {
    home
  } else {
    none
  }
}

// Where the hard link that's now at `place` began, if this is a recovery.
pub fn Layout.first_place_of_link(self, place: Place) -> Place? { @ties.first_places.get(place) }

// Where the item that's now at `place` has to end. Returns none if there's no item there.
pub fn Layout.destination(self, place: Place) -> Place? { @spots[place].destination }

// Refuses rows that don't name a file, or that leave no room for each other or for what stays.
pub fn Layout.of_requests(
  take tree: Tree,
  survey: Survey,
  wanted: [Request],
  operator: Operator,
) -> Layout {
  proved require every i in 0..wanted.size {
    every j in 0..i { wanted[j].from != wanted[i].from }
  }

  claim if succeeds { result.tree.routes == tree.routes and result.matches(survey) }

  claim if succeeds {
    every request in wanted {
      tree.has(request.from) and result.destination(request.from) == request.to
    }
  }

  claim if succeeds {
    every place, found in survey {
      if found.content.shape() is :item and every request in wanted { request.from != place } {
        result.destination(place) == place
      }
    }
  }

  claim if succeeds { result.guards_folders_of(survey) }

  var moves = Map<Place, Place>(), problems = List<Text>()
  for at, request in wanted {
    invariant every done in wanted[..at] { moves.get(done.from) == done.to }
    invariant every from, _ in moves {
      any done in wanted[..at] { done.from == from }
    }

    invariant if problems.is_empty() {
      every done in wanted[..at] { survey.get(done.from)?.content is some(:file) }
    }

    if obstacle_to(request, tree, survey) is some(obstacle) {
      problems.push(rows.problem(request.row_number, obstacle))
    }

    moves[request.from] = request.to
  }

  if not problems.is_empty() { fail Refusal { problems } }
  Layout.new(tree, survey, Goal { moves, requirements: requirements_in(survey) }, operator)
}

fn requirements_in(survey: Survey) -> Requirements {
  claim every place, found in survey {
    if found.content is :folder(access) { result.get(place)?.access == access }
  }

  var requirements = Requirements()
  for place, found in survey {
    if found.content is :folder(access) {
      requirements[place] = Requirement { access, source: :old_folder(found.inode, found.created) }
    }
  }

  requirements
}

fn accesses_in(survey: Survey) -> Map<Place, Access> {
  claim every place, access in result { survey.get(place)?.content == :folder(access) }

  var accesses = Map<Place, Access>()
  for place, found in survey {
    if found.content is :folder(access) { accesses[place] = access }
  }

  accesses
}

fn obstacle_to(request: Request, tree: Tree, survey: Survey) -> Text? {
  for end in [request.from, request.to] {
    var found = end
    while not survey.has(found) { found = tree.parent(found) }
    if survey[found].content is :mount {
      return "{quoted(tree.path(found))} is another file system"
    }
  }

  match survey.get(request.from)?.content {
    some(:file) => none
    none => "{quoted(tree.path(request.from))} doesn't exist"
    some(_) => "{quoted(tree.path(request.from))} is a folder, not a file"
  }
}

// The folders in the end are the goal's, and those above an item.
pub fn Layout.new(take tree: Tree, survey: Survey, goal: Goal, operator: Operator) -> Layout {
  claim if succeeds { result.tree.routes == tree.routes and result.matches(survey) }

  // Each item is bound for where the goal sends it, or else for where it is.
  claim if succeeds {
    every place, found in survey {
      if found.content.shape() is :item {
        result.destination(place) == (goal.moves.get(place) else place)
      }
    }
  }

  claim if succeeds {
    identical(result.requirements, goal.requirements)
      and every place, access in result.found_accesses {
        survey.get(place)?.content == :folder(access)
      }
  }

  var problems = List<Text>()
  var spots = place_items(tree, survey, goal, operator, edit problems)
  strays = strays_in(survey, goal, operator).union(goal.displaced)
  add_folders(tree, strays, edit spots, edit problems)
  if not problems.is_empty() { fail Refusal { problems } }
  homes = homes_in(survey, goal, operator)
  Layout {
    tree,
    spots,
    found_accesses: accesses_in(survey),
    requirements: goal.requirements,
    strays,
    half_made: goal.half_made,
    displaced: goal.displaced,
    homes,
    ties: goal.ties,
  }
}

// Whether a spot has what was found there, bound for where the goal sends it.
spec fn Spot.shows(self, place: Place, found: Found, goal: Goal) -> Bool {
  @before == found.content.shape()
    and @inode == found.inode
    and if @before is :item {
      @destination == (goal.moves.get(place) else place)
    } else {
      @destination is none
    }
}

spec fn Spot.is_blank(self) -> Bool {
  @before is :nothing and @inode is none and @destination is none
}

fn place_items(
  tree: Tree,
  survey: Survey,
  goal: Goal,
  operator: Operator,
  edit problems: List<Text>,
) -> SideTable<Place, Spot> {
  claim result.items.size == tree.routes.size
  claim every place, found in survey { tree.has(place) and result[place].shows(place, found, goal) }
  claim every place: Place {
    if tree.has(place) and not survey.has(place) { result[place].is_blank() }
  }

  claim if problems.is_empty() { are_items_bound(result.items) }

  var spots = tree.side_table(Spot {})
  for place in goal.folders {
    invariant spots.items.size == tree.routes.size and every spot in spots.items { spot.is_blank() }

    spots[place].after = :folder
  }

  for place, found in survey {
    invariant every other: Place {
      if tree.has(other) and (_rest.has(other) or not survey.has(other)) { spots[other].is_blank() }
    }

    // A second item that's bound for one place is noted as a problem.
    invariant if problems.is_empty() { are_items_bound(spots.items) }

    spots[place].before = found.content.shape()
    spots[place].inode = found.inode
    spots[place].stamp = found.stamp
    spots[place].is_pinned = goal.pins(place, found.content, operator)
    if found.content.shape() is not :item { continue }

    destination = goal.moves.get(place) else place
    spots[place].destination = destination
    if replace(edit spots[destination].after, :item) is not :nothing {
      problems.push("{quoted(tree.path(destination))} is taken by something that isn't being moved")
    }
  }

  spots
}

spec fn have_same_items(a: [Spot], b: [Spot]) -> Bool {
  a.size == b.size and every at in 0..a.size {
    a[at].before == b[at].before
      and a[at].inode == b[at].inode
      and a[at].destination == b[at].destination
  }
}

fn add_folders(
  tree: Tree,
  strays: Set<Place>,
  edit spots: SideTable<Place, Spot>,
  edit problems: List<Text>,
) {
  proved require spots.items.size == tree.routes.size
  proved require if problems.is_empty() { are_items_bound(spots.items) }
  claim have_same_items(spots.items, old spots.items) and is_whole(tree, spots.items, 1)
  claim if problems.is_empty() { are_items_bound(spots.items) }

  for place in reverse root..tree.end() {
    invariant is_whole(tree, spots.items, max(Int(place), 1))
    invariant if problems.is_empty() { are_items_bound(spots.items) }

    // A folder that isn't needed at its path in the end has nothing to be put back for.
    if spots[place].before is :folder and (spots[place].after is not :folder or strays.has(place)) {
      spots[place].is_pinned = false
    }

    if place != root and spots[place].after is :nothing { continue }

    parent = tree.parent(place)
    if place == root or spots[place].is_pinned { spots[parent].is_pinned = true }
    if replace(edit spots[parent].after, :folder) is :item {
      problems.push("{quoted(tree.path(parent))} would have to be both a file and a folder")
    }
  }
}

// Someone may have changed a folder since the run began, but it's the old one that would have to be
// made again.
fn Goal.pins(self, place: Place, content: Content, operator: Operator) -> Bool {
  @fixed.has(place)
    or content.is_irreplaceable(operator)
    or (content is :folder(_)
      and @requirements.get(place) is some(required)
      and required.pins(operator))
}

// A folder that doesn't meet its path's requirement has to make way, unless it can stand in. A
// half-made one can't, since new folders would inherit from it.
fn strays_in(survey: Survey, goal: Goal, operator: Operator) -> Set<Place> {
  var strays = Set<Place>()
  for place, required in goal.requirements {
    some(Found { content: :folder(access), inode, .. }) = survey.get(place) else continue
    if place == root or not required.is_unmet_by(inode, access) { continue }
    if goal.half_made.has(place) or not required.allows_stand_in(access, operator) {
      strays.add(place)
    }
  }

  strays
}

fn homes_in(survey: Survey, goal: Goal, operator: Operator) -> Map<Place, Place> {
  own_paths = requirement.own_paths(goal.requirements)
  Map.of_pairs(survey.filter_map((place, found) => {
    if found.content is not :folder(_) or not found.content.is_irreplaceable(operator) {
      return none
    }

    (place, try own_paths.get(try found.inode))
  }))
}

// Whether no row sends a file onto an unlisted item, into one, or onto a folder that holds one.
pub spec fn Layout.spares_unlisted(self, table_rows: [Row]) -> Bool {
  every row in table_rows {
    every place: Place {
      if @has_item(place) and not is_listed(table_rows, @tree.route(place)) {
        not overlap(route_of(row.to), @tree.route(place))
      }
    }
  }
}

spec fn overlap(a: Route, b: Route) -> Bool { a.is_prefix_of(b) or b.is_prefix_of(a) }

pub proof fn unlisted_are_spared(layout: Layout, table_rows: [Row]) {
  require layout.is_for(table_rows)
  claim layout.spares_unlisted(table_rows)

  prove every a: Place {
    every b: Place {
      if layout.has_item(a) and layout.has_item(b) and a != b {
        layout.destination(a) is some(end)
          and layout.destination(b) is some(other)
          and not overlap(layout.tree.route(end), layout.tree.route(other))
      }
    }
  } by {
    ends_are_apart(layout, a, b)
  }
}

// No two items are bound for one path, and none for a path inside another's.
pub proof fn ends_are_apart(layout: Layout, a: Place, b: Place) {
  require layout.has_item(a), layout.has_item(b), a != b
  claim layout.destination(a) is some(end)
    and layout.destination(b) is some(other)
    and not layout.tree.route(end).is_prefix_of(layout.tree.route(other))

  if layout.destination(a) is some(end) and layout.destination(b) is some(other) {
    only_folders_hold(layout, end, other)
  }
}

proof fn only_folders_hold(layout: Layout, above: Place, place: Place) {
  require layout.tree.has(above), layout.tree.has(place), layout.after(place) is not :nothing
  claim if layout.tree.route(above).is_prefix_of(layout.tree.route(place)) {
    above == place or layout.after(above) is :folder
  }

  decreases Int(place)

  tree.places_differ(layout.tree, above, place)
  if place != root { only_folders_hold(layout, above, layout.tree.parent(place)) }
}
