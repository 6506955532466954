// A set of paths below the root, each with a number. It says nothing about what's on the disk.

// A path. Every place has a higher number than its parent, so counting up visits parents first.
pub type Place = index of Tree.nodes

// One part of a path. Equal names have equal numbers.
pub type Name = index of Tree.spellings

pub const root = Place(0)

type Node { parent: Place, name: Name, has_children: Bool = false }

pub type Tree {
  nodes: List<Node>,
  children: Map<(Place, Name), Place>,
  spellings: List<Text>,
  names: Map<Text, Name>,
  pub readonly routes: ProofOnly<List<Route>>,  // for each place
}
  claim @routes.size == @nodes.size > 0 and @routes[0].is_empty() and @nodes[0].parent == root
  claim @spellings.size > 0
  claim every at in 1..@nodes.size {
    node = @nodes[at]
    Int(node.parent) < at
      and Int(node.name) < @spellings.size
      and @routes[at] == @routes[Int(node.parent)] + [@spellings[node.name].bytes]
      and @children.get((node.parent, node.name)) is some(place)
      and Int(place) == at
      and @names.get(@spellings[node.name]) == node.name
  }
  claim every key, place in @children {
    0 < Int(place) < @nodes.size and @nodes[place].parent == key.0 and @nodes[place].name == key.1
  }
  claim every spelling, name in @names {
    Int(name) < @spellings.size and @spellings[name] == spelling
  }

// Claims speak of a path as the names that lead to it from the root.
pub type Route = [[u8]]

pub spec fn route_of(path: Str) -> Route { path.parts('/') }

pub proof fn routes_differ(a: Str, b: Str) {
  claim if route_of(a) == route_of(b) { a == b }
}

pub spec fn Tree.has(self, place: Place) -> Bool { Int(place) < @routes.size }

pub spec fn Tree.route(self, place: Place) -> Route { @routes.get(Int(place)) else [] }

// Whether every place of the earlier tree still stands for the same path.
pub spec fn Tree.extends(self, earlier: Tree) -> Bool { earlier.routes.is_prefix_of(@routes) }

// A path has only one place.
pub proof fn places_differ(tree: Tree, a: Place, b: Place) {
  require tree.has(a), tree.has(b)
  claim if tree.route(a) == tree.route(b) { a == b }
  decreases Int(a)

  if a != root and b != root and tree.route(a) == tree.route(b) {
    places_differ(tree, tree.parent(a), tree.parent(b))
  }
}

pub fn Tree.new() -> Tree {
  Tree {
    nodes: [Node { parent: root, name: Name(0) }],
    children: Map(),
    spellings: [""],
    names: Map(),
    routes: proof_only([[]]),
  }
}

// One more than the last place, as in `for place in root..tree.end()`.
pub fn Tree.end(self) -> Place { Place(@nodes.size) }

// The root is its own parent.
pub fn Tree.parent(self, place: Place) -> Place { @nodes[place].parent }

pub fn Tree.name(self, place: Place) -> Name { @nodes[place].name }

pub fn Tree.spelling(self, name: Name) -> Str { @spellings[name] }

pub fn Tree.has_name(self, spelling: Str) -> Bool { @names.has(spelling) }

pub fn Tree.has_children(self, place: Place) -> Bool { @nodes[place].has_children }

pub fn Tree.child(self, parent: Place, name: Name) -> Place? { @children.get((parent, name)) }

pub fn Tree.find(self, path: Str) -> Place? {
  var place = root
  for spelling in path.split('/') { place = try @child(place, try @names.get(spelling)) }
  place
}

pub fn Tree.path(self, place: Place) -> Text {
  var parts = List<Str>(), at = place
  while at != root {
    parts.push(@spelling(@name(at)))
    at = @parent(at)
  }

  parts.reverse()
  parts.join("/")
}

// It stops at a place that's in the set already, whose ancestors are taken to be there too.
pub fn Tree.add_with_ancestors(self, place: Place, edit places: Set<Place>) {
  var at = place
  while places.add(at) { at = @parent(at) }
}

// Returns a table with the same value for every place.
pub fn Tree.side_table<T: Copy + Owned>(self, value: T) -> SideTable<Place, T> {
  SideTable<Place, T>.filled(@nodes, value)
}

// Returns the place of a name in a folder, and adds it if it's new.
pub fn Tree.add(edit self, parent: Place, spelling: Str) -> Place {
  require parent < @end()
  claim @extends(old self) and @has(result)
  claim @route(result) == @route(parent) + [spelling.bytes]
  claim @routes.size == max(old @routes.size, Int(result) + 1)

  name = @names.get_or_insert(spelling, Name(@spellings.size))
  if Int(name) == @spellings.size { @spellings.push(spelling) }

  place = @children.get_or_insert((parent, name), Place(@nodes.size))
  if Int(place) == @nodes.size {
    @nodes.push(Node { parent, name })
    @nodes[parent].has_children = true
    @routes = proof_only(@routes + [@routes[Int(parent)] + [spelling.bytes]])
  }

  place
}

pub fn Tree.add_path(edit self, path: Str) -> Place {
  claim @extends(old self) and @has(result) and @route(result) == route_of(path)

  var place = root
  for spelling in path.split('/') {
    // The names so far lead to `place`, and the rest lead on from there.
    invariant @route(place) + _rest.remaining() == route_of(path)

    place = @add(place, spelling)
  }

  place
}

test "a path has one place, which comes after its parent's" {
  var tree = Tree.new()
  deep = tree.add_path("a/b/a")
  top = tree.add_path("a")
  expect tree.add_path("a/b/a") == deep and tree.path(deep) == "a/b/a" and tree.path(root) == ""
  expect tree.parent(tree.parent(deep)) == top and top < deep
  expect tree.name(deep) == tree.name(top) and tree.child(root, tree.name(deep)) == top
  expect tree.find("a/b/a") == deep and tree.find("a/a") is none and tree.find("c") is none
  expect tree.has_children(top) and not tree.has_children(deep)
}
