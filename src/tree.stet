// A set of paths below the root, each with a number. It says nothing about what's on the disk.

// A path. Every place has a higher number than its parent, so counting up visits parents first.
pub type Place = index of Tree.nodes

// One part of a path. Equal names have equal numbers.
pub type Name = index of Tree.spellings

pub const root = Place(0)

type Node { parent: Place, name: Name, has_children: Bool = false }

pub type Tree {
  nodes: List<Node>,
  children: Map<(Place, Name), Place>,
  spellings: List<Text>,
  names: Map<Text, Name>,
}

pub fn Tree.new() -> Tree {
  Tree {
    nodes: [Node { parent: root, name: Name(0) }],
    children: Map(),
    spellings: [""],
    names: Map(),
  }
}

// One more than the last place, as in `for place in root..tree.end()`.
pub fn Tree.end(self) -> Place { Place(@nodes.size) }

// The root is its own parent.
pub fn Tree.parent(self, place: Place) -> Place { @nodes[place].parent }

pub fn Tree.name(self, place: Place) -> Name { @nodes[place].name }

pub fn Tree.spelling(self, name: Name) -> Str { @spellings[name] }

pub fn Tree.has_name(self, spelling: Str) -> Bool { @names.has(spelling) }

pub fn Tree.has_children(self, place: Place) -> Bool { @nodes[place].has_children }

pub fn Tree.child(self, parent: Place, name: Name) -> Place? { @children.get((parent, name)) }

pub fn Tree.path(self, place: Place) -> Text {
  var parts = List<Str>(), at = place
  while at != root {
    parts.push(@spelling(@name(at)))
    at = @parent(at)
  }

  parts.reverse()
  parts.join("/")
}

// Returns a table with the same value for every place.
pub fn Tree.side_table<T: Copy + Owned>(self, value: T) -> SideTable<Place, T> {
  SideTable<Place, T>.filled(@nodes, value)
}

// Returns the place of a name in a folder, and adds it if it's new.
pub fn Tree.add(edit self, parent: Place, spelling: Str) -> Place {
  name = @names.get_or_insert(spelling, Name(@spellings.size))
  if Int(name) == @spellings.size { @spellings.push(spelling) }

  place = @children.get_or_insert((parent, name), Place(@nodes.size))
  if place == @end() {
    @nodes.push(Node { parent, name })
    @nodes[parent].has_children = true
  }

  place
}

pub fn Tree.add_path(edit self, path: Str) -> Place {
  var place = root
  for spelling in path.split('/') { place = @add(place, spelling) }
  place
}

test "a path has one place, which comes after its parent's" {
  var tree = Tree.new()
  deep = tree.add_path("a/b/a")
  top = tree.add_path("a")
  expect tree.add_path("a/b/a") == deep and tree.path(deep) == "a/b/a" and tree.path(root) == ""
  expect tree.parent(tree.parent(deep)) == top and top < deep
  expect tree.name(deep) == tree.name(top) and tree.child(root, tree.name(deep)) == top
  expect tree.has_children(top) and not tree.has_children(deep)
}
