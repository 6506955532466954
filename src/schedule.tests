import ./operations
import ./samples { layout_of }

// The operations when the folders in `pairs`, written as `old>new`, are the only ones with
// partners.
fn ordered(files: Str, pairs: Str) -> Text {
  made = layout_of(files)
  var paths = copy made.tree, chosen = Pairing.empty(made)
  chosen.set_partner(root, root)
  for pair in pairs.words() {
    (from, some(to)) = pair.cut('>') else panic("expected old>new")
    chosen.set_partner(paths.add_path(from), paths.add_path(to))
  }

  spelled = operations.spell_out(made, chosen, order(made, chosen).steps)
  spelled
    .map(each_one => each_one.describe())
    .join(", ")
    .replace("\"", "")
    .replace(".regroup-parked-", "~")
}

test "a folder is made before it's filled, and removed once it's empty" {
  expect ordered("a/x>b/c/x", "")
    == "make folder b, make folder b/c, move a/x to b/c/x, remove folder a"
}

test "a name is vacated before it's taken" {
  expect ordered("a>b b>c c>d", "") == "move c to d, move b to c, move a to b"
}

test "a ring of any length parks one entry" {
  expect ordered("a>b b>c c>a", "") == "park a as ~1, move c to a, move b to c, move ~1 to b"
}

test "a parking name is one that no file has or will have" {
  expect ordered("a>b b>a .regroup-parked-1 c>.regroup-parked-2", "").starts_with("park a as ~3")
}

test "a file and a folder can take each other's names" {
  expect ordered("a>a/x", "") == "park a as ~1, make folder a, move ~1 to a/x"
  expect ordered("a/x>a", "") == "park a as ~1, move ~1/x to a, remove folder ~1"
}

test "an exception is pulled out before its folder moves, unless it needs the folder's name" {
  expect ordered("a/x>b/x a/y>y", "a>b") == "move a/y to y, move folder a to b"
  expect ordered("a/x>b/x a/y", "a>b") == "move folder a to b, make folder a, move b/y to a/y"
}

test "a folder can move below its own name, or take its parent's" {
  expect ordered("a/x>a/v1/x", "a>a/v1") == "park a as ~1, make folder a, move folder ~1 to a/v1"
  expect ordered("a/a/x>a/x", "a/a>a") == "park a as ~1, move folder ~1/a to a, remove folder ~1"
}

test "a folder leaves its parent before the parent moves into it" {
  expect ordered("a/x>c/a/x a/b/y>c/y", "a>c/a a/b>c")
    == "move folder a/b to c, move folder a to c/a"
}
