import random
import ./exposure
import ./samples { layout_of }

fn listed(files: Str, private: Str = "") -> Text {
  described = Plan.new(layout_of(files, private)).operations.map(operation => operation.describe())
  described.join(", ").replace("\"", "").replace(".regroup-parked-", "~")
}

// Files named `first` up to `end`, which go from one folder to another.
fn group(from: Str, to: Str, first: Int, end: Int) -> Text {
  List.filled_by(end - first, i => "{from}/{first + i}>{to}/{first + i} ").join("")
}

test "a renamed tree takes one operation" {
  expect listed("a/1>z/1 a/b/1>z/b/1 a/b/c/1>z/b/c/1") == "move folder a to z"
  expect listed("a/b/c/1>z/b/c/1 a/d/1>z/d/1") == "move folder a to z"
}

test "a table that changes nothing takes none" { expect listed("a/1>a/1 b") == "" }

test "a folder follows most of its files" {
  expect listed(group("a", "b", 0, 3) + "a/9>c/9 c/8") == "move a/9 to c/9, move folder a to b"
  expect listed("a/1>b/1 a/2 a/3 a/4") == "make folder b, move a/1 to b/1"
}

test "a file that isn't listed is put back" {
  expect listed(group("a", "b", 0, 4) + "a/9")
    == "move folder a to b, make folder a, move b/9 to a/9"
}

test "of two folders that merge, the larger one moves" {
  expect listed(group("a", "c", 0, 1) + group("b", "c", 1, 4))
    == "move a/0 to b/0, remove folder a, move folder b to c"
}

test "a folder settles for its second choice if that keeps more together in all" {
  moves = listed(group("a", "x", 0, 10) + group("a", "y", 10, 19) + group("b", "x", 20, 29))
  expect moves.contains("move folder a to y") and moves.contains("move folder b to x")
}

test "two folders trade places" {
  expect listed(group("a", "b", 0, 2) + group("b", "a", 2, 4))
    == "park a as ~1, move folder b to a, move folder ~1 to b"
}

test "a move that only breaks even isn't made, even beside one that pays" {
  paying = "p/1>q/1 "
  expect listed(paying + "a/1>b/1 b/2>a/2 b/3>a/3")
    == "move a/1 to b/1, move b/2 to a/2, move b/3 to a/3, move folder p to q"
  expect listed(paying + "a/1>a/v/1 a/2>a/v/2")
    == "make folder a/v, move a/1 to a/v/1, move a/2 to a/v/2, move folder p to q"
}

test "a ring through many folders doesn't cost them all their moves" {
  // Each folder keeps two files, and passes three on to other folders, which ties them in rings.
  var files = ""
  for folder in 0..40 {
    files.add("d{folder}/kept>n/{folder}/kept d{folder}/also>n/{folder}/also ")
    for name in 0..3 {
      files.add("d{folder}/{name}>n/{(folder + 1 + name) % 40}/{name} ")
    }
  }

  planned = Plan.new(layout_of(files))
  expect planned.operations.count(operation => operation is :move_folder(_, _)) >= 35
}

test "the root never moves" {
  expect listed("1>a/1 2>a/2") == "make folder a, move 1 to a/1, move 2 to a/2"
  expect listed("a/1>1 a/2>2") == "move a/1 to 1, move a/2 to 2, remove folder a"
}

test "a folder moves whole into or out of a private one, if it has no exceptions" {
  expect listed(group("hr/m", "public/m", 1, 6) + "hr/x public/x", private: "hr")
    == "move folder hr/m to public/m"
  expect listed(group("public/m", "hr/m", 1, 6) + "hr/x public/x", private: "hr")
    == "move folder public/m to hr/m"
}

fn folder_moves(files: Str, private: Str) -> Text {
  listed(files, private)
    .split_text(", ")
    .filter_map(step => step.strip_prefix("move folder "))
    .join(", ")
}

test "a folder still moves whole if its exceptions are no easier to reach on the way" {
  expect folder_moves(group("hr/a", "hr/b", 0, 5) + "hr/a/pay", "hr") == "hr/a to hr/b"
  expect folder_moves(group("hr", "staff", 0, 5) + "hr/pay", "hr") == "hr to staff"
  expect folder_moves(group("m", "hr/m", 0, 5) + "m/index hr/pay", "hr") == "m to hr/m"
  expect folder_moves(group("hr/m", "m", 0, 5) + "hr/m/ad>ad index>m/index hr/pay", "hr")
    == "hr/m to m"
}

test "a private file only holds back the folders that would expose it" {
  files = group("hr/m", "m", 0, 5)
    + group("hr/m/a/b", "m/a/b", 0, 5)
    + "hr/m/a/b/pay "
    + group("hr/m/a/c", "m/a/c", 0, 5)
    + group("x", "y", 0, 5)
    + "x/stays"
  expect folder_moves(files, "hr") == "hr/m/a/c to m/a/c, x to y"
}

test "a private file isn't carried in a folder that's to be removed, or that has just been made" {
  expect folder_moves(group("hr/m", "m", 0, 5) + "hr/m/old/pay>hr/pay", "hr") == ""
  expect folder_moves(group("m", "hr/m", 0, 5) + "hr/pay>hr/m/new/pay", "hr") == ""
}

test "no move is withdrawn for privacy if the folders are all alike, or all open to all" (
  seed: u32,
) {
  var rng = random.new(seed)
  for _ in 0..20 {
    files = samples.random_crowds(edit rng)
    all = samples.folders_of(files)
    expect listed(files, private: all.join(" ")) == listed(files)

    open =
      layout_of(files, all.filter(_ => rng.below(2) == 0).join(" "), [0o711, 0o777][rng.below(2)])
    expect exposure.risky_folders(open, matching.propose(open)).is_empty()
  }
}

// A plan that fails its rehearsal panics.
test "every table has a plan, which moves folders only if it's shorter for it" (seed: u32) {
  var rng = random.new(seed)
  for _ in 0..20 {
    planned = Plan.new(layout_of(samples.random_files(edit rng)))
    moves_folders = planned.operations.any(operation => operation is :move_folder(_, _))
    expect planned.operations.size + Int(moves_folders) <= planned.operations_singly
  }
}
