import random
import ./plan { Plan }
import ./plain_rules { Folders }
import ./samples { ordinary }

// As `new=old`, in order of the new folders' paths.
fn chosen_among(files: Str, folders: Folders) -> Text {
  (made, wanted) = samples.layout_and_rows(files, folders)
  pairs =
    choose(made, wanted).map((folder, model) => (made.tree.path(folder), made.tree.path(model)))
  pairs.sorted().map(((folder, model)) => "{folder}={model}").join(" ")
}

// Each word of `modes` is a folder's path, a colon and its mode. The others have 755.
fn chosen(files: Str, modes: Str) -> Text {
  chosen_among(files, Map.of(modes.words().list(), word => {
    (path, some(digits)) = word.cut(':') else panic("no mode")
    (Text(path), Access { ..ordinary, mode: digits.parse_digits(8) else panic("not a mode") })
  }))
}

test "a new folder first takes a lock that all its files were behind, the outermost first" {
  expect chosen("a/b/c/1>x/y/z/1", "a:750 a/b:700") == "x=a x/y=a/b x/y/z=a/b/c"
  expect chosen("a/b/c/1>x/1", "a:700 a/b:700") == "x=a"
  expect chosen("a/b/1>x/1 c/d/2>x/2", "a:750 a/b:700 c:700 c/d:750") == "x=a"
  expect chosen("c/d/2>x/2 a/b/1>x/1", "a:750 a/b:700 c:700 c/d:750") == "x=c"
}

test "it doesn't take one that it's behind already, even the root's or an equal one" {
  expect chosen("a/b/1>x/1", ":750 a:750") == "x=a/b"
  expect chosen("a/b/1>c/x/1 c/2", "a:700 c:700") == "c/x=a/b"
}

test "then it's like the folders that held more than half of its files" {
  expect chosen("a/1>x/1 b/2>x/2 c/3>x/y/3", "b:775 c:775") == "x=b x/y=c"
  expect chosen("a/1>x/1 b/2>x/2", "a:777 b:775") == "x="
  expect chosen("a/1>c/x/1 a/2>c/x/2 c/3", "a:700 c:700") == "c/x=a"
}

test "if that would lock some files in, it's like the folder above" {
  expect chosen("a/1>x/a/1 a/2>x/a/2 b/3>x/3", "a:700") == "x= x/a=a"
  expect chosen("a/1>b/x/y/1 a/2>b/x/y/2 b/3>b/x/y/3", "a:700") == "b/x=b b/x/y=b"
}

test "the choice is that of the plain rules" (seed: u32) {
  var rng = random.new(seed)
  for _ in 0..20 {
    files = samples.random_files(edit rng)
    folders = samples.random_accesses(files, edit rng)
    like = plain_rules.models(plain_rules.moves_in(files), folders)
    expect chosen_among(files, folders) == like.map((folder, model) => "{folder}={model}").join(" ")
  }
}

fn operations_of(made: Layout) -> List<Text> {
  Plan.new(made).operations.map(operation => operation.describe())
}

test "where all folders are alike, the option changes no operation" (seed: u32) {
  var rng = random.new(seed)
  for _ in 0..20 {
    files = samples.random_crowds(edit rng)
    access = Access { ..ordinary, mode: [0o755, 0o700][rng.below(2)] }
    folders = Map.of(samples.folders_of(files) + [""], path => (path, access))
    (made, wanted) = samples.layout_and_rows(files, folders)
    var kept = copy made
    keep_access(edit kept, wanted, Operator { user: 0, groups: [] })
    expect operations_of(kept) == operations_of(made)
  }
}
