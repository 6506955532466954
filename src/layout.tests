import random
import ./samples { layout_of }

// The paths that exist in the end, with a slash after each folder, or else the problems.
fn outcome(words: Str) -> Text {
  made = layout_of(words) catch refusal { return refusal.problems.join("; ") }
  var paths = List<Text>()
  for place in Place(1)..made.tree.end() {
    match made.after(place) {
      :nothing => {}
      :item => paths.push(made.tree.path(place))
      :folder => paths.push("{made.tree.path(place)}/")
    }
  }

  paths.sorted().join(" ")
}

test outcome {
  ""            => ""
  "a/x>b/x c/y" => "b/ b/x c/ c/y"
  "a>b b>a c>c" => "a b c"
  "a>a/a"       => "a/ a/a"
  "a/a>a"       => "a"
  "a>b b"       => `"b" is taken by something that isn't being moved`
  "a>b/x b"     => `"b" would have to be both a file and a folder`
  "a>b b/x"     => `"b" would have to be both a file and a folder`
  "a>c b>c/x/y" => `"c" would have to be both a file and a folder`
}

// By the spec alone: no two files may end at one path, or one inside the other.
fn is_possible(ends: [Text]) -> Bool {
  for i, end in ends {
    for j, other in ends {
      if i != j and "{other}/".starts_with("{end}/") { return false }
    }
  }

  true
}

test "a table is refused just if its files would have no room" (seed: u32) {
  var rng = random.new(seed)
  for _ in 0..20 {
    var words = samples.random_files(edit rng).words().map(word => Text(word))
    if words.is_empty() { continue }

    // One file stays after all, or else is sent onto, into or above a path of another.
    at = rng.below(words.size)
    from = Text(words[at].cut('>').0)
    paths = words[rng.below(words.size)].split('>').list()
    other = paths[rng.below(paths.size)]
    words[at] = match rng.below(4) {
      0 => from
      1 => "{from}>{other}"
      2 => "{from}>{other}/x"
      else => "{from}>{other.cut_last('/').0}"
    }

    files = words.join(" ")
    ends = words.map(word => Text(word.cut('>').1 else word))
    if is_possible(ends) { expect layout_of(files) succeeds } else { expect layout_of(files) fails }
  }
}
