import ./samples { layout_of }

// The paths that exist in the end, with a slash after each folder, or else the problems.
fn outcome(words: Str) -> Text {
  made = layout_of(words) catch refusal { return refusal.problems.join("; ") }
  var paths = List<Text>()
  for place in Place(1)..made.tree.end() {
    match made.after(place) {
      :nothing => {}
      :item => paths.push(made.tree.path(place))
      :folder => paths.push("{made.tree.path(place)}/")
    }
  }

  paths.sorted().join(" ")
}

test outcome {
  ""            => ""
  "a/x>b/x c/y" => "b/ b/x c/ c/y"
  "a>b b>a c>c" => "a b c"
  "a>a/a"       => "a/ a/a"
  "a/a>a"       => "a"
  "a>b b"       => `"b" is taken by something that isn't being moved`
  "a>b/x b"     => `"b" would have to be both a file and a folder`
  "a>b b/x"     => `"b" would have to be both a file and a folder`
  "a>c b>c/x/y" => `"c" would have to be both a file and a folder`
}
