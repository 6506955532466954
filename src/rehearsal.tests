import ./samples { layout_of, ordinary }

// Operations are written as `+folder`, `-folder` and `from>to`. With `*folder`, it's made with the
// permissions that all folders have here, except those in `private`.
fn accepts(files: Str, written: Str, private: Str = "") -> Bool {
  var planned = List<Operation>()
  for word in written.words() {
    planned.push(match word.cut('>') {
      (from, some(to)) => :move_item(from, to)
      else => if word.starts_with("+") {
        :make_folder(word[1..], none)
      } else if word.starts_with("*") {
        :make_folder(word[1..], ordinary)
      } else {
        :remove_folder(word[1..])
      }
    })
  }

  goes_well(layout_of(files, private), planned)
}

test "right plans are accepted" {
  expect accepts("a/x>b/x", "a>b")
  expect accepts("a/x>b/x", "+b a/x>b/x -a")
  expect accepts("a>b b>a", "a>t b>a t>b")
}

test "an operation that the system would refuse is caught" {
  expect not accepts("a>b b>c", "a>b b>c")
  expect not accepts("a/x>b/x", "a/x>b/x +b -a")
  expect not accepts("a/x>b/x", "+b -a a/x>b/x")
  expect not accepts("a/x>a/b/x", "a>a/b")
  expect not accepts("a>b c", "a>c/a c/a>b")
  expect not accepts("a>b", "-a +b")
  expect not accepts("a/x", "+a")
}

test "a wrong end is caught" {
  expect not accepts("a>b b>a", "")
  expect not accepts("a>c b>d", "a>d b>c")
  expect not accepts("a/x>b/x a/y", "a>b")
  expect not accepts("a/x>b/x", "+b a/x>b/x")
  expect not accepts("a>b", "a>b +c")
}

test "a folder that would end with other permissions than its path had is caught" {
  remade = "a/x>b/x a/y"
  expect accepts(remade, "a>b *a b/y>a/y")
  expect not accepts(remade, "a>b +a b/y>a/y")
  expect not accepts(remade, "a>b *a b/y>a/y", private: "a")
  expect not accepts(remade, "+t a/y>t/y a>b t>a")

  swapped = "a/x>b/x b/y>a/y"
  expect accepts(swapped, "a>t b>a t>b") and accepts(swapped, "a>t b>a t>b", private: "a b")
  expect not accepts(swapped, "a>t b>a t>b", private: "a")
}
