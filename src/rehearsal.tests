import ./samples { layout_of }

// Operations are written as `+folder`, `-folder` and `from>to`.
fn accepts(files: Str, written: Str) -> Bool {
  var planned = List<Operation>()
  for word in written.words() {
    planned.push(match word.cut('>') {
      (from, some(to)) => :move_item(from, to)
      else => if word.starts_with("+") {
        :make_folder(word[1..], none)
      } else {
        :remove_folder(word[1..])
      }
    })
  }

  goes_well(layout_of(files), planned)
}

test "right plans are accepted" {
  expect accepts("a/x>b/x", "a>b")
  expect accepts("a/x>b/x", "+b a/x>b/x -a")
  expect accepts("a>b b>a", "a>t b>a t>b")
}

test "an operation that the system would refuse is caught" {
  expect not accepts("a>b b>c", "a>b b>c")
  expect not accepts("a/x>b/x", "a/x>b/x +b -a")
  expect not accepts("a/x>b/x", "+b -a a/x>b/x")
  expect not accepts("a/x>a/b/x", "a>a/b")
  expect not accepts("a>b c", "a>c/a c/a>b")
  expect not accepts("a>b", "-a +b")
  expect not accepts("a/x", "+a")
}

test "a wrong end is caught" {
  expect not accepts("a>b b>a", "")
  expect not accepts("a>c b>d", "a>d b>c")
  expect not accepts("a/x>b/x a/y", "a>b")
  expect not accepts("a/x>b/x", "+b a/x>b/x")
  expect not accepts("a>b", "a>b +c")
}
