// Builds layouts for tests, with no disk.
import ./layout { Layout, Survey }
import ./rows
import ./tree { Tree, root }

// Each word is a file: `old>new` if it's listed, and just its path if it isn't.
pub fn layout_of(words: Str) -> Layout {
  var paths = Tree.new(), survey = Survey(), listing = ""
  survey[root] = :folder
  for word in words.words() {
    (from, listed) = word.cut('>')
    if listed is some(to) { listing.add("{from}\t{to}\n") }

    var place = paths.add_path(from)
    survey[place] = :file
    while place != root {
      place = paths.parent(place)
      survey[place] = :folder
    }
  }

  wanted = layout.requests(edit paths, rows.parse(listing, :lines))
  Layout.of_requests(paths, survey, wanted)
}
