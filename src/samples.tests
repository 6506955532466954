// Builds layouts for tests, with no disk.
import random
import ./access { Access, Mode, Operator }
import ./layout { Found, Layout, Request, Survey }
import ./rows
import ./tree { Tree, root }

pub const ordinary = Access { mode: 0o755, user: 0, group: 0, acl: :absent }

// Each word is a file: `old>new` if it's listed, and just its path if it isn't. The folders in
// `private` have `mode`, and not the same as the rest.
pub fn layout_of(words: Str, private: Str = "", mode: Mode = 0o700) -> Layout {
  folders = Map.of(private.words().list(), path => (Text(path), Access { ..ordinary, mode }))
  layout_and_rows(words, folders).0
}

// The same, with any permissions for some of the folders. The root's path is empty.
pub fn layout_and_rows(words: Str, folders: Map<Text, Access>) -> (Layout, List<Request>) {
  var paths = Tree.new(), survey = Survey(), listing = ""
  survey[root] = Found { content: :folder(ordinary), inode: none }
  for word in words.words() {
    (from, listed) = word.cut('>')
    if listed is some(to) { listing.add("{from}\t{to}\n") }

    var place = paths.add_path(from)
    survey[place] = Found { content: :file, inode: none }
    while place != root {
      place = paths.parent(place)
      survey[place] = Found { content: :folder(ordinary), inode: none }
    }
  }

  for path, access in folders {
    survey[if path.is_empty() { root } else { paths.add_path(path) }].content = :folder(access)
  }

  wanted = layout.requests(edit paths, rows.parse(listing, :lines))
  (Layout.of_requests(paths, survey, wanted, Operator { user: 0, groups: [] }), wanted)
}

// The folders that these files begin in.
pub fn folders_of(words: Str) -> List<Text> {
  var folders = Set<Text>()
  for word in words.words() {
    path = word.cut('>').0
    for at, byte in path.bytes {
      if byte == '/' { folders.add(path[..at]) }
    }
  }

  folders.keys()
}

// Makes up permissions for the root and each of those folders, of so few kinds that many are equal.
pub fn random_accesses(words: Str, edit rng: random.Rng) -> Map<Text, Access> {
  few = List.filled_by(1 + rng.below(4), _ => Access {
    mode: [0o755, 0o711, 0o2775, 0o700, 0o750, 0o754][rng.below(6)],
    user: rng.below(2),
    group: rng.below(2),
    acl: if rng.below(8) == 0 { :present(1) } else { :absent },
  })

  Map.of(folders_of(words) + [""], path => (path, few[rng.below(few.size)]))
}

// Five files leave a folder together, and one stays.
pub fn manuals_to(folder: Str) -> Text {
  List.filled_by(5, i => "manuals/{i + 1}>{folder}/{i + 1} ").join("") + "manuals/keep"
}

// Makes up files for `layout_of`, in groups that share an old folder and a new one. There are so
// few names that nesting, rings and files that take the names of folders are all common.
pub fn random_files(edit rng: random.Rng) -> Text {
  var old_paths = List<Text>(), new_paths = List<Text>(), words = List<Text>()
  for _ in 0..1 + rng.below(7) {
    old_folder = random_folder(edit rng)
    new_folder = if rng.below(4) == 0 { old_folder } else { random_folder(edit rng) }
    for _ in 0..1 + rng.below(6) {
      below = if rng.below(3) == 0 { random_folder(edit rng) } else { "" }
      name = random_name(edit rng)
      from = old_folder + below + name
      to = new_folder + below + if rng.below(5) == 0 { random_name(edit rng) } else { name }
      if not has_room(old_paths, from) or not has_room(new_paths, to) { continue }

      words.push(if from == to and rng.below(4) != 0 { from } else { "{from}>{to}" })
      old_paths.push(from)
      new_paths.push(to)
    }
  }

  words.join(" ")
}

// The same, with more files that follow some of them, so that many folders are worth moving whole
// despite their exceptions.
pub fn random_crowds(edit rng: random.Rng) -> Text {
  files = random_files(edit rng)
  var more = copy files
  for at, word in files.words().list() {
    (from, some(to)) = word.cut('>') else continue
    if rng.below(5) != 0 { continue }
    for i in 0..6 {
      more.add(" {beside(from, "{at}-{i}")}>{beside(to, "{at}-{i}")}")
    }
  }

  more
}

// Gives each file a row, so that the journal has it wherever it is.
pub fn all_listed(files: Str) -> List<Text> {
  files.words().map(word => if word.has('>') { Text(word) } else { "{word}>{word}" })
}

// Whether the paths are the same, or one is inside the other.
pub fn overlap(a: Str, b: Str) -> Bool { "{a}/".starts_with("{b}/") or b.starts_with("{a}/") }

fn beside(path: Str, name: Str) -> Text {
  if path.cut_last('/') is (folder, some(_)) { "{folder}/{name}" } else { name }
}

fn random_folder(edit rng: random.Rng) -> Text {
  var path = ""
  for _ in 0..[0, 1, 1, 1, 1, 2, 2, 3][rng.below(8)] {
    path.add("{["a", "b", "c"][rng.below(3)]}/")
  }

  path
}

fn random_name(edit rng: random.Rng) -> Text { ["a", "b", "1", "2", "3", "4", "5"][rng.below(7)] }

fn has_room(taken: [Text], path: Str) -> Bool {
  not taken.any(other => "{other}/".starts_with("{path}/") or path.starts_with("{other}/"))
}
