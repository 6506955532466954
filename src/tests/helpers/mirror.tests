// A slow model of a mirror that repeats a record. It shares nothing with the program.

// Does what the backup's keepers would, to a copy of what `on_disk` found. Each line has to be
// possible in its turn.
pub fn replayed(before: [Text], lines: Str) -> List<Text> {
  var mirror = copy before
  for line in lines.lines() {
    match line.split('"').list() {
      ["make folder ", path, ""] => {
        expect has_room_for(mirror, path)
        mirror.push("{path}/")
      }
      ["remove folder ", path, ""] => {
        expect mirror.filter(entry => entry.starts_with("{path}/")) == ["{path}/"]
        mirror.retain(entry => entry != "{path}/")
      }
      ["move " | "move folder " | "park ", from, " to " | " as ", to, ""] => {
        expect mirror.any(entry => is_at(entry, from)) and has_room_for(mirror, to)
        mirror =
          mirror.map(entry => if is_at(entry, from) { to + entry[from.size..] } else { entry })
      }
      else => panic("not an operation: {line}")
    }
  }

  mirror.sorted()
}

fn is_at(entry: Str, path: Str) -> Bool {
  entry.starts_with("{path}/") or entry.starts_with("{path}=")
}

fn has_room_for(mirror: [Text], path: Str) -> Bool {
  (parent, name) = path.cut_last('/')
  (name is none or mirror.has("{parent}/")) and not mirror.any(entry => is_at(entry, path))
}
