// A slow model of the rules for new folders, straight from README.md. It works on paths as text,
// and shares nothing with the program but the type of a folder's permissions.
import ./access { Access }

// A row's old path and its new one.
pub type Move = (Text, Text)

// Each folder's permissions, by its path. The root's is empty.
pub type Folders = Map<Text, Access>

// Reads the notation of `samples.layout_of`.
pub fn moves_in(files: Str) -> List<Move> {
  files.words().filter_map(word => (Text(word.cut('>').0), Text(try word.cut('>').1)))
}

// From the root down.
fn folders_above(path: Str) -> List<Text> {
  var folders: List<Text> = [""]
  for at, byte in path.bytes {
    if byte == '/' { folders.push(path[..at]) }
  }

  folders
}

pub fn holder(path: Str) -> Text {
  folders_above(path).last() else panic("the root is above all")
}

fn is_lock(access: Access) -> Bool {
  access.acl is not :absent or [0o100, 0o010, 0o001].any(bit => (access.mode & bit) == 0)
}

fn locks_of(path: Str, folders: Folders) -> List<Access> {
  folders_above(path).filter_map(folder => folders.get(folder)).filter(access => is_lock(access))
}

// Each new folder, in order of their paths, with the old one that it's like.
pub fn models(moves: [Move], before: Folders) -> Map<Text, Text> {
  var after = copy before, like = Map<Text, Text>()
  for folder in moves.flat_map(((_, to)) => folders_above(to)).sorted() {
    if after.has(folder) { continue }

    files = moves.filter(((_, to)) => to.starts_with("{folder}/")).map(((from, _)) => from)
    shared =
      locks_of(files[0], before).filter(lock => files.all(file => locks_of(file, before).has(lock)))
    by_1 = folders_above(files[0]).first_where(
      above => shared.has(before[above]) and not locks_of(folder, after).has(before[above])
    )

    holders = files.map(file => holder(file))
    by_2 = holders.first_where(
      held => 2 * holders.count(other => before[other] == before[held]) > files.size
        and (not is_lock(before[held]) or shared.has(before[held]))
    )

    by_3: Text = like.get(holder(folder)) else holder(folder)
    model: Text = by_1 else by_2 else by_3
    after[folder] = before[model]
    like[folder] = model
  }

  like
}

// The new folder of each row whose file ends directly in one, without a lock that it was behind.
// A folder that `after` leaves out is no lock.
pub fn unlocked(moves: [Move], before: Folders, after: Folders) -> List<(Int, Text)> {
  var rows = List<(Int, Text)>()
  for at, (from, to) in moves {
    if before.has(holder(to)) { continue }
    if locks_of(from, before).any(lock => not locks_of(to, after).has(lock)) {
      rows.push((at + 1, holder(to)))
    }
  }

  rows
}
