// A record may be below the root, but mustn't change the table or one of the tree's files, or get
// in a run's way.
import file_details
import io
import system { FileTime, Stat }
import tasks
import unix { FileInfo }
import ./journal { Journal, SavedTable }
import ./older_journals
import ./operations { Operation }
import ./quoting { quoted }
import ./record
import ./way_out

pub data Unusable { problem: Text }

const among_the_files = "it's one of the files below the root"
const longest_tick = 10ms

// Only a recovery may add to a file below the root, since its run may have made that one.
pub fn check(file: Path, root: Path, saved: Journal, planned: [Operation], is_recovery: Bool) {
  if flaw_in(file, root, saved, planned, is_recovery) is some(flaw) {
    fail Unusable { problem: "{quoted(file.display())} can't be the record, since {flaw}" }
  }
}

fn flaw_in(
  file: Path,
  root: Path,
  saved: Journal,
  planned: [Operation],
  is_recovery: Bool,
) -> Text? {
  if way_out.on_path_to(file, root) is some(link) {
    return "the link {quoted(link)} leads out of the root"
  }

  found = io.stat(file)

  // Opening it would make a file, which could be anywhere.
  if found is none and io.stat_no_follow(file)?.kind is some(:link) {
    return "it's a link that leads nowhere"
  }

  below = path_below(root, file, exists: found is not none)
  if found is some(stat) and stat.kind is :file {
    if below is not none and not (is_recovery and is_like_a_record(file)) { return among_the_files }
    if SavedTable.of(stat) == saved.table_file { return "it's the table" }

    if other_name(root, file, stat, below) is some(name) {
      return "it's a hard link to {quoted(name)}, below the root"
    }
  }

  path = try below
  if journal.is_reserved(path.cut('/').0) { return "its name is reserved for the journal" }
  if saved.needs(path) or planned.any(operation => operation.disturbs(path)) {
    return "it would be in the run's way"
  }

  if found is some(stat) and stat.kind is :file and not is_new(file, stat, path, root, saved) {
    return among_the_files
  }

  // The disk's clock moves in ticks, and the next recovery has to find it newer than the journal.
  if found is none and is_recovery { _ = tasks.sleep(longest_tick) }
  none
}

// Where the record is, if it's below the root already. It's for `check` to report any trouble.
pub fn found_below(file: Path, root: Path) -> Text? {
  {
    if way_out.on_path_to(file, root) is not none or io.stat(file) is none { return none }
    path_below(root, file, exists: true)
  } catch _ {
    none
  }
}

// Where the file is or would be made, with links resolved. Returns none if that's outside the root.
fn path_below(root: Path, file: Path, exists: Bool) -> Text? {
  if not io.is_within(file, root) { return none }

  whole = if exists { io.real_path(file) } else { real_path_to_be(file) }
  top = io.real_path(root)
  Text(whole.trim_prefix(top).trim_prefix("/"))
}

fn real_path_to_be(file: Path) -> Text {
  name = file.name() else fail io.error(file, :missing)
  folder = match FileInfo.open_parent(file, :read) {
    :ok(handle) => handle
    :failed(reason) => fail io.error(file, reason)
  }

  match FileInfo.real_path_of(folder) {
    :ok(path) => "{path}/{system.decode_file_name(name.bytes)}"
    :failed(reason) => fail io.error(file, reason)
  }
}

// Whether a file that's below the root, at `path`, is known not to have been there before the run.
fn is_new(file: Path, stat: Stat, path: Str, root: Path, saved: Journal) -> Bool {
  identity = record.identity_of(io.open(file)) else return false
  if identity == saved.record { return true }

  saved_at = journal.time_of_saving(io.Folder.open_to_read(root))
  is_newer = match identity.created {
    some(nanos) => FileTime.from_nanos(nanos) > saved_at
    // The disk keeps no time of creation, but the journal may list its folder without it.
    none => not saved.has_inode(stat.inode) and saved.lists_folder_of(path)
  }

  is_newer or older_journals.may_be_unnamed_record(saved, saved_at, path, stat)
}

fn is_like_a_record(file: Path) -> Bool {
  start = io.open(file).reader(max_bytes: 100).read_all()
  start.is_empty() or operations.starts_like_one(start)
}

// Few files have a second name, so the whole tree is seldom searched.
fn other_name(root: Path, file: Path, stat: Stat, own: Text?) -> Text? {
  if file_details.metadata(file, follow: true)?.links == 1 { return none }

  entries = io.Folder.open_to_read(root)
    .walk(enter: _ => true, on_failure: (_, error) => if error.reason is not :denied { fail error })
  entries.first_where(entry => entry.stat.is_same_file(stat) and entry.name != own)?.name
}
