// A record may be below the root, but mustn't change the table or one of the tree's files, or get
// in a run's way.
import file_details
import io
import system { FileTime, Stat }
import unix { FileInfo }
import ./journal { Journal, SavedTable }
import ./older_journals
import ./operations { Operation }
import ./quoting { quoted }
import ./record
import ./tree { Tree }
import ./way_out

pub data Unusable { problem: Text }

// The run that a record is for: one that `apply` is about to begin, or one that has stopped.
pub type Run = starting(paths: read Tree, table_file: SavedTable?) | stopped(read Journal)

// Where a record is, or would be made. `below` is its path from the root, with links resolved.
pub type Site { file: Path, root: Path, found: Stat?, below: Text? }

pub fn Site.is_missing_below_root(self) -> Bool { @found is none and @below is not none }

// Fails if the file can't be this run's record.
pub fn check(file: Path, root: Path, run: Run, planned: [Operation]) -> Site {
  site = look_up(file, root)
  if site.flaw(run, planned) is some(flaw) { fail unusable(file, flaw) }
  site
}

// Where the record is, if it's below the root already. It's for `check` to report any trouble.
pub fn found_below(file: Path, root: Path) -> Text? {
  site = look_up(file, root) catch _ { return none }
  if site.found is none { none } else { site.below }
}

fn unusable(file: Path, flaw: Str) -> Unusable {
  Unusable { problem: "{quoted(file.display())} can't be the record, since {flaw}" }
}

// Fails at a symbolic link that mustn't be followed.
fn look_up(file: Path, root: Path) -> Site {
  if way_out.on_path_to(file, root) is some(link) {
    fail unusable(file, "the link {quoted(link)} leads out of the root")
  }

  found = io.stat(file)

  // Opening it would make a file, which could be anywhere.
  if found is none and io.stat_no_follow(file)?.kind is some(:link) {
    fail unusable(file, "it's a link that leads nowhere")
  }

  Site { file, root, found, below: path_below(root, file, exists: found is not none) }
}

// Returns none if it's outside the root.
fn path_below(root: Path, file: Path, exists: Bool) -> Text? {
  if not io.is_within(file, root) { return none }

  whole = if exists { io.real_path(file) } else { real_path_to_be(file) }
  top = io.real_path(root)
  Text(whole.trim_prefix(top).trim_prefix("/"))
}

fn real_path_to_be(file: Path) -> Text {
  name = file.name() else fail io.error(file, :missing)
  folder = match FileInfo.open_parent(file, :read) {
    :ok(handle) => handle
    :failed(reason) => fail io.error(file, reason)
  }

  match FileInfo.real_path_of(folder) {
    :ok(path) => "{path}/{system.decode_file_name(name.bytes)}"
    :failed(reason) => fail io.error(file, reason)
  }
}

fn Site.flaw(self, run: Run, planned: [Operation]) -> Text? {
  (some(path), some(stat)) = (@below, @found) else return @clash(run, planned)
  if stat.kind is not :file { return @clash(run, planned) }

  // A file below the root is one of the tree's, unless it's a record that a stopped run has made.
  if run is :stopped(saved) and is_like_a_record(@file) {
    if @clash(run, planned) is some(flaw) { return flaw }
    if @is_new(stat, path, saved) { return none }
  }

  "it's one of the files below the root"
}

// Says how it clashes with something else that has this file or needs this path.
fn Site.clash(self, run: Run, planned: [Operation]) -> Text? {
  if @found is some(stat) and stat.kind is :file {
    if SavedTable.of(stat) == run.table_file() { return "it's the table" }
    if @other_name(stat) is some(name) {
      return "it's a hard link to {quoted(name)}, below the root"
    }
  }

  path = try @below
  if journal.is_reserved(path.cut('/').0) { return "its name is reserved for the journal" }
  if run.needs(path) or planned.any(operation => operation.disturbs(path)) {
    return "it would be in the run's way"
  }

  none
}

fn Run.table_file(self) -> SavedTable? {
  match self {
    :starting(_, table_file) => table_file
    :stopped(saved) => saved.table_file
  }
}

// Whether a file at this path could block the run or its recovery, apart from the operations that
// are planned now.
fn Run.needs(self, path: Str) -> Bool {
  match self {
    :starting(paths, _) => paths.find(path) is not none
    :stopped(saved) => saved.needs(path)
  }
}

fn is_like_a_record(file: Path) -> Bool {
  start = io.open(file).reader(max_bytes: 100).read_all()
  start.is_empty() or operations.starts_like_one(start)
}

// Whether a file that's below the root, at `path`, is known not to have been there before the run.
fn Site.is_new(self, stat: Stat, path: Str, saved: Journal) -> Bool {
  identity = record.identity_of(io.open(@file)) else return false
  if identity == saved.record { return true }

  saved_at = journal.time_of_saving(io.Folder.open_to_read(@root))
  is_newer = match identity.created {
    some(nanos) => FileTime.from_nanos(nanos) > saved_at
    // The disk keeps no time of creation, but the journal may list its folder without it.
    none => not saved.has_inode(stat.inode) and saved.lists_folder_of(path)
  }

  is_newer or older_journals.may_be_unnamed_record(saved, saved_at, path, stat)
}

// Few files have a second name, so the whole tree is seldom searched.
fn Site.other_name(self, stat: Stat) -> Text? {
  if file_details.metadata(@file, follow: true)?.links == 1 { return none }

  entries = io.Folder.open_to_read(@root)
    .walk(enter: _ => true, on_failure: (_, error) => if error.reason is not :denied { fail error })
  entries.first_where(entry => entry.stat.is_same_file(stat) and entry.name != @below)?.name
}
