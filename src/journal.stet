// The journal, which lets a run be finished or undone after it was cut short.
//
// It's saved once, before the first operation, and says where each item began and ends. Items are
// known by their inodes and stamps, so it doesn't matter which renames survived a crash, and none
// has to be logged.
import bytes { Bytes }
import crc
import file_details
import io
import system { FileTime, Stat }
import tasks
import ./access { Access, AccountId, Acl, Mode, Operator }
import ./direction { Direction }
import ./layout { Layout, Survey }
import ./plan { Plan }
import ./quoting { quoted }
import ./rows { Refusal }
import ./stamp { Stamp }
import ./tree { Place, Route, Tree, root }

pub const file_name = ".regroup-journal"

// Places are saved as their numbers. `paths` has each but the root, in order. Only a run with
// --keep-access has new folders. `older_journals` says what earlier programs left out.
pub data Journal {
  paths: List<SavedPath>,
  items: List<SavedItem>,
  folders: List<SavedFolder>,
  new_folders: List<SavedNewFolder> = [],
  partners: List<SavedPartner> = [],
  parkings: List<SavedParking> = [],
  table_file: SavedTable? = none,
  record: SavedRecord? = none,  // the one that `apply` was given
}

pub data SavedPath { parent: u32, name: Text }
pub data SavedItem { inode: Int, from: u32, to: u32, stamp: Stamp? = none }
pub data SavedFolder { inode: Int, created: Int?, place: u32, access: Access }
pub data SavedNewFolder { place: u32, access: Access }

// Where `apply` planned for an old folder to end. One that was to be removed has none.
pub data SavedPartner { from: u32, to: u32 }

// The temporary name that `apply` planned for what began at `place`.
pub data SavedParking { place: u32, name: Text }

pub data SavedTable { inode: Int, stamp: Stamp }
pub data SavedRecord { inode: Int, created: Int? }

// Where a recovery has to take it.
pub fn SavedItem.end(self, direction: Direction) -> Place {
  match direction {
    :onward => Place(@to)
    :back => Place(@from)
  }
}

pub fn SavedTable.of(stat: Stat) -> SavedTable? {
  if stat.kind is :file { SavedTable { inode: stat.inode, stamp: Stamp.of(stat) } } else { none }
}

Journal is Bytes {
  is_saved = true
  version = 2

  // In version 1, a folder that couldn't be remade either had an ACL or was beyond the user who
  // began the run. If it had one and its path is needed in the end, no run has moved it, and its
  // ACL is found on the disk. Any other may be gone, and to guess that it had none could expose it.
  fn upgrade(take old: JournalV1) -> Journal {
    var needed = Set<u32>()
    for item in old.items {
      var place = item.to
      while old.paths.get(Int(place) - 1) is some(path) and needed.add(path.parent) {
        place = path.parent
      }
    }

    folders = old.folders.map(folder => {
      AccessV1 { mode, user, group, can_be_remade } = folder.access
      acl: Acl = if can_be_remade or needed.has(folder.place) { :absent } else { :unknown }
      SavedFolder {
        inode: folder.inode,
        created: none,
        place: folder.place,
        access: Access { mode, user, group, acl },
      }
    })

    Journal { paths: old.paths, items: old.items, folders }
  }
}

data JournalV1 { paths: List<SavedPath>, items: List<SavedItem>, folders: List<SavedFolderV1> }
data SavedFolderV1 { inode: Int, place: u32, access: AccessV1 }
data AccessV1 { mode: Mode, user: AccountId, group: AccountId, can_be_remade: Bool }

JournalV1 is Bytes

// Whether a name in the root may be the journal's, or that of a draft that its save left behind.
pub fn is_reserved(name: Str) -> Bool { name.starts_with(".") and name.contains("regroup-journal") }

// Whether it has just the layout's paths, items and folders. A mount has no inode, and is left out.
pub spec fn Journal.describes(self, layout: Layout) -> Bool {
  layout.tree.routes.size == @paths.size + 1
    and @has_paths_in(layout.tree)
    and @has_entries_of(layout, layout.tree.routes.size)
    and @has_new_folders_of(layout, layout.tree.routes.size)
}

// Whether the tree's first places are the journal's paths.
pub spec fn Journal.has_paths_in(self, tree: Tree) -> Bool { lead_to(@paths, tree.routes) }

spec fn lead_to(paths: [SavedPath], routes: [Route]) -> Bool {
  paths.size < routes.size and every at, saved in paths {
    saved.parent <= at and routes[at + 1] == routes[saved.parent] + [saved.name.bytes]
  }
}

// This is about the places that are numbered below `end`.
spec fn Journal.has_entries_of(self, layout: Layout, end: Int) -> Bool {
  (every item in @items { item.is_in(layout) })
    and (every folder in @folders { folder.is_in(layout) })
    and every place: Place {
      if Int(place) < end and layout.tree.has(place) and layout.inode(place) is not none {
        if layout.has_item(place) {
          any item in @items { Place(item.from) == place }
        } else {
          layout.requirement(place) is none
            or any folder in @folders { Place(folder.place) == place }
        }
      }
    }
}

spec fn Journal.has_new_folders_of(self, layout: Layout, end: Int) -> Bool {
  (every folder in @new_folders { folder.is_in(layout) }) and every place: Place {
    if Int(place) < end and layout.tree.has(place) and layout.is_new_folder(place) {
      layout.requirement(place) is none
        or any folder in @new_folders { Place(folder.place) == place }
    }
  }
}

spec fn SavedNewFolder.is_in(self, layout: Layout) -> Bool {
  layout.tree.has(Place(@place))
    and layout.is_new_folder(Place(@place))
    and layout.requirement(Place(@place))?.access == @access
}

spec fn SavedItem.is_in(self, layout: Layout) -> Bool {
  layout.has_item(Place(@from))
    and layout.inode(Place(@from)) == @inode
    and layout.stamp(Place(@from)) == @stamp
    and layout.destination(Place(@from)) == Place(@to)
}

spec fn SavedFolder.is_in(self, layout: Layout) -> Bool {
  layout.tree.has(Place(@place))
    and layout.inode(Place(@place)) == @inode
    and layout.requirement(Place(@place)) is some(required)
    and required.access == @access
    and required.created() == @created
}

pub fn Journal.of(
  layout: Layout,
  planned: Plan,
  table_file: SavedTable?,
  record: SavedRecord?,
) -> Journal {
  claim result.describes(layout)

  partners = planned.partners.map((from, to) => SavedPartner { from: u32(from), to: u32(to) })
  parkings = planned.parkings.map((place, name) => SavedParking { place: u32(place), name })
  var journal = Journal {
    paths: [],
    items: [],
    folders: [],
    partners,
    parkings,
    table_file,
    record,
  }

  for place in root..layout.tree.end() {
    invariant journal.paths.size == max(Int(place) - 1, 0)
      and lead_to(journal.paths, layout.tree.routes)
    invariant journal.has_entries_of(layout, Int(place))
    invariant journal.has_new_folders_of(layout, Int(place))

    if place != root {
      name = layout.tree.spelling(layout.tree.name(place))
      journal.paths.push(SavedPath { parent: u32(layout.tree.parent(place)), name })
    }

    if layout.is_new_folder(place) and layout.requirement(place) is some(chosen) {
      journal.new_folders.push(SavedNewFolder { place: u32(place), access: chosen.access })
    }

    inode = layout.inode(place) else continue
    if layout.destination(place) is some(to) {
      journal.items.push(SavedItem {
        inode,
        from: u32(place),
        to: u32(to),
        stamp: layout.stamp(place),
      })
    } else if layout.requirement(place) is some(had) {
      journal.folders.push(SavedFolder {
        inode,
        created: had.created(),
        place: u32(place),
        access: had.access,
      })
    }
  }

  journal
}

// The places have the same numbers as when they were saved. Returns none if the journal makes no
// sense, since its checksum only catches accidents.
pub fn Journal.tree(self) -> Tree? {
  claim if result is some(tree) { @has_paths_in(tree) }

  var paths = Tree.new()
  for at, saved in @paths {
    if saved.parent > at or saved.name is "" | "." | ".." or saved.name.has('/') { return none }
    if Int(paths.add(Place(saved.parent), saved.name)) != at + 1 { return none }
  }

  if @items.any(item => max(item.from, item.to) > @paths.size)
      or @folders.any(folder => folder.place > @paths.size)
      or @new_folders.any(folder => folder.place > @paths.size)
      or @partners.any(partner => max(partner.from, partner.to) > @paths.size)
      or @parkings.any(parking => parking.place > @paths.size) {
    return none
  }

  paths
}

pub fn Journal.partners_by_place(self) -> Map<Place, Place> {
  Map.of(@partners, partner => (Place(partner.from), Place(partner.to)))
}

// Whether a new file at this path could block a resume or an undo. That's so if the path is one of
// the journal's, or leads through one where a moved item begins or ends.
pub fn Journal.needs(self, path: Str) -> Bool {
  var place: u32 = 0
  for name in path.split('/') {
    place = @child(place, name) else return false
    if @items.any(item => item.from != item.to and (item.from == place or item.to == place)) {
      return true
    }
  }

  true
}

pub fn Journal.has_inode(self, inode: Int) -> Bool { @items.any(item => item.inode == inode) }

// Whether it has all that was in the folder above this path.
pub fn Journal.lists_folder_of(self, path: Str) -> Bool {
  var place: u32 = 0
  if path.cut_last('/') is (folder, some(_)) {
    for name in folder.split('/') { place = @child(place, name) else return false }
  }

  @folders.any(folder => folder.place == place)
}

fn Journal.child(self, parent: u32, name: Str) -> u32? {
  u32(1 + try @paths.find_where(saved => saved.parent == parent and saved.name == name))
}

// So a place that's read back stands for the path that it did in the run's layout.
pub proof fn paths_read_back(journal: Journal, first: Tree, again: Tree, place: Place) {
  require journal.has_paths_in(first), journal.has_paths_in(again), Int(place) <= journal.paths.size
  claim again.route(place) == first.route(place)
  decreases Int(place)

  if place != root {
    paths_read_back(journal, first, again, Place(journal.paths[Int(place) - 1].parent))
  }
}

pub fn damaged() -> Refusal { Refusal { problems: ["{file_name} is damaged"] } }

pub fn save(top: io.Folder, journal: Journal) {
  claim if succeeds { io.Folder.save returned _ }
  claim before io.Folder.save(data: written) { written == encode(journal) }

  // It names files in folders that others may not be allowed to list.
  top.save(file_name, encode(journal), mode: 0o600)
}

// A save syncs the contents before it gives them the name, but a run may have stopped before it
// synced the name.
pub fn make_durable(top: io.Folder) {
  claim if succeeds { io.Folder.sync(path: "") returned _ }

  top.sync()
}

// Whether the file that was last read belongs to one of these users. Its name is no guide, since
// whoever can write in the root can give that to another file at any moment.
pub spec fn was_read_from(user: Int, other: AccountId?) -> Bool {
  last io.File.read_all(file) returned _
    and last file_details.metadata_of<io.File>(file) returned details
    and (details.user == user or other is some(named) and details.user == named)
}

pub fn load(top: io.Folder, operator: Operator, trusted: AccountId?) -> Journal {
  claim if succeeds {
    last io.File.read_all returned contents and decode(contents) == result
  }

  claim if succeeds { was_read_from(operator.user, trusted) }

  file = top.open(file_name) catch error {
    if error.reason is :missing {
      top.sync()  // A run may have stopped just as it removed the journal, which mustn't come back.
      fail Refusal { problems: ["there's no unfinished run here"] }
    }

    // Only root can open another user's journal, but anyone should be told whose it is.
    if error.reason is :denied and file_details.metadata_in(top, file_name) is some(details) {
      refuse_unless_trusted(details.user, operator, trusted)
    }

    fail error
  }

  refuse_unless_trusted(file_details.metadata_of(file).user, operator, trusted)
  decode(file.read_all()) else fail damaged()
}

// A journal can have any file below the root moved, and any folder there given away.
fn refuse_unless_trusted(owner: Int, operator: Operator, trusted: AccountId?) {
  if owner == operator.user or (trusted is some(named) and owner == named) { return }
  problem = "{file_name} belongs to user {owner}, so it's only followed with --trust {owner}"
  fail Refusal { problems: [problem] }
}

// By the disk's own clock. Each of its items was made before then.
pub fn time_of_saving(top: io.Folder) -> FileTime {
  top.stat(file_name)?.modified else fail top.error(file_name, :missing)
}

const longest_tick = 10ms

// The disk's clock moves in ticks. A file that's made after this is seen to be newer than the
// journal.
pub fn wait_for_next_tick() { _ = tasks.sleep(longest_tick) }

fn encode(journal: Journal) -> List<u8> {
  claim decode(result) == journal

  var encoded = bytes.encode(journal)
  encoded.put_le32(crc.crc32(0, encoded))
  encoded
}

fn decode(saved: [u8]) -> Journal? {
  checksum = try saved.le32(saved.size - 4)
  encoded = saved[..saved.size - 4]
  if crc.crc32(0, encoded) == checksum { bytes.try_decode<Journal>(encoded) } else { none }
}

// A table describes the files as they were before a run, so none can be trusted halfway through.
pub fn refuse_if_unfinished(top: io.Folder) {
  if top.exists(file_name) {
    fail Refusal { problems: ["an earlier run is unfinished, so resume or undo it first"] }
  }
}

// The same goes for a run in any folder that the table leads into, which are those of the survey.
pub fn refuse_if_unfinished_below(paths: Tree, found: Survey) {
  problems = found.filter_map((place, _) => {
    if paths.spelling(paths.name(place)) != file_name { return none }
    folder = quoted(paths.path(paths.parent(place)))
    "an earlier run in {folder} is unfinished, so resume or undo it first"
  })

  if not problems.is_empty() { fail Refusal { problems: problems.sorted() } }
}

pub fn remove(top: io.Folder) { top.remove(file_name) }
