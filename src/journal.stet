// The record that lets a run be finished or undone after it was cut short.
//
// It's saved once, before the first operation, and says where each item began and ends. Items are
// known by their inodes, so it doesn't matter which renames survived a crash, and none has to be
// logged.
import bytes { Bytes }
import crc
import io
import ./access { Access, AccountId, Acl, Mode }
import ./layout { Layout, Original }
import ./rows { Refusal }
import ./tree { Place, Tree, root }

pub const file_name = ".regroup-journal"

// Places are saved as their numbers. `paths` has each but the root, in order.
pub data Journal { paths: List<SavedPath>, items: List<SavedItem>, folders: List<SavedFolder> }
pub data SavedPath { parent: u32, name: Text }
pub data SavedItem { inode: Int, from: u32, to: u32 }
pub data SavedFolder { inode: Int, created: Int?, place: u32, access: Access }

Journal is Bytes {
  is_saved = true
  version = 2

  // In version 1, a folder that couldn't be remade either had an ACL or was beyond the user who
  // began the run. If it had one and its path is needed in the end, no run has moved it, and its
  // ACL is found on the disk. Any other may be gone, and to guess that it had none could expose it.
  fn upgrade(take old: JournalV1) -> Journal {
    var needed = Set<u32>()
    for item in old.items {
      var place = item.to
      while old.paths.get(Int(place) - 1) is some(path) and needed.add(path.parent) {
        place = path.parent
      }
    }

    folders = old.folders.map(folder => {
      AccessV1 { mode, user, group, can_be_remade } = folder.access
      acl: Acl = if can_be_remade or needed.has(folder.place) { :absent } else { :unknown }
      SavedFolder {
        inode: folder.inode,
        created: none,
        place: folder.place,
        access: Access { mode, user, group, acl },
      }
    })

    Journal { paths: old.paths, items: old.items, folders }
  }
}

data JournalV1 { paths: List<SavedPath>, items: List<SavedItem>, folders: List<SavedFolderV1> }
data SavedFolderV1 { inode: Int, place: u32, access: AccessV1 }
data AccessV1 { mode: Mode, user: AccountId, group: AccountId, can_be_remade: Bool }

JournalV1 is Bytes

// Whether a name in the root may be the journal's, or that of a draft that its save left behind.
pub fn is_reserved(name: Str) -> Bool { name.starts_with(".") and name.contains("regroup-journal") }

pub fn Journal.of(layout: Layout) -> Journal {
  var journal = Journal { paths: [], items: [], folders: [] }
  for place in root..layout.tree.end() {
    if place != root {
      name = layout.tree.spelling(layout.tree.name(place))
      journal.paths.push(SavedPath { parent: u32(layout.tree.parent(place)), name })
    }

    inode = layout.inode(place) else continue
    if layout.destination(place) is some(to) {
      journal.items.push(SavedItem { inode, from: u32(place), to: u32(to) })
    } else if layout.original(place) is some(Original { created, access, .. }) {
      journal.folders.push(SavedFolder { inode, created, place: u32(place), access })
    }
  }

  journal
}

// The places have the same numbers as when they were saved.
pub fn Journal.tree(self) -> Tree {
  var paths = Tree.new()
  for saved in @paths { _ = paths.add(Place(saved.parent), saved.name) }
  paths
}

pub fn save(top: io.Folder, journal: Journal) {
  claim if succeeds { io.Folder.save returned _ }

  var encoded = bytes.encode(journal)
  encoded.put_le32(crc.crc32(0, encoded))

  // It names files in folders that others may not be allowed to list.
  top.save(file_name, encoded, mode: 0o600)
}

pub fn load(top: io.Folder) -> Journal {
  saved = top.read(file_name) catch io.Error { reason: :missing, .. } {
    top.sync()  // A run may have stopped just as it removed the journal, which mustn't come back.
    fail Refusal { problems: ["there's no unfinished run here"] }
  }

  decode(saved) else fail Refusal { problems: ["{file_name} is damaged"] }
}

fn decode(saved: [u8]) -> Journal? {
  checksum = try saved.le32(saved.size - 4)
  encoded = saved[..saved.size - 4]
  if crc.crc32(0, encoded) == checksum { bytes.try_decode<Journal>(encoded) } else { none }
}

// A table describes the files as they were before a run, so none can be trusted halfway through.
pub fn refuse_if_unfinished(top: io.Folder) {
  if top.exists(file_name) {
    fail Refusal { problems: ["an earlier run is unfinished, so resume or undo it first"] }
  }
}

pub fn remove(top: io.Folder) { top.remove(file_name) }
