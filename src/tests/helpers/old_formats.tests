// Turns a stopped run's journal into one that an older program would have saved.
import bytes { Bytes }
import crc
import /src/access { Access, Operator }
import /src/commands
import /src/journal { Journal }
import ./fake_disk { docs }
import ./runs { journal_owner }

with commands

data OldJournal {
  paths: List<journal.SavedPath>,
  items: List<journal.SavedItem>,
  folders: List<OldFolder>,
}

data OldFolder { inode: Int, place: u32, access: OldAccess }
data OldAccess { mode: Int, user: Int, group: Int, can_be_remade: Bool }

OldJournal is Bytes

// Replaces the journal with the one that version 1 would have saved for user 1001.
pub fn downgrade_journal() {
  saved = journal.load(docs(), Operator.current(), journal_owner())
  old_folders = saved.folders.map(folder => {
    Access { mode, user, group, acl } = folder.access
    can_be_remade = user == 1001 and group == 1001 and acl is :absent
    OldFolder {
      inode: folder.inode,
      place: folder.place,
      access: OldAccess { mode, user, group, can_be_remade },
    }
  })

  var encoded =
    bytes.encode(OldJournal { paths: saved.paths, items: saved.items, folders: old_folders })
  encoded.put_le32(crc.crc32(0, encoded))
  docs().save(journal.file_name, encoded)
}

// Replaces the journal with one from before the plan was saved.
pub fn forget_plan() {
  saved = journal.load(docs(), Operator.current(), journal_owner())
  journal.save(docs(), Journal {
    ..saved,
    partners: [],
    parkings: [],
    table_file: none,
    record: none,
  })
}
