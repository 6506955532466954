// Tells an item from a newer one that has been given its inode. A disk hands a freed inode out
// again at once, so after `sed -i */index.html`, most files have the inode and the name of another.
import crc
import io
import system { FileTime, FsError, OpenFile, Stat }
import unix { FileInfo }

// The checksum is of the size and the time of modification, which a rename leaves as they are.
pub data Stamp { is_folder: Bool, checksum: u32 }

pub fn Stamp.of(stat: Stat) -> Stamp {
  var checksum: u32 = 0
  for number in [stat.size, stat.modified.seconds, stat.modified.subsecond_nanos] {
    checksum = crc.crc32(checksum, u64.wrap(number).le_bytes())
  }

  Stamp { is_folder: stat.kind is :folder, checksum }
}

// Whether what's at `path`, which has been modified, was already on the disk at that time.
pub fn existed_at(time: FileTime, top: io.Folder, path: Str, is_folder: Bool) -> Bool {
  created = {
    handle = if is_folder {
      top.subfolder(path).into_handle()
    } else {
      top.open(path).into_handle()
    }

    time_of_creation(handle, reason => top.error(path, reason))
  } catch io.Error { reason: :denied | :link | :not_file, .. } {
    none
  }

  // If there's no telling, a file counts as replaced, which the user is told of. A folder doesn't,
  // since it's modified whenever a name in it changes.
  if created is some(nanos) { FileTime.from_nanos(nanos) <= time } else { is_folder }
}

// Returns none if the disk keeps no such time. `error_for` names what's open in a failure.
pub fn time_of_creation(opened: OpenFile, error_for: fn(FsError) -> io.Error) -> Int? {
  match FileInfo.id_of(opened) {
    :ok(identity) => identity.created
    :unsupported => none
    :failed(reason) => fail error_for(reason)
  }
}

pub fn folder_created(folder: io.Folder) -> Int? {
  time_of_creation(folder.handle, reason => folder.error("", reason))
}
