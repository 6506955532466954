// The file that --record names, which gets a line for each operation as soon as it's carried out.
import io
import unix { FileControl }
import ./journal { SavedRecord }
import ./operations { Operation }
import ./stamp

pub type Record { file: io.File }

// Makes the file if it's missing. It may also be a pipe, such as /dev/stdout.
pub fn open(path: Path) -> Record {
  record = match FileControl.open_append(:path(path), 0o666) {
    :ok(handle) => Record { file: io.File.of(handle, path.display()) }
    :failed(reason) => fail io.error(path, reason)
  }

  if record.file.stat().kind is :file {
    io.sync_parent(path)
    if ends_mid_line(path) { record.append("\n") }
  }

  record
}

// A failed write can leave part of a line. There's no telling if this user may only write the file.
fn ends_mid_line(path: Path) -> Bool {
  file = io.open(path) catch io.Error { reason: :denied, .. } { return false }
  size = file.size()
  size > 0 and file.read_exact(size - 1, 1) is some([last]) and last != '\n'
}

// Returns none for a pipe or a device.
pub fn identity_of(file: io.File) -> SavedRecord? {
  stat = file.stat()
  if stat.kind is not :file { return none }

  created = stamp.time_of_creation(file.handle, reason => file.error(reason))
  SavedRecord { inode: stat.inode, created }
}

pub fn Record.identity(self) -> SavedRecord? { identity_of(@file) }

pub fn Record.add(self, operation: Operation) {
  claim before FileControl.append(_, written) { written == "{operation.describe()}\n".bytes }
  claim FileControl.append.calls.size <= 1
  claim if succeeds { FileControl.append returned :done }

  @append("{operation.describe()}\n")
}

// It's one write, so runs on other roots can share the file.
fn Record.append(self, text: Str) {
  if FileControl.append(@file.handle, text) is :failed(reason) { fail @file.error(reason) }
}

// Some disks only report a failed write now.
pub fn Record.sync(self) {
  if @file.stat().kind is :file { @file.sync() }
}
