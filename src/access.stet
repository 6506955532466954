// Who may use a folder. A folder that moves whole takes its permissions along, so one that's made
// in its place has to be given the same, or a file that's put back could be exposed.
import crc
import file_details
import io
import unix { FileControl, FileInfo, Metadata, Process }

// What a folder has between being made and being given its permissions.
pub const private_mode = 0o700

// Where Samba keeps a folder's Windows ACL.
const windows_acl = "security.NTACL"

pub type Mode = Int where 0 <= it <= 0o7777
pub type AccountId = Int where 0 <= it < 0xffff_ffff

// An ACL is only compared, and never given to a folder. Only a journal of version 1 has :unknown.
pub type Acl = absent | present(checksum: u32) | unknown

// The journal saves this, and another user may read it, so it says nothing of who's asking.
pub data Access { mode: Mode, user: AccountId, group: AccountId, acl: Acl }

// The user that this program runs as.
pub data Operator { user: Int, groups: List<Int> }

pub fn Operator.current() -> Operator {
  // If the other groups are unknown, the only harm is that fewer folders move whole.
  others: List<Int> = if Process.groups() is :ok(groups) { groups } else { [] }
  Operator { user: Process.user(), groups: others + [Process.group()] }
}

// Linux only moves a folder to another parent for a user who may write to it.
pub fn Operator.can_move(self, folder: Metadata) -> Bool {
  write_bit = if folder.user == @user {
    0o200
  } else if @groups.has(folder.group) {
    0o020
  } else {
    0o002
  }

  @user == 0 or (folder.mode & write_bit) != 0
}

// Whether this user could make a folder just like it, and then fill it.
pub fn Operator.can_remake(self, folder: Access) -> Bool {
  // No ACL is lost this way, and only root is asked to give a folder away.
  claim if result {
    folder.acl is :absent and (@user == 0 or @user == folder.user)
  }

  is_own = folder.user == @user and @groups.has(folder.group) and (folder.mode & 0o700) == 0o700
  folder.acl is :absent and (@user == 0 or is_own)
}

pub fn of_folder(folder: io.Folder) -> Access {
  details = file_details.metadata_of(folder)
  acl = acl_of(folder, acl_names(folder))
  Access { mode: details.mode, user: details.user, group: details.group, acl }
}

// What a journal has for this folder, if it's from before Windows ACLs counted.
pub fn acl_apart_from_windows(folder: io.Folder) -> Acl {
  acl_of(folder, acl_names(folder).filter(name => name != windows_acl.bytes))
}

fn acl_names(folder: io.Folder) -> List<List<u8>> {
  attributes = file_details.attributes(folder) catch io.Error { reason: :unsupported, .. } { [] }
  attributes.filter(
    name => name == windows_acl.bytes or (name.starts_with("system.") and name.contains("acl"))
  )
}

fn acl_of(folder: io.Folder, names: [List<u8>]) -> Acl {
  if names.is_empty() { return :absent }

  var checksum: u32 = 0
  for name in names.sorted() {
    match FileInfo.get_attribute(folder.handle, name.utf8_lossy()) {
      :ok(entries) => checksum = crc.crc32(checksum, concat([name, entries]))
      :failed(reason) => fail folder.error("", reason)
    }
  }

  :present(checksum)
}

// Whether anyone can get through it to a name inside. An ACL isn't read, so it may shut anyone out.
pub fn Access.is_open(self) -> Bool { (@mode & 0o111) == 0o111 and @acl is :absent }

// Whether they're the same, apart from ACLs.
pub fn Access.is_like(self, other: Access) -> Bool {
  @mode == other.mode and @user == other.user and @group == other.group
}

// A new folder inherits its parent's default ACL, both as its own and to pass on. Linux removes a
// POSIX ACL that's set to nothing.
pub fn remove_acls(top: io.Folder, path: Str) {
  claim before FileControl.set_attribute(_, _, value) { value.is_empty() }

  folder = top.subfolder(path)
  for name in acl_names(folder) {
    if name.starts_with("system.posix_acl_")
        and FileControl.set_attribute(folder.handle, name.utf8_lossy(), []) is :failed(reason) {
      fail folder.error("", reason)
    }
  }
}

// An inherited ACL lets nobody in while the folder is private, so it has to go before that ends.
pub fn Access.give_to(self, top: io.Folder, path: Str) {
  claim before file_details.set_metadata(path: changed, mode: mode, user: user, group: group) {
    changed == path
      and mode == @mode
      and user == @user
      and group == @group
      and remove_acls(_, path) returned _
  }

  claim if succeeds { file_details.set_metadata returned _ }

  remove_acls(top, path)
  file_details.set_metadata(top, path, mode: @mode, user: @user, group: @group)
}
