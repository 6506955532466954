// The disk for the tests in users/, where several users take turns. The simulated machine only has
// root. This disk keeps owners and refuses to give a folder away, but lets anyone into any folder.
import file_details
import io
import system
import unix { FileControl, FileIdentity, FileInfo, Process }
import /src/commands
import /src/journal

with commands

// Each user has the group of the same number, and no other.
pub fn act_as(user: Int) {
  Fs.user = user
  Fs.group = user
  Process.own_user = user
  Process.own_group = user
}

pub fn docs() -> io.Folder { io.Folder.open_to_edit("docs") }

// The disk has no ACLs and no times of creation, so attributes stand in for them.
const acl_attribute = "user.acl"
const windows_attribute = "user.security.NTACL"
const age_attribute = "user.was-there-first"

// An ACL on docs stands for the worst of default ACLs, which every new folder inherits in both
// kinds. As on Linux, each kind is removed by setting it to nothing.
fn inherited_acls(folder: system.OpenFile) -> List<Text> {
  top = docs() catch e { panic("{e}") }
  if FileInfo.get_attribute(top.handle, acl_attribute) is not :ok(_) { return [] }
  if FileInfo.get_attribute(folder, age_attribute) is :ok(_) { return [] }

  kinds: List<Text> = ["system.posix_acl_access", "system.posix_acl_default"]
  kinds.filter(kind => FileInfo.get_attribute(folder, "user.{kind}") is not :ok([]))
}

fn acl_text(folder: system.OpenFile) -> Text? {
  if FileInfo.get_attribute(folder, acl_attribute) is :ok(value) { return value.utf8_lossy() }
  if inherited_acls(folder).is_empty() { none } else { "inherited" }
}

fn windows_acl_text(folder: system.OpenFile) -> Text? {
  :ok(value) = FileInfo.get_attribute(folder, windows_attribute) else return none
  value.utf8_lossy()
}

// Every folder has an SELinux label too, which mustn't count for anything.
pub type FullerDisk { pub shows_windows_acls: Bool = true }

pub FullerDisk is FileInfo {
  fn read_attributes(self, f: system.OpenFile) -> FileInfo.read_attributes {
    var names: List<Text> = if FileInfo.get_attribute(f, acl_attribute) is :ok(_) {
      ["system.posix_acl_access", "system.posix_acl_default"]
    } else {
      inherited_acls(f)
    }

    if @shows_windows_acls and windows_acl_text(f) is not none { names.push("security.NTACL") }
    names.push("security.selinux")
    :ok(names.map(name => copy name.bytes))
  }

  fn id_of(self, f: system.OpenFile) -> FileInfo.id_of {
    created: Int? = match FileInfo.get_attribute(f, age_attribute) {
      :ok(time) => time.to_int()
      else => Int.max_value()
    }

    :ok(FileIdentity { mount: 1, created })
  }

  fn get_attribute(self, f: system.OpenFile, name: Str) -> FileInfo.get_attribute {
    value = if name == "security.NTACL" { windows_acl_text(f) } else { acl_text(f) }
    if value is some(text) { :ok(copy text.bytes) } else { :failed(:missing) }
  }

  forward stat,
    stat_of,
    open_parent,
    read_folder,
    read_names,
    read_link_in,
    disk_space,
    check_access,
    has_writer_in,
    real_path_of,
    take_cause,
    forget_causes,
    are_new_files_private
}

pub FullerDisk is FileControl {
  fn set_attribute(self, f: system.OpenFile, name: Str, data: [u8]) -> FileControl.set_attribute {
    FileControl.set_attribute(f, "user.{name}", data)
  }

  forward reopen,
    check_write_access_in,
    open_append,
    append,
    set_crash_log,
    set_crash_file,
    make_pipe_in,
    remove_in,
    remove_folder_in,
    rename_new_in,
    swap_in,
    link_in,
    symlink_in,
    any_link_in,
    chmod_in,
    chown_in,
    set_times_in,
    flock,
    sync_filesystem,
    send_to_drive,
    clone_file
}

pub data Rights { mode: Int, user: Int, group: Int, acl: Text? = none, windows_acl: Text? = none }

pub fn folder_at(path: Str) -> io.Folder {
  if path.is_empty() { docs() } else { docs().subfolder(path) }
}

pub fn set_rights(path: Str, rights: Rights) {
  act_as(0)
  folder = folder_at(path)
  file_details.set_metadata(folder, mode: rights.mode, user: rights.user, group: rights.group)
  if rights.acl is some(acl) {
    expect FileControl.set_attribute(folder.handle, acl_attribute, acl) is :done
  }

  if rights.windows_acl is some(acl) {
    expect FileControl.set_attribute(folder.handle, windows_attribute, acl) is :done
  }
}

pub fn rights_of(path: Str) -> Rights {
  folder = folder_at(path)
  details = file_details.metadata_of(folder)
  Rights {
    mode: details.mode,
    user: details.user,
    group: details.group,
    acl: acl_text(folder.handle),
    windows_acl: windows_acl_text(folder.handle),
  }
}

// Has user 1001 make the files, in the notation of `samples.layout_of`. Each holds its first path.
pub fn make_files(files: Str) {
  io.make_folders("docs")
  file_details.set_metadata(docs(), user: 1001, group: 1001)
  act_as(1001)
  for word in files.words() {
    path = word.cut('>').0
    if path.cut_last('/') is (folder, some(_)) { docs().make_folders(folder) }
    docs().save(path, path)
    expect FileControl.set_attribute(docs().open_to_write(path).handle, age_attribute, "1") is :done
  }

  // After a power cut, this disk can bring a removed folder back with the inode of another.
  for at, path in folders() {
    expect FileControl.set_attribute(docs().subfolder(path).handle, age_attribute, "{at}") is :done
  }
}

// Whether the folder at this path is one that `make_files` made.
pub fn is_old_folder(path: Str) -> Bool {
  FileInfo.get_attribute(folder_at(path).handle, age_attribute) is :ok(_)
}

pub fn folders() -> List<Text> {
  docs().walk(enter: _ => true).filter(entry => entry.stat.kind is :folder).map(entry => entry.name)
}

// Each file's path and contents.
pub fn files_on_disk() -> Map<Text, Text> {
  entries = docs().walk(enter: _ => true).filter(entry => entry.stat.kind is :file)
  Map.of(
    entries,
    entry => (
      entry.name,
      if entry.name == journal.file_name { "" } else { docs().read_text(entry.name) },
    ),
  )
}

// Whether the files, and no others, are where they should be after the table or before it.
pub fn are_in_place(files: Str, has_moved: Bool) -> Bool {
  found = files_on_disk().map((path, contents) => "{contents}>{path}")
  wanted = files.words().map(word => {
    (from, to) = word.cut('>')
    "{from}>{if has_moved { to else from } else { from }}"
  })

  found.sorted() == wanted.sorted()
}

// The root's path is empty.
pub fn all_rights() -> Map<Text, Rights> {
  Map.of(folders() + [""], path => (path, rights_of(path)))
}

pub fn clear_docs() {
  act_as(0)
  io.remove_tree("docs")
}
