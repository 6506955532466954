// Watches the fake disk for who can reach each file, and where each rename takes it.
import crc
import io
import random
import system
import unix { FileControl, FileInfo }
import /src/commands
import /src/journal
import ./fake_disk { Rights, folders, rights_of }

with commands

// Someone other than root and user 1001, who run the program.
data Person { user: Int, group: Int }

const people: List<Person> = [
  Person { user: 1002, group: 1002 },
  Person { user: 1003, group: 1001 },
  Person { user: 1004, group: 1002 },
  Person { user: 1005, group: 1003 },
  Person { user: 1006, group: 1006 },
]

// Each ACL shuts out some people, by chance.
fn Rights.lets_in(self, person: Person) -> Bool {
  bit = if person.user == @user { 0o100 } else if person.group == @group { 0o010 } else { 0o001 }
  (@mode & bit) != 0
    and [@acl, @windows_acl].all(
      acl => acl is not some(text) or crc.crc32(0, "{text} {person.user}") % 3 != 0
    )
}

// Each file, by its contents, with each user who can reach it.
pub type Reach = Set<(Text, Int)>

pub fn reach_now() -> Reach {
  top = rights_of("")
  var rights = Map<Text, Rights>(), reach = Reach()
  for full_path, contents in copy Fs.files {
    path = full_path.strip_prefix("docs/") else panic("{full_path} is outside docs")
    if journal.is_reserved(path) { continue }

    var admitted = people.filter(person => top.lets_in(person))
    for at, byte in path.bytes {
      if byte != '/' { continue }
      if not rights.has(path[..at]) { rights[path[..at]] = rights_of(path[..at]) }
      admitted.retain(person => rights[path[..at]].lets_in(person))
    }

    reach.extend(admitted.map(person => (contents.utf8_lossy(), person.user)))
  }

  reach
}

// Who could reach each file's new path, by the folders above it that exist now. A resume may not
// put the same folder at a wholly new path as the first run would have, so those can't be told yet.
pub fn reach_of_new_paths(files: Str) -> Reach {
  existing = folders().map(path => ("{path}/", rights_of(path))) + [(Text(""), rights_of(""))]
  Set.of(files.words().list().flat_map(word => {
    (from, to) = word.cut('>')
    above = existing.filter(((prefix, _)) => (to else from).starts_with(prefix))
    admitted = people.filter(person => above.all(((_, rights)) => rights.lets_in(person)))
    admitted.map(person => (Text(from), person.user))
  }))
}

// Runs `work` and cuts the power, at some point in it or else afterwards.
pub fn reach_after_power_cut<R: Owned, E>(edit rng: random.Rng, work: fn() -> R fails E) -> Reach {
  io.sync_tree("docs")
  Disk.power_loss_after = rng.below(40)
  _ = some(work()) catch _ { none }
  Disk.restart(rng.below(1000))
  reach_now()
}

// Notes who can reach what after each change that could matter, and each rename.
pub type Watcher { pub seen: Reach = Set(), pub renames: List<(Text, Text)> = [] }

fn path_in(folder: system.OpenFile, name: [u8]) -> Text {
  :ok(path) = FileInfo.real_path_of(folder) else panic("a folder has no path")
  "{path}/{name.utf8_lossy()}".trim_prefix("/here/docs/")
}

fn Watcher.look(edit self) {
  @seen.add_all(reach_now() catch e { panic("{e}") })
}

pub Watcher is FileControl {
  fn rename_new_in(
    edit self,
    from_folder: system.OpenFile,
    from: [u8],
    to_folder: system.OpenFile,
    to: [u8],
  ) -> FileControl.rename_new_in {
    outcome = FileControl.rename_new_in(from_folder, from, to_folder, to)
    if outcome is :done {
      @renames.push((path_in(from_folder, from), path_in(to_folder, to)))
    }

    @look()
    outcome
  }

  fn chmod_in(edit self, at: system.OpenFile, name: [u8], mode: Int) -> FileControl.chmod_in {
    @look()  // The owner has just been set.
    outcome = FileControl.chmod_in(at, name, mode)
    @look()
    outcome
  }

  forward reopen,
    check_write_access_in,
    open_append,
    append,
    set_crash_log,
    set_crash_file,
    make_pipe_in,
    remove_in,
    remove_folder_in,
    swap_in,
    link_in,
    symlink_in,
    any_link_in,
    chown_in,
    set_times_in,
    flock,
    sync_filesystem,
    send_to_drive,
    set_attribute,
    clone_file
}

// Where the renames have taken what began at this path.
pub fn Watcher.trace(self, first: Str) -> Text {
  var path = Text(first)
  for (from, to) in @renames {
    if "{path}/".starts_with("{from}/") { path = to + path[from.size..] }
  }

  path
}
