// Permissions to give folders on the fake disk.
import crc
import random
import /src/access { Access }
import /src/commands
import /src/plain_rules
import ./fake_disk { Rights, folders, make_files, set_rights }

with commands

pub const foreign = Rights { mode: 0o755, user: 1002, group: 1002 }
pub const shared_with_us = Rights { mode: 0o2775, user: 1002, group: 1001 }
pub const private = Rights { mode: 0o700, user: 1001, group: 1001 }
pub const on_windows = Rights { mode: 0o755, user: 1001, group: 1001, windows_acl: "manuals" }

pub fn set_default_acl() {
  set_rights("", Rights { mode: 0o755, user: 1001, group: 1001, acl: "docs" })
}

// Makes the files in folders that let in different people, and always the same for one seed.
pub fn make_guarded_files(files: Str, seed: Int) {
  kinds = [
    private,
    Rights { mode: 0o750, user: 1001, group: 1001 },
    Rights { mode: 0o2750, user: 1001, group: 1002 },
    Rights { mode: 0o770, user: 1002, group: 1001 },
    Rights { mode: 0o705, user: 1001, group: 1001 },
    Rights { mode: 0o754, user: 1001, group: 1003 },
    Rights { mode: 0o711, user: 1001, group: 1001 },
    Rights { mode: 0o755, user: 1001, group: 1001, acl: "posix" },
    on_windows,
  ]

  var rng = random.new(seed)
  Fs.default_umask = 0o022
  make_files(files)
  Fs.default_umask = [0o022, 0o022, 0o027][rng.below(3)]
  few = List.filled_by(1 + rng.below(3), _ => kinds[rng.below(kinds.size)])
  for path in folders().sorted() {
    if rng.below(2) == 0 { set_rights(path, few[rng.below(few.size)]) }
  }

  if rng.below(8) == 0 { set_rights("", kinds[1]) }
}

// Whether this user can't make a folder with these permissions.
pub fn is_beyond(had: Rights, user: Int) -> Bool {
  had.acl is not none
    or had.windows_acl is not none
    or (user != 0 and (had.user != user or had.group != user))
}

pub fn accesses_of(rights: Map<Text, Rights>) -> plain_rules.Folders {
  Map.of_pairs(rights.map((path, had) => {
    acls = "{had.acl else ""}/{had.windows_acl else ""}"
    acl: access.Acl = if acls == "/" { :absent } else { :present(crc.crc32(0, acls)) }
    (path, Access { mode: had.mode, user: had.user, group: had.group, acl })
  }))
}
