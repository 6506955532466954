import system { FileTime }

fn folder(mode: Int, user: Int, group: Int) -> Metadata {
  time = FileTime.of(Moment.epoch())
  Metadata {
    kind: :folder,
    size: 0,
    mode,
    user,
    group,
    links: 2,
    device: 1,
    inode: 1,
    blocks: 0,
    modified: time,
    changed: time,
    accessed: time,
  }
}

fn plain(mode: Mode, user: AccountId, group: AccountId) -> Access {
  Access { mode, user, group, acl: :absent }
}

test "a user can only remake a folder of their own, in one of their groups, that they can fill" {
  ann = Operator { user: 1, groups: [10] }
  expect ann.can_remake(plain(0o750, 1, 10))
  expect not ann.can_remake(plain(0o777, 2, 10))
  expect not ann.can_remake(plain(0o750, 1, 20))
  expect not ann.can_remake(plain(0o550, 1, 10))
  expect Operator { user: 0, groups: [] }.can_remake(plain(0o500, 2, 20))
}

test "nobody can remake a folder that has an ACL, or may have had one" {
  operator = Operator { user: each(0, 1), groups: [10] }
  expect not operator.can_remake(Access {
    ..plain(0o750, 1, 10),
    acl: each(Acl.present(7), :unknown),
  })
}

test "a user can only move a folder that they may write to" {
  ann = Operator { user: 1, groups: [10] }
  expect ann.can_move(folder(0o700, 1, 20)) and not ann.can_move(folder(0o577, 1, 10))
  expect ann.can_move(folder(0o770, 2, 10)) and not ann.can_move(folder(0o757, 2, 10))
  expect ann.can_move(folder(0o707, 2, 20)) and not ann.can_move(folder(0o775, 2, 20))
}
