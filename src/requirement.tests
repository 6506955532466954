const team = Access { mode: 0o750, user: 1002, group: 1002, acl: :absent }
const public = Access { mode: 0o755, user: 1001, group: 1001, acl: :absent }
const private = Access { ..public, mode: 0o700 }

// What this user's recovery does at a path that requires the team's permissions.
fn ending_for(source: Source, occupant: Occupant, direction: Direction, user: Int) -> Ending {
  Requirement { access: team, source }.ending(occupant, direction, Operator {
    user,
    groups: [user],
  })
}

test "the path's own folder keeps what it has, with a warning if that's not the lock" {
  (direction, user) = (each(Direction.all), each(0, 1001))
  expect ending_for(:old_folder(7, none), :old_folder, direction, user) == :leave

  (now, wanted) = each(
    (team, Ending.leave),
    (Access { ..team, mode: 0o700 }, Ending.leave),
    (public, Ending.leave_and_warn(left_open)),
    (private, Ending.leave_and_warn(left_private)),
  )

  expect ending_for(:adopted_folder(7), :adopted(now), :onward, user) == wanted
}

test "any other folder is given the required permissions, if this user can" {
  source = each(Source.old_folder(7, none), :keep_access, :brought_lock)
  expect ending_for(source, :other(team), :onward, 1001) == :leave
  expect ending_for(source, :other(private), :onward, each(0, 1002)) == :give_access
}

test "if they can't, only a resume stops, and not for a brought lock" {
  old_folder = Source.old_folder(7, none)
  expect ending_for(each(old_folder, :keep_access), :other(private), :onward, 1001) == :stop
  expect ending_for(old_folder, :other(private), :back, 1001)
    == :leave_and_warn("couldn't be given its old permissions")
  expect ending_for(:brought_lock, :other(private), :onward, 1001) == :leave_and_warn(left_private)
}
