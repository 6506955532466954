// Gives folders their required permissions in a recovery. `requirement` has the rule, and this has
// the calls to the disk.
import file_details
import io
import ./access { Operator }
import ./direction { Direction }
import ./layout { Layout }
import ./mover { Stopped }
import ./older_journals
import ./plan { Plan }
import ./quoting { quoted }
import ./requirement { Occupant, Requirement }
import ./stamp
import ./tree { Place, root }

// Another user may have moved a folder away that this one can't remake. It's best to stop before
// any file is shut inside a private one.
pub fn stop_if_access_would_be_lost(
  top: io.Folder,
  layout: Layout,
  planned: Plan,
  direction: Direction,
  operator: Operator,
) {
  for at, operation in planned.operations.filter(operation => operation is :make_folder(_, _)) {
    :make_folder(path, _) = operation else continue
    required = layout.requirement(planned.made[at]) else continue
    if not operator.can_remake(required.access) and required.excuse(direction) is none {
      fail Stopped { doing: operation.describe(), cause: top.error(path, :denied) }
    }
  }
}

// Files are about to go into these folders, which may let in people whom the old ones at their
// paths shut out.
pub fn close_stand_ins(top: io.Folder, layout: Layout, stand_ins: [Place], operator: Operator) {
  for place in stand_ins {
    path = layout.tree.path(place)
    required = layout.requirement(place) else panic("a folder stands in for nothing")
    required.for_stand_in(layout.found_access(place), operator).give_to(top, path)
    top.sync(path)
  }
}

// Looks at each folder after the last operation, since a crash may have come between making one and
// setting its permissions.
pub fn restore_access(top: io.Folder, layout: Layout, direction: Direction, operator: Operator) {
  var has_synced = false
  for place in root..layout.tree.end() {
    required = layout.requirement(place) else continue
    if place == root or layout.after(place) is not :folder { continue }

    path = layout.tree.path(place)
    match required.ending(occupant_of(top, path, required), direction, operator) {
      :leave => {}
      :leave_and_warn(warning) => io.print_error("regroup: {quoted(path)} {warning}")
      :give_access => {
        // Otherwise a power cut could bring a private file back into an opened folder.
        if not replace(edit has_synced, true) { mover.sync(top, layout) }
        required.access.give_to(top, path)
      }
      :stop => fail top.error(path, :denied)
    }
  }
}

fn occupant_of(top: io.Folder, path: Str, required: Requirement) -> Occupant {
  details = file_details.metadata_in(top, path) else fail top.error(path, :missing)
  if not required.is_own(details.inode) { return :other(access.of_folder(top.subfolder(path))) }
  if required.source is :adopted_folder(_) {
    return :adopted(access.of_folder(top.subfolder(path)))
  }

  // A folder that's removed and made again often gets the same inode. So a private one may be half
  // made, unless its time of creation is the old one's too.
  if (details.mode & 0o777) != access.private_mode { return :old_folder }
  opened = top.subfolder(path)
  if required.created() is some(created) and stamp.folder_created(opened) == created {
    return :old_folder
  }

  now = access.of_folder(opened)
  if older_journals.passes_for_old_folder(required.access, now) { :old_folder } else { :other(now) }
}
