// Carries out operations on the disk.
import io
import unix { FileControl }
import ./access { Operator, private_mode }
import ./layout { Layout }
import ./operations { Operation, name_of }
import ./record { Record }
import ./tree { root }

// The run ended early, with files perhaps at neither their old paths nor their new ones.
pub data Stopped { doing: Text, cause: io.Error }

pub fn stopping_at(doing: Str, work: fn() fails io.Error) {
  work() catch cause { fail Stopped { doing, cause } }
}

pub fn carry_out(top: io.Folder, planned: [Operation], operator: Operator, record: Record?) {
  claim if succeeds {
    every operation in planned { perform(_, operation, _) returned _ }
  }

  // They're made in order, and none follows one that failed.
  claim before perform(_, operation, _) {
    planned.get(perform.calls.size) == operation and perform never failed
  }

  claim if succeeds { perform.calls.size == planned.size }

  // Each is recorded once, before the next begins, and none follows a failed write.
  claim before perform(_, _, _) {
    record is none or (Record.add.calls.size == perform.calls.size and Record.add never failed)
  }

  claim if succeeds and record is not none {
    Record.add.calls.size == planned.size and Record.add never failed and Record.sync returned _
  }

  // The record never has one that wasn't carried out.
  claim before Record.add(_, operation) {
    planned.get(Record.add.calls.size) == operation
      and perform.calls.size == Record.add.calls.size + 1
      and (perform never failed or has_taken_effect(_, operation) returned true)
  }

  // If the run stops, the last one is only left out if it wasn't found to have taken effect.
  claim before has_taken_effect(_, operation) { planned.get(Record.add.calls.size) == operation }
  claim if fails and record is not none {
    Record.add.calls.size == perform.calls.size
      or has_taken_effect returned false
      or has_taken_effect failed
  }

  claim if record is none { FileControl.append never called }

  reused = reused_names(planned)
  for operation in planned {
    {
      perform(top, operation, operator)

      // Otherwise a power cut could bring the folder back, in the place of what has taken its name.
      if operation is :remove_folder(path) and reused.has(name_of(path)) {
        top.sync(if path.cut_last('/') is (parent, some(_)) { parent } else { "" })
      }
    } catch cause {
      if record is some(kept) and has_taken_effect(top, operation) { add_to(kept, operation) }
      fail Stopped { doing: operation.describe(), cause }
    }

    if record is some(kept) { add_to(kept, operation) }
  }

  if record is some(kept) { stopping_at("sync the record", () => kept.sync()) }
}

fn add_to(record: Record, operation: Operation) {
  record.add(operation) catch cause {
    fail Stopped { doing: "record {operation.describe()}", cause }
  }
}

// An operation can fail after it has changed the names, as in syncing a folder that it has made. No
// recovery would repeat it, so it belongs in the record.
fn has_taken_effect(top: io.Folder, operation: Operation) -> Bool {
  {
    match operation {
      :make_folder(path, _) => top.stat(path)?.kind is some(:folder)
      :move_item(from, to) | :move_folder(from, to) | :park(from, to) => {
        not top.exists(from) and top.exists(to)
      }
      :remove_folder(path) => not top.exists(path)
    }
  } catch cause {
    // Nothing can have been done at a path that this user can't look up.
    if cause.reason is :denied { return false }
    fail Stopped { doing: "tell whether to record {operation.describe()}", cause }
  }
}

// The names of removed folders that a rename takes, in any folder, since paths change on the way.
fn reused_names(planned: [Operation]) -> Set<Text> {
  var removed = Set<Text>(), reused = Set<Text>()
  for operation in planned {
    match operation {
      :remove_folder(path) => removed.add(name_of(path))
      :move_item(_, to) | :move_folder(_, to) if removed.has(name_of(to)) => reused.add(name_of(to))
      else => {}
    }
  }

  reused
}

// None of these calls follows a link, replaces anything or deletes a file, whatever other programs
// have done since the survey.
//
// Renames aren't synced one by one. But a folder is durable before anything goes into it, and
// durably empty before it's removed, so a power cut can't leave a file in a folder that doesn't
// exist.
fn perform(top: io.Folder, operation: Operation, operator: Operator) {
  claim before io.Folder.rename_new(from: source, to: target) {
    operation is :move_item(from, to) | :move_folder(from, to) | :park(from, to)
      and source == from
      and target == to
  }

  claim before io.Folder.make_folders(path: made) {
    operation is :make_folder(path, _) and made == path
  }

  claim before io.Folder.remove_folder_if_empty(path: removed) {
    operation is :remove_folder(path) and removed == path
  }

  claim io.Folder.rename_new.calls.size <= 1
  claim if succeeds {
    match operation {
      :make_folder(_, _) => io.Folder.make_folders returned _
      :move_item(_, _) | :move_folder(_, _) | :park(_, _) => io.Folder.rename_new returned _
      :remove_folder(_) => io.Folder.remove_folder_if_empty returned true
    }
  }

  // A folder that has to have certain permissions is private at first, and is then given them.
  claim before io.Folder.make_folders(mode: mode) {
    operation is not :make_folder(_, some(_)) or mode == 0o700
  }

  claim before access.Access.give_to(given, _, path) { operation == :make_folder(path, given) }
  claim if succeeds and operation is :make_folder(path, some(wanted)) {
    if operator.can_remake(wanted) {
      access.Access.give_to returned _
    } else {
      access.remove_acls(_, path) returned _
    }
  }

  match operation {
    :make_folder(path, none) => top.make_folders(path)
    :make_folder(path, some(wanted)) => {
      top.make_folders(path, mode: private_mode)

      // A resume or an undo may have to make a folder that can't be remade, and it's left private.
      if operator.can_remake(wanted) {
        wanted.give_to(top, path)
      } else {
        access.remove_acls(top, path)
      }
    }
    :move_item(from, to) | :move_folder(from, to) | :park(from, to) => {
      top.rename_new(from, to, durable: false)
    }
    :remove_folder(path) => {
      top.sync(path)
      if not top.remove_folder_if_empty(path, durable: false) { fail top.error(path, :not_empty) }
    }
  }
}

// When this returns, the changes would survive a power cut.
pub fn sync(top: io.Folder, layout: Layout) {
  claim if succeeds { io.Folder.sync_all returned _ }

  var folders = List<Text>()
  for place in root..layout.tree.end() {
    if layout.after(place) is :folder { folders.push(layout.tree.path(place)) }
  }

  top.sync_all(folders)
}
