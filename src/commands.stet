// Each command holds a lock on the root, so that two runs never work on it at once.
import file_details
import io
import unix { FileControl, Process }
import ./access { AccountId, Operator }
import ./direction { Direction }
import ./effects { follow }
import ./journal { Journal, SavedTable }
import ./layout { Layout, Survey }
import ./likeness
import ./locks
import ./mover { stopping_at }
import ./operations { Operation }
import ./plan { Plan }
import ./record { Record }
import ./record_place
import ./recovery
import ./rehearsal
import ./restoring
import ./rows { Refusal, Row }
import ./survey
import ./tree { Place, Tree, route_of }

pub fn show_plan(root: Path, table_rows: [Row], keeps_access: Bool) {
  proved require rows.are_distinct(table_rows.map(row => row.from))
  claim never uses files except [files.read, io.Folder.lock]

  top = io.Folder.open_to_read(root)
  _lock = top.lock(wait: 0s, shared: true)
  laid_out = lay_out(top, table_rows, keeps_access, Operator.current())
  planned = Plan.new(laid_out)
  warn_of_lost_locks(laid_out, planned)
  for operation in planned.operations { Console.print(operation.describe()) }
  for line in likeness.lines(laid_out) { Console.print(line) }
  Console.print(planned.report())
}

pub fn apply(
  root: Path,
  table_rows: [Row],
  keeps_access: Bool,
  record_path: Path? = none,
  table_file: SavedTable? = none,
) {
  proved require rows.are_distinct(table_rows.map(row => row.to))
  proved require rows.are_distinct(table_rows.map(row => row.from))
  claim before mover.carry_out(_, performed, _) {
    last Plan.new returned rehearsed and performed == rehearsed.operations
  }

  // The operations take each listed file to the path in its row.
  claim before mover.carry_out(_, performed, _) {
    every row in table_rows {
      follow(performed, route_of(row.from)) == some(route_of(row.to))
    }
  }

  // They leave every other file at its path, even inside a folder that wasn't looked into.
  claim before mover.carry_out(_, performed, _) {
    last lay_out returned laid_out and leaves_unlisted(laid_out, table_rows, performed)
  }

  // A folder whose path is still needed ends with the permissions that it was found with.
  claim before mover.carry_out(_, performed, operator) {
    last survey.along_paths returned found
      and last lay_out returned laid_out
      and laid_out.matches(found)
      and keeps_folders(found, laid_out, performed)
      and can_remake_all(operator, performed)
  }

  // With --keep-access, a file that ends directly in a new folder loses no lock, and each new
  // folder ends with the permissions that were chosen for it, whether it's made or moved there.
  claim before mover.carry_out(_, performed, _) {
    last lay_out returned laid_out
      and rehearsal.keeps_permissions(laid_out, performed)
      and (not keeps_access or protects_new_folders(laid_out))
  }

  // A table that would send a file onto an unlisted one doesn't get as far as the journal.
  claim before journal.save(_, _) {
    last lay_out returned laid_out and laid_out.spares_unlisted(table_rows)
  }

  claim before mover.carry_out(_, _, _) {
    journal.refuse_if_unfinished returned _
      and journal.refuse_if_unfinished_below returned _
      and journal.save returned _
  }

  // The journal is that of the layout that's carried out.
  claim before mover.carry_out(_, performed, _) {
    last lay_out returned laid_out
      and last journal.save(_, saved) returned _
      and saved.describes(laid_out)
      and rehearsal.delivers(laid_out, performed)
  }

  claim mover.carry_out.calls.size <= 1
  claim if succeeds { mover.carry_out returned _ }

  claim before journal.remove(_) { mover.carry_out returned _ and mover.sync returned _ }

  // The record is kept just if it's asked for, and a refused command doesn't touch it.
  claim before mover.carry_out(_, _, _, kept) { (kept is none) == (record_path is none) }
  claim before FileControl.open_append(opened, _) {
    opened is :path(path) and record_path is some(named) and path.bytes == named.bytes
  }

  claim if record_path is none or fails Refusal {
    FileControl.open_append never called and FileControl.append never called
  }

  top = io.Folder.open_to_edit(root)
  _lock = top.lock(wait: 0s)
  operator = Operator.current()
  laid_out = lay_out(top, table_rows, keeps_access, operator)
  planned = Plan.new(laid_out)
  if not can_remake_all(operator, planned.operations) {
    panic("the plan would lose a folder's permissions")
  }

  recorded = open_record(record_path, root, :starting(laid_out.tree, table_file), planned)
  begun = Journal.of(laid_out, planned, table_file, recorded?.identity())
  warn_of_lost_locks(laid_out, planned)
  journal.save(top, begun)
  mover.carry_out(top, planned.operations, operator, recorded)
  conclude(top, laid_out, planned)
}

fn open_record(path: Path?, root: Path, run: record_place.Run, planned: Plan) -> Record? {
  claim before record.open(opened) { record_place.check(file: opened) returned _ }

  file = try path
  site = record_place.check(file, root, run, planned.operations)

  // The next recovery only shares this record if it's newer than the journal.
  if run is :stopped(_) and site.is_missing_below_root() { journal.wait_for_next_tick() }
  record.open(file)
}

fn warn_of_lost_locks(laid_out: Layout, planned: Plan) {
  count = locks.unlocked_files(laid_out, planned.brought).size
  if count == 0 { return }

  files = if count == 1 { "file" } else { "files" }
  io.print_error(
    "regroup: new folders may let more people reach {count} {files} (see --keep-access)"
  )
}

spec fn leaves_unlisted(laid_out: Layout, table_rows: [Row], performed: [Operation]) -> Bool {
  every place: Place {
    if laid_out.has_item(place) and not layout.is_listed(table_rows, laid_out.tree.route(place)) {
      every below: List<List<u8>> {
        route = laid_out.tree.route(place) + below
        follow(performed, route) == some(route)
      }
    }
  }
}

spec fn keeps_folders(found: Survey, laid_out: Layout, performed: [Operation]) -> Bool {
  every place, entry in found {
    if entry.content is :folder(had) and laid_out.after(place) is :folder {
      end = laid_out.tree.route(place)
      rehearsal.is_made_with(performed, end, had) and every from, other in found {
        if follow(performed, laid_out.tree.route(from)) == some(end) {
          other.content == entry.content
        }
      }
    }
  }
}

spec fn protects_new_folders(laid_out: Layout) -> Bool {
  locks.are_kept(laid_out) and every place: Place {
    if laid_out.tree.has(place) and laid_out.is_new_folder(place) {
      laid_out.requirement(place) is not none
    }
  }
}

// A recovery may find that such a folder is gone, but a new run has to leave it in place.
fn can_remake_all(operator: Operator, planned: [Operation]) -> Bool {
  planned.all(
    operation => operation is not :make_folder(_, some(wanted)) or operator.can_remake(wanted)
  )
}

pub fn recover(
  root: Path,
  direction: Direction,
  skips_missing: Bool,
  trusted: AccountId?,
  record_path: Path? = none,
) {
  // It only writes the record, and not the journal, since a full disk may be what stopped the run.
  claim never uses files except [
    files.read,
    io.Folder.open_to_edit,
    io.Folder.lock,
    io.Folder.rename_new,
    io.Folder.make_folders,
    io.Folder.remove_folder_if_empty,
    io.Folder.sync,
    io.Folder.sync_all,
    file_details.set_metadata,
    FileControl.set_attribute,
    io.Folder.remove,
    FileControl.open_append,
    FileControl.append,
    io.File.sync,
    io.sync_parent,
  ]
  claim before mover.carry_out(_, performed, _) {
    last Plan.new returned rehearsed and performed == rehearsed.operations
  }

  // The only journal that's followed is this user's own, or that of the user who was named.
  claim before journal.load(_, operator, named) {
    last Process.user returned user and operator.user == user and named == trusted
  }

  // What's carried out comes from the journal, which is made durable first.
  claim before mover.carry_out(_, performed, _) {
    last journal.load returned loaded
      and journal.make_durable returned _
      and last recovery.lay_out(_, loaded, direction, skips_missing, _) returned laid_out
      and rehearsal.delivers(laid_out, performed)
  }

  // For each of its items, one with that inode is taken to its new path, or back to its old one.
  claim before mover.carry_out(_, performed, _) {
    last journal.load returned loaded
      and last recovery.lay_out returned laid_out
      and loaded.has_paths_in(laid_out.tree)
      and (skips_missing or every item in loaded.items {
        brings(
          laid_out,
          performed,
          item.inode,
          Place(if direction is :back { item.from } else { item.to }),
        )
      })
  }

  claim mover.carry_out.calls.size <= 1
  claim if succeeds { mover.carry_out returned _ }
  claim before journal.remove(_) { mover.carry_out returned _ and mover.sync returned _ }

  // The record is kept just if it's asked for, and a refused command doesn't touch it.
  claim before mover.carry_out(_, _, _, kept) { (kept is none) == (record_path is none) }
  claim before FileControl.open_append(opened, _) {
    opened is :path(path) and record_path is some(named) and path.bytes == named.bytes
  }

  claim if record_path is none or fails Refusal {
    FileControl.open_append never called and FileControl.append never called
  }

  top = io.Folder.open_to_edit(root)
  _lock = top.lock(wait: 0s)
  operator = Operator.current()
  saved = journal.load(top, operator, trusted)
  record_below = if record_path is some(file) { record_place.found_below(file, root) } else { none }
  laid_out = recovery.lay_out(top, saved, direction, skips_missing, operator, record_below)
  planned = Plan.new(laid_out)
  recorded = open_record(record_path, root, :stopped(saved), planned)
  restoring.stop_if_access_would_be_lost(top, laid_out, planned, direction, operator)
  stopping_at("sync the journal", () => journal.make_durable(top))
  stopping_at(
    "make a folder private",
    () => restoring.close_stand_ins(top, laid_out, planned.stand_ins, operator),
  )
  mover.carry_out(top, planned.operations, operator, recorded)
  stopping_at(
    "restore permissions",
    () => restoring.restore_access(top, laid_out, direction, operator),
  )
  conclude(top, laid_out, planned)
}

spec fn brings(laid_out: Layout, performed: [Operation], inode: Int, end: Place) -> Bool {
  any place: Place {
    laid_out.has_item(place)
      and laid_out.inode(place) == inode
      and follow(performed, laid_out.tree.route(place)) == some(laid_out.tree.route(end))
  }
}

fn lay_out(top: io.Folder, table_rows: [Row], keeps_access: Bool, operator: Operator) -> Layout {
  proved require rows.are_distinct(table_rows.map(row => row.from))
  claim if succeeds {
    result.is_for(table_rows) and result.spares_unlisted(table_rows)
  }

  claim if succeeds {
    last survey.along_paths returned found
      and result.matches(found)
      and survey.knows_acls(found)
      and result.guards_folders_of(found)
  }

  claim if succeeds and keeps_access { protects_new_folders(result) }

  journal.refuse_if_unfinished(top)
  var paths = Tree.new()
  wanted = layout.requests(edit paths, table_rows)
  found = survey.along_paths(top, operator, edit paths)
  journal.refuse_if_unfinished_below(paths, found)
  prove layout.stand_for(wanted, table_rows, paths)
  prove every i in 0..wanted.size {
    every j in 0..i { wanted[j].from != wanted[i].from }
  } by {
    tree.routes_differ(table_rows[i].from, table_rows[j].from)
  }

  var laid_out = Layout.of_requests(paths, found, wanted, operator)
  if keeps_access { likeness.keep_access(edit laid_out, wanted, operator) }
  prove every at in 0..wanted.size { laid_out.follows(table_rows[at]) } by {
    prove laid_out.tree.has(wanted[at].from)
      and laid_out.destination(wanted[at].from) == wanted[at].to
  }

  proof layout.unlisted_are_spared(laid_out, table_rows)
  laid_out
}

// The report comes before the journal goes. So a run that left neither has moved nothing, and its
// table is safe to apply again, even if it only swaps names.
fn conclude(top: io.Folder, laid_out: Layout, planned: Plan) {
  stopping_at("sync the folders", () => mover.sync(top, laid_out))
  stopping_at("print the report", () => io.write_stdout("{planned.report()}\n"))
  stopping_at("remove the journal", () => journal.remove(top))
}
