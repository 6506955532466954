// What has to be synced, so that a power cut loses neither the journal nor a file.
import io
import /src/commands
import /src/journal
import ../helpers/fake_disk { are_in_place, docs, files_on_disk, make_files }
import ../helpers/runs { apply_as, fail_change, is_unfinished, recover_as }

with commands

test "a resume that loses power still has a journal that the first run hadn't made durable" {
  files = "a/1>b/1 a/2>b/2 x>y y>x"
  make_files(files)
  _ = fail_change(each(0..8), () => apply_as(0, files))
  if not is_unfinished() { return }

  Disk.power_loss_after = each(0..6)
  _ = recover_as(0, :onward) catch _ { "" }
  Disk.restart(each(0..10))
  if is_unfinished() {
    expect recover_as(0, :onward) == "" and are_in_place(files, has_moved: true)
  } else {
    for name in docs().list_names() {
      if journal.is_reserved(name) { docs().remove(name) }  // a draft of the journal
    }

    expect are_in_place(files, has_moved: false) or are_in_place(files, has_moved: true)
  }
}

test "a power cut doesn't bring a removed folder back in the place of one that took its name" {
  // b/t is removed, a/s moves there, and then a is removed.
  files = "a/s/1>b/t/1 a/s/2>b/t/2 a/s/4>b/t/4 b/t/3>z b/x"
  make_files(files)
  io.sync_tree("docs")
  changes = each(0..25)
  Disk.power_loss_after = changes
  has_finished = apply_as(0, files) catch _ { false }
  if changes == 24 { expect has_finished }  // So no change was left out.
  Disk.restart(each(0..12))
  if is_unfinished() {
    kept = files_on_disk().values()
    expect files.words().filter(word => not kept.has(word.cut('>').0)) == []
  }
}
