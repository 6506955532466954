# Notes

## What must always hold
1. Every file that I listed ends at exactly the path that I asked for.
2. Every file that I didn't list ends where it began.
3. No file is ever overwritten, deleted or changed. The record that I name is only added to, and can't be the table or a file that was in the tree.
4. A table that sends two files to one path, or that can't be carried out, is refused before anything moves.
5. A folder is moved whole only when that saves operations.
6. If a run is cut short, I can finish it or put everything back.
7. A folder that's still there afterwards has the permissions that it had, whoever began the run and whoever ends it. The one exception is a folder that `undo`, or rarely `resume`, can't remake (see Permissions in a recovery).
8. Nobody's journal but my own is followed unless I name its owner.
9. Wherever a run stops, nobody can reach a file who can reach neither its old path nor its new one.
10. With `--keep-access`, nobody can reach a file that ends directly in a new folder who couldn't reach it before.
11. With it, new folders end with the same permissions whichever folders move whole, and whether or not the run is cut short.
12. Short of a kill, a power cut or a failed write to it, the record lists every operation that was carried out, once and in order, and no other.
13. A recovery never sends one hard link to another's path, if nothing changed during the stop. Links that trade names in a ring stay in their folders, and README.md has the other limits.
14. `resume` drops no lock that moving a folder whole would have kept. But an empty folder, open to all, that it finds at the new path stays open, with a warning, unless the old folder still moves there whole.

## Other rules

These are the ones that neither SPEC.md nor README.md gives.

### Tables
- A table is refused if a row names a folder or a missing file, if a file is listed twice, if a new path is taken by something that stays (even an empty folder), or if a path would be both a file and a folder.
- A path may begin with `./`, but can't be absolute or have a part that's empty, `.`, `..` or over 255 bytes. Names are compared byte for byte, and needn't be UTF-8. Those in the root that begin with a dot and contain `regroup-journal` are reserved.
- Blank lines, CR LF, a byte-order mark, a row whose two paths are equal and a last line with no line break are all accepted.
- A symbolic link is moved as a file. It's never followed, and its target isn't rewritten.
- A row can't lead into another file system, and a folder that the table leads into stays in place if one is mounted in it.

### Plans
- Each rename, each folder made and each folder removed is one operation, and savings are measured against moving the files singly. The journal, syncs and setting permissions aren't counted, and a recovery counts only what was left to do.
- A folder that was empty to begin with stays. An unlisted file may travel with its folder and be put back, within rule 9, and a backup may see that as a change.
- When steps wait for each other in a ring, one entry gets the temporary name `.regroup-parked-N`. Where a recovery parks a hard link, N begins with 0.
- Rule 5 has two exceptions in tangled tables. The plan as a whole is still shorter than moving the files singly, or no folder moves.
  - Moves whose saving a ring puts in doubt are only tested for about a second, which 1,500 files with many rings can use up. The rest are charged for short rings, but not always for long ones. So a move may be kept that doesn't pay, at a cost of no more than its temporary names.
  - A move only has to beat this program's order without it. In about one of 30,000 small tangles, that takes a temporary name that a cleverer order wouldn't.
- If matching the folders takes more than a few seconds, the rest is done in another order. Ties then fall differently, which can add or save a few operations.

### Permissions
- A folder only takes another's path if their permissions are equal. One whose path is still needed stays in place if it has an ACL, if this user couldn't make another like it, or if it holds a folder that this user couldn't move.
- A folder that's made again keeps no POSIX ACL that it inherits, though other kinds, such as NFSv4's, aren't removed. A new folder with the default permissions gets any default ACL too.
- For rule 9, to reach a file is to have `x` on every folder above it. Of two locks that differ at all, either is taken to let in people whom the other doesn't, and so is a folder that has to be made with the default permissions. A folder doesn't move whole if the rule would then depend on the order of the steps, so one private file that enters or leaves a folder can make all the others there move singly.
- For the warning about lost locks, a folder that's made with the default permissions counts as no lock. The warning comes before anything is listed or moved, and `resume` doesn't repeat it.
- The refusals of `--keep-access` come after all the others, with a line for each folder in byte order of their paths.

### Stopped runs
- A lack of permission or space isn't found in advance, and stops the run partway. Without a record, a recovery only needs space for the folders that it makes.
- If `apply` printed no report and `resume` finds no unfinished run, nothing was moved. Applying a finished run's table again would repeat any swaps.
- Only root and the user who began the run can read the journal. `--trust` takes one number, from 0 to 4294967294.
- A recovery refuses a journal as damaged if its checksum is wrong, or if its paths make no sense or would lead out of the root. It also refuses if a crash has left a file with both its names, as it can on NFS, and says which name to remove.
- It finds files by their inodes, so it needs a file system that keeps those. A file whose size or time of modification has changed is only taken for the old one if it was created before the journal. If the disk keeps no time of creation, or the file can't be opened, it counts as replaced, though a folder doesn't.
- It knows a folder by its inode and its time of creation. Without that time, a new folder with the same inode and path can be taken for it, and one that was set to mode 700 is taken for half made and gets its old permissions back.
- Some folders can't move freely in a recovery, even if that takes more operations. Those above a new file or the record stay in place, and so does one whose permissions were changed, if its path is still needed. One that holds a hard link, or is to get one, only ends where `apply` planned or where it began, unless it can't be moved.
- A new empty folder is removed if it has the name of one of the run's folders.

### Permissions in a recovery
- A recovery goes by what its own user can do. A change to a folder's permissions is only sure to be kept if the folder is found at its path. Rule 9 can't help a file that an older program, or a change during the stop, has already exposed, until the recovery moves it.
- Another folder at an old folder's path, or any folder at a path that `--keep-access` chose for, is given that path's permissions in the end. Until then it has mode 700 and belongs to the recovery's user, unless those permissions are open to all. If it can't just be given them, it's replaced. What's in it stays at its path or goes where the table says, but a new file in it can be left out of place if that recovery stops too.
- A new, empty folder of mode 700 is taken for half made if it has an old folder's name, or that of a new path that's to have a lock. It's made afresh if its path is needed.
- The lock of rule 14 is what the old folder has at the time, unless it's gone or at another folder's path. So a change to it during the stop goes to the new path too. If a folder that was open to all can't move whole any more, its new path gets the default permissions.
- A new folder that `resume` finds at the lock's new path keeps its permissions, with three exceptions, which only apply until a file has reached its end there. It gets the lock, or is replaced, if it's half made, if `apply` made it for another path, or if it's open to all and has other files in it. So if a power cut loses the mode that `resume` gave it, but not a move into it, it stays at mode 700.
- A recovery can't remake a folder that had an ACL, or that its user can't make alike. It may have to if the folder is gone, or if moving it would break rule 5 or rule 9. `undo` then leaves it private and says so. So does `resume` for an ACL or the lock of rule 14. Otherwise `resume` stops with exit code 3, and root can finish the run.

### The record
- It's opened after every refusal, and before the journal is saved or anything is changed. If its last line has no line break, one is added first.
- It may be a device, and `/dev/stdout` works, but a named pipe and a shell's `>(…)` exit with 2.
- It can't be a hard link to any file below the root, or a symbolic link that leads nowhere. Only the symbolic links below the root are looked at for a way out of it. So if the path enters the root by a link outside it, or $PWD is wrong, and then leaves by a link, the refusal comes with the runtime's advice about package.stet.
- An operation is recorded if it has changed the names on the disk, even if the run stops before it's synced or a new folder has its permissions. A move that leaves a file with both its names isn't, even if removing the spare name then completes it.
- Below the root, it can't have a reserved name or a path that the run's undo needs, or be in a folder that moves and is put back.
- A recovery adds to a file below the root if it's empty or begins with an operation, and is `apply`'s record or was created after the journal, even by someone else. If the disk keeps no time of creation, a file counts as new if the journal lists its folder without it, so in a folder that no path leads into, only `apply`'s record can be shared.
- A recovery only recognizes the run's table if it hasn't been modified. A table that comes through a pipe isn't recognized at all if its file is named as the record.

### Journals of older programs
Each kind also lacks what those after it do.
- **Version 1** has no times of creation. A removed folder that its user couldn't have remade counts as having had an ACL.
- **With no sizes and times,** files are found by their inodes and names alone.
- **With no Windows ACLs,** those are read from the folders that still exist. Such a folder is moved back if its old path is needed, even if that saves no operations. One that the run has removed is taken to have had none.
- **With no plan,** `resume` has no locks for new paths, and a hard link in a folder that has yet to move may be taken for another. Neither the table nor the record is named, so a file also counts as new if the journal lists its folder without it, or if it's a record that has been added to since the run began.
