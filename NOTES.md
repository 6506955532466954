# Notes

## What must always hold
1. Every file that I listed ends at exactly the path that I asked for.
2. Every file that I didn't list ends where it began.
3. No file is ever overwritten, deleted or changed. The record that I name is only added to, and can't be the table or a file that was in the tree.
4. A table that sends two files to one path, or that can't be carried out, is refused before anything moves.
5. A folder is moved whole only when that saves operations.
6. If a run is cut short, I can finish it or put everything back.
7. A folder that's still there afterwards has the permissions that it had, whoever began the run and whoever ends it. The one exception is for `undo`, in the last of the other rules.
8. Nobody's journal but my own is followed unless I name its owner.
9. Wherever a run stops, nobody can reach a file who can reach neither its old path nor its new one.
10. With `--keep-access`, nobody can reach a file that ends directly in a new folder who couldn't reach it before.
11. With it, new folders end with the same permissions whichever folders move whole, and whether or not the run is cut short.
12. Short of a kill, a power cut or a failed write to it, the record lists every operation that was carried out, once and in order, and no other.
13. A recovery never sends one hard link to another's path, if nothing changed during the stop. Links that trade names in a ring stay in their folders, and README.md has the other limits.
14. `resume` drops no lock that moving a folder whole would have kept. But an empty folder, open to all, that it finds at the new path stays open, with a warning, unless the old folder still moves there whole.

## Other rules
- Each rename, each folder made and each folder removed is one operation. Savings are measured against moving the files singly, counted in the same way. The journal, syncs and setting permissions aren't counted.
- A folder that the table empties is removed. One that was empty to begin with stays.
- An unlisted file may travel with its folder and be put back, within rule 9, and a backup may see that as a change.
- A table is also refused if a row names a folder or a missing file, if a file is listed twice, if a new path is taken by something that stays (even an empty folder), or if a path would be both a file and a folder.
- A lack of permission or space isn't found in advance. It stops the run partway, with exit code 3. `resume` and `undo` write no file but the record, so without one they only need space for the folders that they make.
- A path may begin with `./`, but can't be absolute or have a part that's empty, `.`, `..` or over 255 bytes. Names are compared byte for byte, and needn't be UTF-8.
- Blank lines, CR LF and a byte-order mark are accepted. A row whose two paths are equal is accepted too, and so is a last line with no line break.
- Names in the root that begin with a dot and contain `regroup-journal` are reserved. Temporary names are `.regroup-parked-N`. Where a recovery parks a hard link, N begins with 0.
- A symbolic link is moved as a file. It's never followed, and its target isn't rewritten.
- A row can't lead into another file system, and a folder that the table leads into stays in place if one is mounted in it. A bind mount of the same file system isn't recognized, and may stop the run partway.
- A folder that's moved whole to a new path takes its permissions along. It only takes the path of another folder if their mode, owner, group and ACL are equal. Without `--keep-access`, a folder at a wholly new path that has to be made gets the default permissions, including any default ACL. A `resume` now and then makes one where the first run would have moved one, and it then gets that folder's permissions if they're a lock.
- That lock is what the old folder has at the time, unless it's gone or at another folder's path. So a change to it during the stop goes to the new path too.
- A new folder that `resume` finds at such a path keeps its permissions, with three exceptions, which only apply until a file has reached its end there. It gets the lock, or is replaced, if it's half made, if `apply` made it for another path, or if it's open to all and has other files in it.
- With `--keep-access`, each new folder takes its permissions from an old one, by the three rules in README.md, and a folder only moves whole to that path if it has them already. A path that had a file counts as new.
- With it, a table is refused if a file would end directly in a new folder without a lock that it was behind, or if this user couldn't make a new folder with its permissions. Nobody can make one with an ACL. A user other than root can only make one that's their own, in one of their groups, and that gives its owner `rwx`. These refusals come after all the others, with a line for each folder in byte order of their paths.
- Without it, `plan` and `apply` warn of the number of files that will end directly in new folders without a lock that they were behind. They do so before they list or move anything. `resume` doesn't repeat that.
- A folder whose path is still needed stays in place if it has an ACL, if this user couldn't make another like it, or if it holds a folder that this user couldn't move. Times and other extended attributes aren't given to a folder that's made again. It keeps no POSIX ACL that it inherits. Other kinds, such as NFSv4's, aren't removed.
- To reach a file is to have search permission (`x`) on every folder above it. So a folder is open to all if everyone has that and it has no ACL, even with mode 711. Of two other folders whose permissions differ at all, either is taken to let in people whom the other doesn't, and so is a folder that has to be made with the default permissions.
- A folder doesn't move whole if rule 9 would then depend on the order of the steps, as a power cut can lose any of them. So one private file that enters or leaves a folder can make all the others there move singly.
- The record is opened after every refusal, and before the journal is saved or anything is changed. It may be a device or `/dev/stdout`, but a named pipe and a shell's `>(…)` exit with 2. A link to it is followed, unless it leads nowhere, or from below the root to outside it. If its last line has no line break, one is added first.
- An operation is recorded if it has changed the names on the disk, even if the run stops before it's synced or a new folder has its permissions.
- A record below the root can't be used if it would break rule 2, 3 or 6. That's taken to be so if the run moves or removes a folder above it, even to put it back, if its path is reserved or is one that the run or its undo needs, or if it exists already. `resume` and `undo` do add to one that exists, if it's empty or begins with an operation, and is `apply`'s record or was created after the journal. Nor can a record be a hard link to a file below the root.
- If a recovery's record is below the root already, the folders above it stay in place, even if that takes more operations.
- `resume` and `undo` don't take the run's table as their record either, so long as it hasn't been modified. A table that comes through a pipe isn't recognized by any command if its file is named as the record.
- A second run on the same root exits with 2 while the first is working.
- If `apply` printed no report and `resume` finds no unfinished run, nothing was moved. A finished run can't be undone, and applying its table again would repeat any swaps.
- `--trust` takes one number, from 0 to 4294967294.
- `resume` and `undo` find files by their inodes, so they need a file system that keeps those. Their report counts only what was left to do.
- A folder that holds a hard link, or is to get one, only ends where `apply` planned or where it began, unless it can't be moved. That can cost a recovery a few operations.
- Inodes are reused, so a file whose size or time of modification has changed is only taken for the old one if it was created before the journal. If the disk keeps no time of creation, or the file can't be opened, it counts as replaced, though a folder doesn't. A journal from before sizes and times were saved goes by inodes and names alone.
- They refuse if a file has been replaced or removed since the run began, unless you pass `--skip-missing`. New files stay where they are, and so do the folders above them, even if that takes more operations. A new empty folder is removed if it has the name of one of the run's folders.
- They don't take back a change that someone made to a folder's permissions, if they find the folder at its path. It stays in place if that path is still needed.
- They refuse a journal as damaged if its checksum is wrong, or if its paths make no sense or would lead out of the root.
- They also refuse if a crash has left a file with both its names, as it can on NFS, and say which name to remove.
- `resume` and `undo` go by what the user who runs them can do. Only root and the user who began the run can read the journal.
- If they find another folder at an old folder's path, and can't just give it the old permissions, they replace it. What's in it stays at its path or goes where the table says, but a new file in it can be left out of place if that recovery stops too.
- If they can give it the old permissions, they do so in the end. Until then it has mode 700 and belongs to the user who runs them, unless the old folder was open to all.
- After `apply --keep-access`, `resume` treats a new folder's path as an old folder's, with the permissions that `apply` chose. Any folder that it finds there counts as another, so a change to a new folder's permissions during the stop is taken back.
- They take an empty folder of mode 700 for half made if it's new and has an old folder's name, or that of a new path that's to have a lock. It's made afresh if its path is needed.
- If another user has moved away a folder that the user who runs `resume` can't make alike, it stops with exit code 3, and root can finish the run.
- A journal from before Windows ACLs counted gets them from the folders that still exist, and a recovery moves such a folder back if its old path is needed, even if that saves no operations. A folder that such a run has removed is taken to have had none.
- If `undo` has to make again a folder that had an ACL, or that the user who runs it can't make alike, it leaves it private and says so. It has to if the folder is gone, or if moving it back would break rule 5 or rule 9. So does `resume`, in the rare case that it would have to move a folder with an ACL against rule 9. With a journal of version 1, a removed folder that the first user couldn't have remade counts as having had an ACL.

## Limits
- Only the journal's owner is checked, and not which tree it was written for. So whoever can write in two roots can move my own journal from one to the other. A disk that gives my files to another user, as NFS may do with root's, needs `--trust` for my own run.
- A folder that no path leads into may travel with the one above it and be put back, even if a run in it is unfinished.
- Below the root, a recovery would also add to an empty file or a record that someone made during the stop. If the disk keeps no time of creation, it takes a file for new if the journal lists its folder without it. So in a folder that no path leads into, only `apply`'s record can be shared there.
- A journal from before the plan was saved gives `resume` no locks for new paths, and names neither the table nor the record. A recovery then also takes a file for new by that listing, or if it's a record that has been added to since the run began.
- If a power cut loses the mode that `resume` gave a folder at a new path, but not a move into it, the folder stays at mode 700, as if someone had chosen that.
- Only the symbolic links below the root are looked at for the record. If its path enters the root by a link outside it, or $PWD is wrong, and it then leaves by a link, the refusal still comes with the runtime's advice about package.stet.
- If a disk such as NFS leaves a file with both its names, that move isn't recorded, even if removing the spare name then completes it.
- A run doesn't fall back on single moves. If an unlisted file can't be moved (`chattr +i`), it still travels with its folder, and then can't be put back. `resume` stops at the same step each time, but `undo` works.
- A table that's cut off in the middle of its last new path sends that file to the shorter path. With `--null`, it's refused.
- A recovery takes a new file for a removed one if it has the same inode, name, size and time, as it may after a restore from a backup.
- A recovery knows a folder by its inode and its time of creation. If the disk or the journal (version 1) lacks that time, a new folder with the same inode and path can be taken for it, and one that was set to mode 700 is taken for half made and gets its old permissions back.
- Rule 9 can't help a file that an older program, or a change during a stop, has already exposed. It stays so until the recovery moves it.
- Rule 5 goes by an estimate in tangled tables. When steps wait for each other in a ring, one entry needs a temporary name. Moves whose saving is in doubt for that reason are tested by planning without them, but only for about a second, which a table of 1,500 files with many rings can use up. The rest are charged for short rings, but not always for long ones. So a move may be kept that doesn't pay, at a cost of no more than its temporary names. The plan as a whole is still shorter than moving the files singly, or no folder moves.
- If matching the folders takes more than a few seconds, the rest is done in another order. The matching is as good, but ties fall differently, which can add or save a few operations.
- A move only has to beat this program's order without it, which now and then takes a temporary name that a cleverer one wouldn't. In about one of 30,000 small tangles, a move only seems to pay for that reason.
- If folders with different permissions trade paths and files at random, planning can take memory that grows much faster than the table: 300 MB for 30,000 such folders.
