# regroup

Moves files to the paths that a table gives, with few renames. It matches old folders to new ones by how many entries they would keep together, moves those whole, and handles the exceptions singly. It's for Linux.

Build it with `stet release -o out/regroup`. Then, with out/ on your PATH:

    mkdir -p docs/old && touch docs/old/a docs/old/b docs/old/c
    printf 'old/a\tnew/a\nold/b\tnew/b\nold/c\tattic-c\n' > moves.tsv
    regroup plan docs moves.tsv     # lists the operations, and moves nothing
    regroup apply docs moves.tsv    # carries them out

`plan` prints this, and `apply` prints just the counts:

    move "old/c" to "attic-c"
    move folder "old" to "new"
    files with a new path: 3
    operations: 2
      folders moved whole: 1
      single moves: 1
      temporary names: 0
      folders made: 0
      folders removed: 0
    operations if moved singly: 5
    operations saved: 3

Each line of the table has a file's old path, a tab and its new path, both relative to the root (`docs` here). There's no header. With `--null`, each path ends in a NUL instead, so it can hold tabs and line breaks. `-` reads the table from standard input.

While it works, `apply` keeps a journal in the root, named `.regroup-journal`. If the run is killed, loses power or meets an error, `regroup resume docs` finishes it, and `regroup undo docs` puts everything back. Folders keep their modes, owners and groups, even if root ends another user's run (NOTES.md has `undo`'s one exception). Don't let other programs change the tree during a run.

If `apply` planned to move a folder with a lock (see below) whole to a new path, `resume` sees that the path gets that lock, even if it has to make a folder there. If it can't give the lock, it leaves the folder private and says so. Changes to permissions during the stop are kept, so an empty folder that it finds there keeps what it has, with a warning if that's open to all.

`resume` and `undo` tell a file's hard links apart by their names and the folders that they're in. That has these limits:
- If links to one file take each other's names in a ring, the disk looks the same before and after. They're then left in their folders, and each path still ends with the same file.
- A change during the stop can leave a link that could be either of two, as when one was to take the other's name and one of them is removed. It's then taken for the one that needs no move of its own.
- A link that someone has moved elsewhere is only sent on if there's one for each missing link of that file. Otherwise it stays where it is, and they all count as removed.
- For a run that an older program began, a link in a folder that has yet to move may be taken for another.

`plan` and `apply` are refused while a run is unfinished, in the root or in any folder that an old or a new path leads into. They don't look into other folders, or above the root, so they won't notice a run there.

A folder's permissions are its mode, owner, group and ACL. Samba's Windows ACL (`security.NTACL`) counts as an ACL. An SELinux label doesn't, so a folder that's made again gets whatever label the system gives it.

No step puts a file where someone can reach it who can reach neither its old path nor its new one. Where moving a folder whole could do that, its files are moved singly.

`resume` and `undo` only follow a journal that belongs to the user who runs them. For another user's, give that user's number, as in `regroup undo docs --trust 1001`.

**`--trust` trusts that user with the whole tree.** Anyone who can write in the root can forge a journal. If root follows it, root will move any file below the root, and set the mode and owner of any folder there, as that journal says. So only name a user whom you'd allow to do that.

| Exit code | Meaning |
|-|-|
| 0 | Done |
| 1 | Refused, with the reasons on standard error. Nothing was moved |
| 2 | A wrong command line, or something that couldn't be read, locked, saved or used as the record. Nothing was moved |
| 3 | Stopped partway. Resume it or undo it |

On a million files in ext4, a regrouping with 200 exceptions took 355 operations in place of 1,020,149, and 3 seconds. Shuffling them all, which saves nothing, took 25 seconds. On tables made to be hard, with up to 333,000 folders, planning took up to 25 seconds and 800 MB of memory. NOTES.md has one kind that takes more.

## Keeping a record

With `--record FILE`, `apply`, `resume` and `undo` add a line to FILE for each operation that they carry out, in order and worded as `plan` words it. So whoever keeps a mirror can repeat them:

    regroup apply docs moves.tsv --record done.log
    regroup resume docs --record done.log    # if that run stopped

FILE is relative to the working folder, and `-` is an ordinary name. If it's missing, it's made with the default permissions, so it may show private names to others. Its folder isn't made. Each command records only if it's given the option, and a refused one leaves FILE alone.

If FILE can't be used, the command exits with 2 before anything moves. If a write fails later, the run stops with 3 and names the operation that's done but not recorded, though part of its line may be there. After any other error, the record has just the operations that were carried out. A folder counts as made even if it has yet to get its permissions.

The option has these limits:
- **After a kill (Ctrl-C too) or a power cut, the record may be out of step with the tree.** It can lack operations that happened, or have some that the disk lost, and `resume` and `undo` don't mend it.
- FILE may be below the root, but not in a folder that the run moves or removes, or at a path that the run needs.
- It can't be the table, or a file that was below the root before the run began, by any name. So below the root, `apply` only takes a new name. A run and its recoveries can share a record that one of them has made there.
- It can't be reached by a symbolic link that leads from below the root to outside it.

## Permissions for new folders

A *new folder* is at a path that had no folder before the run. Normally it gets the default permissions, or those of a folder that moves there whole. With `--keep-access`, `plan` and `apply` give it the permissions that its files had. Its *files* are all that end anywhere below it.

A *lock* is the permissions of a folder that isn't open to all, which means that someone lacks `x` or that it has an ACL. A path is *behind* the locks of all the folders above it, the root included. Equal permissions are the same lock, and any others differ. So **locks with different owners differ**, even if their modes and groups are the same.

From the top down, each new folder takes the first of these that applies:

1. A lock that all its files were behind, and that it isn't behind itself. Of several, it takes the one nearest the root on the old path of its earliest row.
2. The permissions of the folders that held more than half of its files directly, unless that's a lock which some of its files weren't behind.
3. The permissions of the folder above it.

It ends with exactly those, whatever the umask or a default ACL says. A folder only moves whole to its path if it has them already, so the plan may be longer. Between the operations and the counts, `plan` names the old folder that each new one is like, with `.` for the root:

    folder "dok/sv" is like "produkter/p1"

The option has these limits:
- The table is refused if a file would end directly in a new folder without being behind every lock that it was behind. So files with different locks often can't share a new folder. The message gives the earliest such row.
- It's refused if you couldn't make a new folder with its permissions, even if one could move there whole. Nobody can make one with an ACL. Unless you're root, it has to be your own, in one of your groups, and give you `rwx`.
- Folders that exist keep their own permissions, and a file that ends directly in one may be reached by more people than before. That's your choice, so the way past either refusal is to make the folder yourself first.

`resume` and `undo` don't take the option. `resume` gives each new folder what `apply` had chosen, even if the old folder is gone by then, and `undo` removes them.

Without the option, `plan` and `apply` warn on standard error if files will end directly in new folders without a lock that they were behind, and say how many. A folder that's made with the default permissions counts as no lock.

## How far it's checked

The proofs start from the table's rows and from what was found on the disk, and end at the calls that change it. They don't cover a kill or a power cut. They assume that a rename carries along all that's below it and moves nothing else (src/effects.stet), and that no other program changes the tree.

**Checked on every run.** The planner itself isn't proved. Before anything moves, its operations are rehearsed on a copy of the names and permissions in memory, and `apply` checks that its user can remake each folder that needs it. A plan that fails stops the program with a panic, and nothing is moved. So where the list below says how files and folders end up, what's proved is that no plan skips these checks, and that a plan which passes has that effect.

**Proved**
- `apply` takes each listed file to the path in its row. Every other file that it found ends where it began, and so does all that's in the folders that it didn't look into.
- The operations are carried out once each and in order, and none follows one that failed.
- Nothing is moved if the table gives the same new path twice, or sends a file onto an unlisted one, into one, or onto a folder that holds one.
- Files are only moved by renames that don't replace anything, and only empty folders are removed. The journal is the only file that's saved or deleted, and the one that `--record` names is the only one that's added to. `plan` changes nothing.
- After `apply`, a path that had a folder and still needs one has the same mode, owner and group, and an ACL with the same checksum. A folder that has to be made again is private until it's given its permissions, and one that had an ACL is never made again. That it loses any ACL that it inherits is only tested.
- After `apply --keep-access`, each new folder has the permissions that were chosen for it, and a file that ends directly in one is behind every lock that it was behind. That's checked on every run, and the table is refused otherwise. Which permissions are chosen, and which count as a lock, is only tested.
- A plan never has more operations than its report gives for moving the files singly. That number is only tested.
- `apply` saves the journal before its first move, and removes it only once every operation has succeeded and it has synced. The journal has each file's old and new path, its inode and a checksum of its size and time, and the folders' permissions, including those chosen for new ones. It reads back as it was saved.
- `resume` takes a file with each saved inode to its new path, and `undo` to its old one. Telling the file from a newer one with its inode is only tested, and so is telling its hard links apart. **This isn't proved with `--skip-missing`.**
- `resume` and `undo` only follow a journal that belongs to the user who runs them, or to the one that `--trust` names, even if someone swaps it as they read it. That such a journal is accepted is only tested.
- `resume` and `undo` write no file but the record, and sync the root before their first move.
- With `--record`, each operation's line is written once, after it's carried out and before the next begins, and no operation follows a failed write. A refused command, or one without the option, opens no record. An operation that fails gets a line only if a look at the disk finds that it took effect. That look, and the wording of the lines, are only tested.

**Only tested**
- Reading the command line and the table's text, and reading names, inodes and permissions from the disk, which includes what counts as an ACL.
- That every table that leaves its files room is accepted, and gets a plan that passes and that the system can carry out: on random tables and on large ones. slow/million.sh runs the large ones with a million files, and slow/hard_tables.py times three in which many folders compete.
- The other reasons for refusing a table, such as an unfinished run below the root, and that no folder is missing or left over in the end.
- That no step lets anyone reach a file who can reach neither of its paths. On random trees with modes, owners and ACLs, five simulated people try every file after each rename and each change of permissions in `apply`, `resume` and `undo`, and after power cuts. For `resume` and `undo`, the test takes a folder at a wholly new path to be open to all.
- That `--keep-access` chooses by the three rules and refuses just the tables that it should, and that the warning's number is right, against a slow model on random trees. So is that `resume` gives new folders what was chosen, and that the five people reach no file that ends directly in a new folder that they couldn't before, wherever a run stops.
- Each folder that's moved whole saves operations. On random tables, the program's plan without that move is longer, and on 2,000 fixed ones, so is the best order that a slow model can find. Tables that use up the budget for this are tested too. NOTES.md has two known exceptions. Plans aren't always the shortest possible.
- That `resume` and `undo` find the files, leave new ones alone and sync the right folders, after simulated kills, power cuts and disk errors, and after real kills. That includes runs in which files are removed, edited and made during the stop. Which folders `apply` syncs is only tested too, and so is the lock.
- That the record brings a mirror to where the tree is, when any one call to the disk fails, and through random runs, resumes and undos. So is that it isn't in a run's way, the table, or a file that was in the tree.
- That each hard link ends at its own path, by following every rename through random runs that stop several times, and that the right ones are named when some are removed.
- That `resume` ends with each lock that an unbroken run brings to a new path, on random trees where new files keep folders from moving whole.
- That `resume` and `undo` keep folders' permissions, on random trees with owners, ACLs and a default ACL, where one user begins a run and another ends it. So is keeping a change that someone made during the stop. Users other than root are only simulated, on a disk that lets anyone into any folder. A few cases use real ACLs.

## The code

`rows` reads the table, `survey` the disk, and `layout` says what has to be where. `likeness` chooses permissions for new folders, and `locks` finds the files that would lose one of their locks. `matching` proposes a `pairing` of folders, `pruning` withdraws the moves that don't pay and those that `exposure` finds risky, `schedule` orders the steps, and `operations` gives them paths. `plan` ties those together and runs the `rehearsal` on a `stage`. Only `mover`, `journal` and `recovery` change the tree, and they set permissions through `access`. `record` writes the record, once `record_place` and `way_out` have checked where it is. For a recovery, `stamp` tells a file from a newer one with its inode, `links` tells its hard links apart, and `brought_locks` keeps the locks that were to move to new paths. The main claims are in `commands`.
