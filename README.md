# regroup

regroup is a Linux command that moves many files to the new paths that a table gives. Moving a million files one by one is slow, and floods a backup with changes. So regroup finds the folders whose files mostly stay together, moves those whole, and moves only the exceptions singly.

Every listed file ends at its new path, every other file ends where it began, and nothing is overwritten.

## Moving files

Build it with `stet release -o out/regroup`, and put out/ on your PATH. Then run this in an empty folder:

    mkdir -p docs/old && touch docs/old/a docs/old/b docs/old/c
    printf 'old/a\tnew/a\nold/b\tnew/b\nold/c\tattic-c\n' > moves.tsv
    regroup plan docs moves.tsv     # lists the operations, and moves nothing
    regroup apply docs moves.tsv    # carries them out

`plan` prints this, and `apply` prints just the counts:

    move "old/c" to "attic-c"
    move folder "old" to "new"
    files with a new path: 3
    operations: 2
      folders moved whole: 1
      single moves: 1
      temporary names: 0
      folders made: 0
      folders removed: 0
    operations if moved singly: 5
    operations saved: 3

The folder that you name, `docs` here, is the *root*. Each line of the table has a file's old path, a tab and its new path, both relative to the root. There's no header. To read the table from standard input, name it as `-`.

Folders are made as they're needed, and those that the table empties are removed. A table that can't be carried out, such as one that sends two files to one path, is refused before anything moves. Don't let other programs change the tree during a run. A finished run can't be undone.

| Exit code | Meaning |
|-|-|
| 0 | It's done. |
| 1 | It was refused, for the reasons on standard error. Nothing was moved. |
| 2 | The command line was wrong, another run is at work, or something couldn't be read, saved or used as the record. Nothing was moved. |
| 3 | It stopped partway. Resume it or undo it. |

On a million files in ext4, a regrouping with 200 exceptions took 355 operations in place of 1,020,149, and 3 seconds. Shuffling them all, which saves nothing, took 25 seconds. On tables made to be hard, with up to 333,000 folders, planning took up to 25 seconds and 800 MB of memory. The rare limits below have one kind that takes more.

### What happens to permissions

A folder's *permissions* are its mode, owner, group and access control list (ACL). A path that had a folder and still needs one keeps its permissions. A *new folder* is at a path that had no folder before the run. It gets the default permissions, or those of a folder that moves there whole.

A *lock* is the permissions of a folder that isn't open to all, which means that someone lacks `x` or that it has an ACL. A path is *behind* the locks of all the folders above it, the root included. `plan` and `apply` warn on standard error if files will end directly in new folders without a lock that they were behind, and say how many. `--keep-access`, below, prevents that.

No step puts a file where someone can reach it who can reach neither its old path nor its new one. Where moving a folder whole could do that, its files are moved singly.

## If a run stops

While it works, `apply` keeps a *journal* in the root, named `.regroup-journal`. If the run is killed, loses power or meets an error, either of these commands recovers it:

    regroup resume docs    # finishes the run
    regroup undo docs      # puts everything back

Until then, `plan` and `apply` are refused in that root, and so is any table whose old or new paths lead into it from above.

A recovery leaves new files where they are, and keeps changes that someone has made to folders' permissions. It refuses if a file has been replaced or removed since the run began. With `--skip-missing`, it names those files and goes on without them.

Folders keep their permissions, even if root ends another user's run. If `undo` has to make a folder again and can't give it what it had, such as an ACL, it leaves the folder private and says so. If `apply` planned to move a folder with a lock whole to a new path, `resume` gives that path the lock, or else warns that it hasn't.

## Options

### `--null`: paths with tabs or line breaks

With this option, `plan` and `apply` read a table in which each path ends in a NUL, in place of a tab or a line break.

### `--record FILE`: a list of what was done

With this option, `apply`, `resume` and `undo` add a line to FILE for each operation that they carry out, in order and worded as `plan` words it. So whoever keeps a mirror can repeat them:

    regroup apply docs moves.tsv --record done.log
    regroup resume docs --record done.log    # if that run stopped

FILE is relative to the working folder, and `-` is an ordinary name. If it's missing, it's made with the default permissions, so it may show private names to others. Its folder isn't made. Each command records only if it's given the option, and a refused one leaves FILE alone.

If FILE can't be used, the command exits with 2 before anything moves. If a write fails later, the run stops with 3 and names the operation that's done but not recorded, though part of its line may be there. After any other error, the record has just the operations that were carried out.

The option has these limits:
- **After a kill (Ctrl-C too) or a power cut, the record may be out of step with the tree.** It can lack operations that happened, or have some that the disk lost, and `resume` and `undo` don't mend it.
- FILE may be below the root, but not in a folder that the run moves or removes, or at a path that the run needs.
- It can't be the table, or a file that was below the root before the run began, by any name. So below the root, `apply` only takes a new name. A run and its recoveries can share a record that one of them has made there.
- It can't be reached by a symbolic link that leads from below the root to outside it.

### `--keep-access`: permissions for new folders

With this option, `plan` and `apply` give each new folder the permissions that its files had. Its *files* are all that end anywhere below it. From the top down, each new folder takes the first of these that applies:

1. A lock that all its files were behind, and that it isn't behind itself. Of several, it takes the one nearest the root on the old path of its earliest row.
2. The permissions of the folders that held more than half of its files directly, unless that's a lock which some of its files weren't behind.
3. The permissions of the folder above it.

Equal permissions are the same lock, and any others differ. So **locks with different owners differ**, even if their modes and groups are the same.

The folder ends with exactly those permissions, whatever the umask or a default ACL says. A folder only moves whole to its path if it has them already, so the plan may be longer. Between the operations and the counts, `plan` names the old folder that each new one is like, with `.` for the root:

    folder "dok/sv" is like "produkter/p1"

The option has these limits:
- The table is refused if a file would end directly in a new folder without being behind every lock that it was behind. So files with different locks often can't share a new folder. The message gives the earliest such row.
- It's refused if you couldn't make a new folder with its permissions, even if one could move there whole. Nobody can make one with an ACL. Unless you're root, it has to be your own, in one of your groups, and give you `rwx`.
- Folders that exist keep their own permissions, and a file that ends directly in one may be reached by more people than before. That's your choice, so the way past either refusal is to make the folder yourself first.

`resume` and `undo` don't take the option. `resume` gives each new folder what `apply` had chosen, even if the old folder is gone by then or someone has changed the new one, and `undo` removes them.

### `--trust UID`: another user's run

`resume` and `undo` only follow a journal that belongs to the user who runs them. For another user's, give that user's number, as in `regroup undo docs --trust 1001`.

**`--trust` trusts that user with the whole tree.** Anyone who can write in the root can forge a journal. If root follows it, root will move any file below the root, and set the mode and owner of any folder there, as that journal says. So only name a user whom you'd allow to do that.

## Rare limits

NOTES.md has the finer rules behind these.

### Tables and plans

- A table that's cut off in the middle of its last new path sends that file to the shorter path. A new path that ends in a carriage return, as macOS's `Icon\r` does, loses it. With `--null`, the first is refused and the second is kept.
- A run doesn't fall back on single moves. If an unlisted file can't be moved (`chattr +i`), it still travels with its folder, and then can't be put back. `resume` stops at the same step each time, but `undo` works.
- A bind mount of the same file system isn't recognized as a mount, and may stop the run partway.
- If folders with different permissions trade paths and files at random, planning can take memory that grows much faster than the table, such as 300 MB for 30,000 folders.

### Permissions

- Without `--keep-access`, even a small folder that moves whole sets the owner and mode of its new path, and so of the way to all that ends below it. There's no warning of that.
- A folder of mode 711 counts as open to all. So there's no warning if its files go where anyone can list their names.
- Samba's Windows ACL (`security.NTACL`) counts as an ACL, but an SELinux label doesn't. A folder that's made again gets whatever label the system gives it, and none of the old one's times, flags or other extended attributes.

### Changes during a stop

- A recovery can take back what someone did to protect a file, and doesn't say so. A file that was moved to another of the run's folders is still sent to its end, and an empty folder that was made at a new path may be replaced by one that moves there whole.
- In a copy of a stopped tree, as after `cp -a` or a restore, every file counts as replaced. `--skip-missing` then abandons the run, and may leave files under temporary names.
- A new file is taken for a removed one if it has the same inode, name, size and time.
- A hard link that's made during the stop, with the file's name in another of the run's folders, can be taken for the listed file. The recovery then refuses, and may call the listed name the spare one. Remove the new link instead.
- No command looks for an unfinished run above its root, or in a folder that no path leads into, and a recovery doesn't look for one at all. So a run can take away another's files, which then count as removed. A folder with an unfinished run may also travel with the one above it and be put back.
- Only a journal's owner is checked, and not which tree it was written for. So whoever can write in two roots can move your journal from one to the other, where `--skip-missing` can then change folders' permissions.
- A disk that gives your files to another user, as NFS may do with root's, needs `--trust` for your own run.

### Hard links

A recovery tells a file's hard links apart by their names and the folders that they're in.

- If links to one file take each other's names in a ring, the disk looks the same before and after. They're then left in their folders, and each path still ends with the same file.
- A change during the stop can leave a link that could be either of two, as when one was to take the other's name and one of them is removed. It's then taken for the one that needs no move of its own.
- A link that someone has moved elsewhere is only sent on if there's one for each missing link of that file. Otherwise it stays where it is, and they all count as removed.

## What's proved and what's only tested

The proofs start from the table's rows and from what was found on the disk, and end at the calls that change it. They don't cover a kill or a power cut. They assume that a rename carries along all that's below it and moves nothing else (src/effects.stet), and that no other program changes the tree.

### Checked on every run

The planner itself isn't proved. Before anything moves, its operations are rehearsed on a copy of the names and permissions in memory, and `apply` checks that its user can remake each folder that needs it. A plan that fails stops the program with a panic, and nothing is moved. So where the list below says how files and folders end up, what's proved is that no plan skips these checks, and that a plan which passes has that effect.

### Proved

- `apply` takes each listed file to the path in its row. Every other file that it found ends where it began, and so does all that's in the folders that it didn't look into.
- The operations are carried out once each and in order, and none follows one that failed.
- Nothing is moved if the table gives the same new path twice, or sends a file onto an unlisted one, into one, or onto a folder that holds one.
- Files are only moved by renames that don't replace anything, and only empty folders are removed. The journal is the only file that's saved or deleted, and the one that `--record` names is the only one that's added to. `plan` changes nothing.
- After `apply`, a path that had a folder and still needs one has the same mode, owner and group, and an ACL with the same checksum. A folder that has to be made again is private until it's given its permissions, and one that had an ACL is never made again. That it loses any ACL that it inherits is only tested.
- After `apply --keep-access`, each new folder has the permissions that were chosen for it, and a file that ends directly in one is behind every lock that it was behind. That's checked on every run, and the table is refused otherwise. Which permissions are chosen, and which count as a lock, is only tested.
- A plan never has more operations than its report gives for moving the files singly. That number is only tested.
- `apply` saves the journal before its first move, and removes it only once every operation has succeeded and it has synced. The journal has each file's old and new path, its inode and a checksum of its size and time, and the folders' permissions, including those chosen for new ones. It reads back as it was saved.
- `resume` takes a file with each saved inode to its new path, and `undo` to its old one. Telling the file from a newer one with its inode is only tested, and so is telling its hard links apart. **This isn't proved with `--skip-missing`.**
- `resume` and `undo` only follow a journal that belongs to the user who runs them, or to the one that `--trust` names, even if someone swaps it as they read it. That such a journal is accepted is only tested.
- `resume` and `undo` write no file but the record, and sync the root before their first move.
- With `--record`, each operation's line is written once, after it's carried out and before the next begins, and no operation follows a failed write. A refused command, or one without the option, opens no record. An operation that fails gets a line only if a look at the disk finds that it took effect. That look, and the wording of the lines, are only tested.

### Only tested

- The command line and the table's text are read correctly, and so are names, inodes and permissions on the disk, which includes what counts as an ACL.
- Every table that leaves its files room is accepted, and gets a plan that passes and that the system can carry out. That's tried on random tables and on large ones. slow/million.sh runs the large ones with a million files, and slow/hard_tables.py times three in which many folders compete.
- A table is refused for the other reasons, such as an unfinished run below the root. No folder is missing or left over in the end.
- No step lets anyone reach a file who can reach neither of its paths. On random trees with modes, owners and ACLs, five simulated people try every file after each rename and each change of permissions in `apply`, `resume` and `undo`, and after power cuts. For `resume` and `undo`, the test takes a folder at a wholly new path to be open to all.
- `--keep-access` chooses by the three rules and refuses just the tables that it should, and the warning's number is right. Those are compared with a slow model on random trees. `resume` gives new folders what was chosen, and the five people reach no file that ends directly in a new folder that they couldn't before, wherever a run stops.
- Each folder that's moved whole saves operations. On random tables, the program's plan without that move is longer, and on 2,000 fixed ones, so is the best order that a slow model can find. Tables that use up the budget for this are tested too. NOTES.md has two known exceptions. Plans aren't always the shortest possible.
- `resume` and `undo` find the files, leave new ones alone and sync the right folders, after simulated kills, power cuts and disk errors, and after real kills. That includes runs in which files are removed, edited and made during the stop. `apply` syncs the right folders too, and two runs never work on one root at once.
- The record brings a mirror to where the tree is, when any one call to the disk fails, and through random runs, resumes and undos. It's never in a run's way, the table, or a file that was in the tree.
- Each hard link ends at its own path, and the right ones are named when some are removed. The tests follow every rename through random runs that stop several times.
- `resume` ends with each lock that an unbroken run brings to a new path, on random trees where new files keep folders from moving whole.
- `resume` and `undo` keep folders' permissions, and any change that someone made to them during the stop. That's tried on random trees with owners, ACLs and a default ACL, where one user begins a run and another ends it. Users other than root are only simulated, on a disk that lets anyone into any folder. A few cases use real ACLs.
- Runs that older versions of the program began can be resumed and undone.

## The code

- **Planning.** `rows` reads the table, `survey` reads the disk, and `layout` says what has to be where. `matching` proposes a `pairing` of folders, `pruning` withdraws the moves that don't pay and those that `exposure` finds risky, `schedule` orders the steps, and `operations` gives them paths. `plan` ties those together and runs the `rehearsal` on a `stage`.
- **Permissions.** `requirement` has the rule for which permissions a path ends with. `likeness` chooses them for new folders, and `locks` finds the files that would lose a lock.
- **Changing the tree.** Only `mover`, `journal` and `restoring` do that, and they set permissions through `access`. `record` writes the record, once `record_place` and `way_out` have checked where it is.
- **Recovering.** `recovery` lays out what's left to do. `finding` finds the journal's files, with `stamp` to tell a file from a newer one with its inode, and `links` to tell its hard links apart. `brought_locks` keeps the locks that were to move to new paths, and `older_journals` makes up for what earlier versions didn't save.
- **Claims and tests.** The main claims are in `commands`. src/tests/commands runs the whole program on a simulated machine, src/tests/users has several users take turns on a fake disk, and src/tests/helpers has what they share. The scripts in test/ and slow/ run the built program.
