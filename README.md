# regroup

Moves files to the paths that a table gives, with few renames. It matches old folders to new ones by how many entries they would keep together, moves those whole, and handles the exceptions singly. It's for Linux.

Build it with `stet release -o out/regroup`. Then, with out/ on your PATH:

    mkdir -p docs/old && touch docs/old/a docs/old/b docs/old/c
    printf 'old/a\tnew/a\nold/b\tnew/b\nold/c\tattic-c\n' > moves.tsv
    regroup plan docs moves.tsv     # lists the operations, and moves nothing
    regroup apply docs moves.tsv    # carries them out

`plan` prints this, and `apply` prints just the counts:

    move "old/c" to "attic-c"
    move folder "old" to "new"
    files with a new path: 3
    operations: 2
      folders moved whole: 1
      single moves: 1
      temporary names: 0
      folders made: 0
      folders removed: 0
    operations if moved singly: 5
    operations saved: 3

Each line of the table has a file's old path, a tab and its new path, both relative to the root (`docs` here). There's no header. With `--null`, each path ends in a NUL instead, so it can hold tabs and line breaks. `-` reads the table from standard input.

While it works, `apply` keeps a journal in the root, named `.regroup-journal`. If the run is killed, loses power or meets an error, `regroup resume docs` finishes it, and `regroup undo docs` puts everything back. Root can do either for another user's run, and folders keep their modes, owners and groups (NOTES.md has `undo`'s one exception). Don't let other programs change the tree during a run.

| Exit code | Meaning |
|-|-|
| 0 | Done |
| 1 | Refused, with the reasons on standard error. Nothing was moved |
| 2 | A wrong command line, or something that couldn't be read, locked or saved. Nothing was moved |
| 3 | Stopped partway. Resume it or undo it |

On a million files in ext4, a regrouping with 200 exceptions took 355 operations in place of 1,020,149, and 3 seconds. Shuffling them all, which saves nothing, took 25 seconds. Planning took under 500 MB of memory, and up to 20 seconds on tables made to be hard.

## How far it's checked

**Proved**
- A table whose rows give the same new path twice never gets as far as moving anything.
- Files are only moved by renames that don't replace anything, and only empty folders are removed. The journal is the only file that's written or deleted. `plan` changes nothing.
- A plan never has more operations than the program's own plan for moving the files singly.
- `apply` saves the journal before its first move, and removes it only once every operation has succeeded and it has synced. Which folders it syncs is only tested.

**Checked on every run.** Before anything moves, the operations are rehearsed on a copy of the names in memory. Each has to be possible in its turn, and every file, listed or not, has to end at its destination. That no plan skips this is proved. The rehearsal itself is only tested, and so are reading the table and the disk.

**Only tested**
- Every listed file ends at its requested path and every other where it began, on random tables and on large ones. slow/million.sh runs the large ones with a million files.
- Each folder that's moved whole saves operations: on random tables, the plan without that move is longer. NOTES.md has a limit on this for very large tables. Plans aren't always the shortest possible.
- Resuming and undoing, after simulated kills, power cuts and disk errors, and after real kills.
- Keeping folders' permissions, on random trees with owners and ACLs, where one user begins a run and another resumes or undoes it. Users other than root are only simulated, on a disk that lets anyone into any folder.

## The code

`rows` reads the table, `survey` the disk, and `layout` says what has to be where. `matching` proposes a `pairing` of folders, `pruning` withdraws the moves that don't pay, `schedule` orders the steps, and `operations` gives them paths. `plan` ties those together and runs the `rehearsal`. Only `mover`, `journal` and `recovery` change the disk.
