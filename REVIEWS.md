# Reviews

Bugs 1, 2, 4 and 5 below have been fixed, and so have gaps 1 and 3. Bug 3 and the other gaps are open.

## 2027-01-09, at 8cf1153

I tried the built program as root, on ext4, and timed it on tmpfs. Other users, power cuts, NFS and mounts weren't tried.
- About 55,000 random small runs, with owners, ACLs, links and `--keep-access`. Calls were failed or killed, files were made or removed during the stops, and the runs were resumed and undone, often several times. I checked paths, permissions, who could reach each file, and a mirror of the record. Those found no bug, but none of them removed a hard link.
- By hand: hard links, nested roots, odd tables, signals, closed and full outputs, and records that are links, pipes, devices or below the root.
- `plan` on over 20 shapes of table, with 100,000 to 1,000,000 files.

### Bugs

**1. If one of a file's hard links is removed during a stop, a recovery can move the file to that link's path.** Here a private file becomes public.

    mkdir -p docs/hr docs/public; chmod 700 docs/hr
    touch docs/a docs/hr/pay docs/public/index; ln docs/hr/pay docs/public/pay
    printf 'a\tb\nhr/pay\thr/pay-2026\npublic/index\tpublic/start\n' > moves.tsv
    regroup apply docs moves.tsv --record /dev/full    # stops after one move
    rm docs/public/pay
    regroup resume docs --skip-missing

- Right: `public/pay` is named as removed, and `hr/pay` ends at `hr/pay-2026` (rule 1), where only its owner can reach it.
- Seen: it says that what was at `hr/pay` has been replaced or removed, though that's untouched. It moves `hr/pay` to `public/pay`, removes the folder `hr`, deletes the journal and exits with 0. There's no `hr/pay-2026`. Without `--skip-missing` it refuses, and names the same wrong file.
- `undo --skip-missing`, after a run that stopped at its report (`> /dev/full`), likewise moves `hr/pay-2026` to `public/pay`, and not back to `hr/pay`.
- If `public/pay` is replaced instead, as by `sed -i`, both commands refuse even with `--skip-missing`: `"public/pay" is taken by something that isn't being moved`. They should leave the new file there and go on (rule 6).

**2. Planning takes 13 minutes for a million files that are regrouped from small folders into unrelated small folders.** Make an empty file at each old path of this table, and run `plan`:

    r = random.Random(1)  # Python
    for i in range(N):
        print(f"by-case/{r.randrange(N // 5)}/{i}.pdf\tby-customer/{r.randrange(N // 5)}/{i}.pdf")

- Right: seconds. A million files is the spec's size, and README.md gives up to 25 seconds for tables made to be hard, with up to 333,000 folders. This has 200,000 on each side, all with equal permissions, so it isn't the kind that NOTES.md names. With 50,000 on each side, a million files took 14 seconds.
- Seen: 3.5 s for N = 100,000, 16 s for 200,000, 89 s for 400,000 and 807 s for 1,000,000, with no output meanwhile. Other tests shared the machine's cores for part of that time.

**3. A named pipe or a shell's `>(…)` can't be the record.** Take README.md's first example, and `mkfifo f; cat f &`.

- Right: NOTES.md says that the record "may be a pipe or a device", so the reader gets the two lines.
- Seen: `apply docs moves.tsv --record f` exits with 2, and says `"f": it's a pipe, a socket or a device that can't be used here`, with the reader already waiting. `--record >(cat)` exits with 2, and says `"/dev/fd/63": access is denied`. Nothing is moved. Of the pipes that I tried, only `/dev/stdout` and `/dev/stderr` work.

### Known gaps that could hurt, for the owner to decide

README.md or NOTES.md allows each of these, and I saw each happen.

1. **`resume` can open up a private folder's files, with no warning from either command.** The table sends all of `hr` (mode 700) to a new `staff`. `apply` plans to move the folder whole, so it doesn't warn. It stops before that, and someone makes `hr/new`. `resume` then makes `staff` with mode 755, moves the files there and exits with 0.
2. **A journal from another root can change a folder's permissions.** I moved my journal from a root where `hr` had mode 777 to one where it had 700. `undo` refused and pointed to `--skip-missing`. With that, it set `hr` to 777 without saying so. Whoever can write in both roots can move the journal.
3. **A recovery's record can change one of the tree's files,** against rule 3. `resume docs --record docs/other/__init__.py` added its line to that empty file, in a folder that no row leads into.
4. **A table that's cut short renames a file wrongly.** A last row of `old/2`, a tab and `new/gui`, with no line break, is carried out with exit code 0, and can't be undone.
5. **`undo` can lock people out.** A folder with an ACL that the run had emptied and removed came back as root's, with mode 700 and no ACL. It does say so.
6. **A folder that keeps its path can lose its other attributes, with no warning.** Five files left `m` for `l`, and one stayed. `m`'s `user.*` attribute and its `chattr +d` (no dump) flag ended on `l`, and `m` had neither. A backup may go by those.
7. **`--skip-missing` in a copy of a stopped tree abandons the run.** After `cp -a`, as after a restore, every file counts as replaced. `resume --skip-missing` names them, deletes the journal and exits with 0, leaving one at `.regroup-parked-1`.

## 2027-01-09, a second review, at 613838b

The code is the same as above, so those findings stand. I looked where that review didn't, as root, on ext4 and tmpfs. Other users, power cuts, NFS and mounts still weren't tried.
- `plan`, a stopped `apply`, `undo` and `resume` on about 30 shapes of large table, most with 100,000 to 400,000 files, and many with the rows in several orders. That found both bugs.
- About 54,000 random small runs in which, during the stops, files and folders were renamed, copied, linked, removed or given other modes. No recovery panicked, lost a file or stopped on an error of its own.
- About 13,000 with many hard links, in which every file ended at its path, and 21,000 with the record in a random folder below the root, which every recovery could share.
- By hand: pipes, sockets and devices in the tree, paths of over 4,096 bytes or 1,500 levels, a working folder that moves, arguments that aren't UTF-8, tables from pipes, odd times, limits on open files and file size, and runs inside a stopped run's root.

### Bugs

**4. If two folders share files by hard links, `resume` can send each to the other's new path, so a private folder's files become public.** Unlike in bug 1 and gap 1, nothing changes during the stop, and there's no `--skip-missing`. In bash:

    mkdir -p docs/hr docs/public; chmod 700 docs/hr
    touch docs/a docs/hr/pay docs/hr/{1,2,3}; ln docs/hr/{1,2,3} docs/public
    { printf 'a\tb\n'
      for f in 1 2 3; do printf "public/$f\twww/$f\n"; done
      for f in 1 2 3 pay; do printf "hr/$f\tstaff/$f\n"; done; } > moves.tsv
    regroup apply docs moves.tsv --record /dev/full    # stops after one move
    regroup resume docs --record /dev/stdout

- Right: `hr` moves to `staff`, with mode 700, and `public` to `www`, with 755. That's what `plan` lists and what an unbroken `apply` does. `pay` has just one name, and only its owner should reach it.
- Seen: `resume` moves `hr/pay` to `public/pay`, `public` to `staff` and `hr` to `www`, and exits with 0. So `staff` has mode 755 and anyone can read `staff/pay`, while `www` has 700 and shuts its readers out. Neither command warns. With `hr`'s rows first it goes right. With `--keep-access` the modes are right, but it takes 9 operations in place of 2.
- **With such links, a recovery can also lose nearly all the savings.** Make ten folders `rel0` to `rel9`, each with links to the same 10,000 files in 100 subfolders. Send each `relN/…` to `archive/rN/…`, with the rows shuffled. The plan has 11 operations. After a stop at the sixth, `resume` took 44,905 operations where 5 would do, and `undo` took 44,942 where 6 would.

**5. Planning takes 5 minutes for a million files in numbered batches whose boundaries shift.** Unlike bug 2's table, this has nothing random, and only 91,000 folders. Make an empty file at each old path, and run `plan`:

    for i in range(N):  # Python
        print(f"batch/{(i + 5) // 11}/{i}.pdf\tbatch/{i // 11 + 1}/{i}.pdf")

- Right: seconds. README.md gives up to 25 for tables made to be hard. Batches of 10 that shift by 5 or 6 took under a second for 100,000 files.
- Seen: 3 s for N = 100,000, 10 s for 200,000, 45 s for 400,000 and 315 s for 1,000,000. Other tests shared the machine for part of that time.
- **`undo` can be as slow where `plan` was quick.** For each `i` from 1 to N / 3, make `v/i/a`, `v/i/b` and `v/i/c`, and send `a` and `c` to `v/(i-1)`. Stop `apply` halfway. `undo` took 7 s for N = 100,000 and 27 s for 200,000. For 400,000, which took 4 s to plan, I gave up after 100 s.

### More known gaps that could hurt, for the owner to decide

README.md or NOTES.md allows each of these, or warns against what leads to it, and I saw each happen.

8. **One small folder can set the owner and mode of a whole new tree, with no warning.** The table sends `drop/readme` to `library/readme`, and other folders' files to subfolders of `library`. So `drop` becomes `library`. When `drop` was user 1001's, with mode 700, the public manuals ended behind that. When it had 777, so did `library`, where anyone can then swap the manuals' folder for their own.
9. **`resume` can take back what someone did during the stop to protect a file, and doesn't say so.** I moved the unlisted `pub/pay` into `hr` (mode 700), and `resume` moved it back to `pub`. I made the table's new folder by hand with mode 700, and `resume` replaced it with one of 755.
10. **A run in a subfolder can block a stopped run above it.** `apply docs/sub` renamed a file of the stopped run in `docs`, and exited with 0. `resume` and `undo` in `docs` then both refused, and called the file replaced or removed. The other way round, `resume docs` took away the files of a stopped run in `docs/old`, and left that run's journal behind.
11. **A name that ends in a carriage return loses it.** macOS makes such files, as `Icon\r`. A table from `find old -type f -printf 'old/%P\tnew/%P\n'` renamed one to `new/Icon`, with exit code 0.
12. **A hard link that's made during a stop can be taken for the listed file.** After `ln docs/old/1 docs/zz/1`, where a row also leads into `zz`, `resume` refuses even with `--skip-missing`. It says to remove `old/1`, the listed file, as "a spare name". If you do, it moves the new link, so `zz/1` is gone.
13. **Files leave a folder of mode 711 for a new one of 755 with no warning,** since 711 counts as open to all. Anyone can then list names that were secret.
