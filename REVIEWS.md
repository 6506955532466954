# Reviews

## 2027-01-09, at 8cf1153

I tried the built program as root, on ext4, and timed it on tmpfs. Other users, power cuts, NFS and mounts weren't tried.
- About 55,000 random small runs, with owners, ACLs, links and `--keep-access`. Calls were failed or killed, files were made or removed during the stops, and the runs were resumed and undone, often several times. I checked paths, permissions, who could reach each file, and a mirror of the record. Those found no bug, but none of them removed a hard link.
- By hand: hard links, nested roots, odd tables, signals, closed and full outputs, and records that are links, pipes, devices or below the root.
- `plan` on over 20 shapes of table, with 100,000 to 1,000,000 files.

### Bugs

**1. If one of a file's hard links is removed during a stop, a recovery can move the file to that link's path.** Here a private file becomes public.

    mkdir -p docs/hr docs/public; chmod 700 docs/hr
    touch docs/a docs/hr/pay docs/public/index; ln docs/hr/pay docs/public/pay
    printf 'a\tb\nhr/pay\thr/pay-2026\npublic/index\tpublic/start\n' > moves.tsv
    regroup apply docs moves.tsv --record /dev/full    # stops after one move
    rm docs/public/pay
    regroup resume docs --skip-missing

- Right: `public/pay` is named as removed, and `hr/pay` ends at `hr/pay-2026` (rule 1), where only its owner can reach it.
- Seen: it says that what was at `hr/pay` has been replaced or removed, though that's untouched. It moves `hr/pay` to `public/pay`, removes the folder `hr`, deletes the journal and exits with 0. There's no `hr/pay-2026`. Without `--skip-missing` it refuses, and names the same wrong file.
- `undo --skip-missing`, after a run that stopped at its report (`> /dev/full`), likewise moves `hr/pay-2026` to `public/pay`, and not back to `hr/pay`.
- If `public/pay` is replaced instead, as by `sed -i`, both commands refuse even with `--skip-missing`: `"public/pay" is taken by something that isn't being moved`. They should leave the new file there and go on (rule 6).

**2. Planning takes 13 minutes for a million files that are regrouped from small folders into unrelated small folders.** Make an empty file at each old path of this table, and run `plan`:

    r = random.Random(1)  # Python
    for i in range(N):
        print(f"by-case/{r.randrange(N // 5)}/{i}.pdf\tby-customer/{r.randrange(N // 5)}/{i}.pdf")

- Right: seconds. A million files is the spec's size, and README.md gives up to 25 seconds for tables made to be hard, with up to 333,000 folders. This has 200,000 on each side, all with equal permissions, so it isn't the kind that NOTES.md names. With 50,000 on each side, a million files took 14 seconds.
- Seen: 3.5 s for N = 100,000, 16 s for 200,000, 89 s for 400,000 and 807 s for 1,000,000, with no output meanwhile. Other tests shared the machine's cores for part of that time.

**3. A named pipe or a shell's `>(…)` can't be the record.** Take README.md's first example, and `mkfifo f; cat f &`.

- Right: NOTES.md says that the record "may be a pipe or a device", so the reader gets the two lines.
- Seen: `apply docs moves.tsv --record f` exits with 2, and says `"f": it's a pipe, a socket or a device that can't be used here`, with the reader already waiting. `--record >(cat)` exits with 2, and says `"/dev/fd/63": access is denied`. Nothing is moved. Of the pipes that I tried, only `/dev/stdout` and `/dev/stderr` work.

### Known gaps that could hurt, for the owner to decide

README.md or NOTES.md allows each of these, and I saw each happen.

1. **`resume` can open up a private folder's files, with no warning from either command.** The table sends all of `hr` (mode 700) to a new `staff`. `apply` plans to move the folder whole, so it doesn't warn. It stops before that, and someone makes `hr/new`. `resume` then makes `staff` with mode 755, moves the files there and exits with 0.
2. **A journal from another root can change a folder's permissions.** I moved my journal from a root where `hr` had mode 777 to one where it had 700. `undo` refused and pointed to `--skip-missing`. With that, it set `hr` to 777 without saying so. Whoever can write in both roots can move the journal.
3. **A recovery's record can change one of the tree's files,** against rule 3. `resume docs --record docs/other/__init__.py` added its line to that empty file, in a folder that no row leads into.
4. **A table that's cut short renames a file wrongly.** A last row of `old/2`, a tab and `new/gui`, with no line break, is carried out with exit code 0, and can't be undone.
5. **`undo` can lock people out.** A folder with an ACL that the run had emptied and removed came back as root's, with mode 700 and no ACL. It does say so.
6. **A folder that keeps its path can lose its other attributes, with no warning.** Five files left `m` for `l`, and one stayed. `m`'s `user.*` attribute and its `chattr +d` (no dump) flag ended on `l`, and `m` had neither. A backup may go by those.
7. **`--skip-missing` in a copy of a stopped tree abandons the run.** After `cp -a`, as after a restore, every file counts as replaced. `resume --skip-missing` names them, deletes the journal and exits with 0, leaving one at `.regroup-parked-1`.
