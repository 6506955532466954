#!/usr/bin/env python3
"""Runs the built program on large tables, and checks where each file ends by its inode.

It starts in an empty folder. Its argument is the number of files, a multiple of 10,000.
"""
import os
import random
import shutil
import subprocess
import sys
import time

PROGRAM = os.environ["PROGRAM"]
FILES = int(sys.argv[1]) if len(sys.argv) > 1 else 100_000
rng = random.Random(1)


def inodes(folder="docs", prefix=""):
    found = {}
    for entry in os.scandir(folder):
        if entry.is_dir():
            below = inodes(entry.path, f"{prefix}{entry.name}/")
            assert below, f"{entry.path} was left empty"
            found |= below
        else:
            found[prefix + entry.name] = entry.inode()
    return found


def write_table(before, moves):
    """Returns what `inodes` should find afterwards."""
    with open("moves.tsv", "w") as table:
        table.writelines(f"{old}\t{new}\n" for old, new in moves.items())
    return {moves.get(path, path): inode for path, inode in before.items()}


def run(title, *arguments):
    """Returns the number of operations."""
    start = time.monotonic()
    report = subprocess.run([PROGRAM, *arguments], stdout=subprocess.PIPE, text=True, check=True)
    counts = dict(line.strip().split(": ") for line in report.stdout.splitlines())
    singly, operations = counts["operations if moved singly"], int(counts["operations"])
    print(f"{title}: {operations} operations in place of {singly}, in {time.monotonic() - start:.1f} s")
    return operations


def apply(title, before, moves, *options):
    after = write_table(before, moves)
    operations = run(title, "apply", "docs", "moves.tsv", *options)
    assert inodes() == after
    return after, operations


def replay(before, record):
    """Returns what `inodes` finds on a mirror that has repeated a record of single moves."""
    mirror = dict(before)
    with open(record) as lines:
        for line in lines:
            verb, old, _, new, end = line.split('"')
            assert verb in ("move ", "park ") and end == "\n" and new not in mirror
            mirror[new] = mirror.pop(old)
    return mirror


def kill_midway(paths, *options):
    """Starts a run, and kills it as soon as one of these paths has gone."""
    command = [PROGRAM, "apply", "docs", "moves.tsv", *options]
    process = subprocess.Popen(command, stdout=subprocess.DEVNULL)
    while process.poll() is None and all(os.path.exists(f"docs/{path}") for path in paths):
        time.sleep(0.001)
    process.kill()
    process.wait()
    assert os.path.exists("docs/.regroup-journal"), "the run ended before it could be killed"


def make_file(path):
    os.close(os.open(f"docs/{path}", os.O_CREAT))


def shuffled(paths):
    return dict(zip(paths, rng.sample(list(paths), len(paths))))


def make_products():
    """Returns what `inodes` finds, which each stage takes and brings up to date for the next."""
    for i in range(FILES):
        folder = f"products/p{i // 10_000}/manual-{i // 100}"
        if i % 100 == 0:
            os.makedirs(f"docs/{folder}")
        make_file(f"{folder}/doc-{i}.xml")
    return inodes()


def regroup_by_line(files):
    """One file in 5,000 goes elsewhere, and one in 50,000 isn't listed."""
    moves = {}
    for i, path in enumerate(sorted(files)):
        _, product, manual, name = path.split("/")
        if i % 5000 == 1:
            moves[path] = f"archive/{name}"
        elif i % 50_000 != 2:
            moves[path] = f"library/line-{int(product[1:]) % 7}/{product}/{manual}/{name}"
    after, operations = apply("regrouped", files, moves)
    assert operations <= 10 + FILES // 2000
    return after


def rotate_manuals(files):
    """Every manual takes the path of the next, in one ring."""
    manuals = sorted({os.path.dirname(path) for path in files if path.startswith("library/")})
    successor = dict(zip(manuals, manuals[1:] + manuals[:1]))
    moves = {
        path: f"{successor[os.path.dirname(path)]}/{os.path.basename(path)}"
        for path in files
        if path.startswith("library/")
    }
    after, operations = apply("rotated", files, moves)
    assert operations <= len(manuals) + 1
    return after


def publish_private_product(files):
    """One of its files stays private. Only the folders that hold that file have to stay."""
    os.chmod("docs/library/line-0", 0o700)
    private = sorted(path for path in files if path.startswith("library/line-0/p0/"))
    moves = {path: path.replace("library/line-0/p0/", "published/") for path in private[1:]}
    after, operations = apply("published", files, moves)
    assert 100 <= operations <= 250
    return after


def shuffle(files):
    """Every file takes another's path, so nothing can be saved."""
    after, _ = apply("shuffled", files, shuffled(files))
    return after


def shuffle_with_record(files):
    after, _ = apply("shuffled and recorded", files, shuffled(files), "--record", "shuffle.log")
    assert replay(files, "shuffle.log") == after
    return after


def scatter_despite_kills(files):
    """Files are scattered over new folders. One killed run is undone, and a second is resumed."""
    moves = {path: f"scattered/{rng.randrange(FILES // 100)}/{os.path.basename(path)}" for path in files}
    after = write_table(files, moves)
    kill_midway(rng.sample(list(files), 3))
    operations = run("undone", "undo", "docs", "--record", "undo.log")
    with open("undo.log") as record:
        assert inodes() == files and len(record.readlines()) == operations
    kill_midway(rng.sample(list(files), 3))
    run("resumed", "resume", "docs")
    assert inodes() == after
    return after


def keep_access_despite_kill(files):
    """Five teams' folders are regrouped with --keep-access, and the run is killed.

    Every other folder's files get new names, so its new folder has to be made.
    """
    modes = [0o700, 0o750, 0o2770, 0o2775, 0o755]
    for i in range(FILES // 100):
        os.chmod(f"docs/scattered/{i}", modes[i % 5])
    moves = {}
    for path in files:
        _, folder, name = path.split("/")
        moves[path] = f"teams/{int(folder) % 5}/{folder}/{'new-' * (int(folder) % 2)}{name}"
    after = write_table(files, moves)
    kill_midway(rng.sample([path for path in files if "new-" in moves[path]], 3), "--keep-access")
    run("resumed with access kept", "resume", "docs")
    assert inodes() == after
    for i in range(FILES // 100):
        for folder in [f"docs/teams/{i % 5}", f"docs/teams/{i % 5}/{i}"]:
            assert os.stat(folder).st_mode & 0o7777 == modes[i % 5]


def start_afresh(moves):
    """Makes a tree of just these files, and writes their table."""
    shutil.rmtree("docs")
    for path in moves:
        os.makedirs(f"docs/{os.path.dirname(path)}", exist_ok=True)
        make_file(path)
    write_table({}, moves)


def plan(timeout=None):
    command = [PROGRAM, "plan", "docs", "moves.tsv"]
    return subprocess.check_output(command, text=True, timeout=timeout).splitlines()


def plan_many_tangles():
    """In each tangle, moving a folder only breaks even.

    There are far too many to test each by planning without it. One more folder does pay, so the
    plan isn't just given up for single moves.
    """
    moves = {"old/1": "new/1"}
    for i in range(2000):
        moves |= {f"{i}/c/2": f"{i}/c/a/2", f"{i}/c/a/3": f"{i}/c/a/a/3", f"{i}/c/a/5": f"{i}/c/a/a/5"}
    start_afresh(moves)
    assert [line for line in plan() if line.startswith("move folder")] == ['move folder "old" to "new"']


def plan_long_rings():
    """Folders trade paths at random between a private folder and a public one.

    Each sends one file elsewhere. Those that would expose that file are taken apart, which makes
    many long rings.
    """
    folders = [f"{['hr', 'public'][i % 2]}/{i // 1000}/{i}" for i in range(FILES // 3)]
    most, rest = shuffled(folders), shuffled(folders)
    moves = {}
    for folder in folders:
        for name, targets in [("1", most), ("2", most), ("3", rest)]:
            moves[f"{folder}/{name}"] = f"{targets[folder]}/{name}"
    start_afresh(moves)
    os.chmod("docs/hr", 0o700)
    plan(timeout=FILES / 2500)


def main():
    files = make_products()
    files = regroup_by_line(files)
    files = rotate_manuals(files)
    files = publish_private_product(files)
    files = shuffle(files)
    files = shuffle_with_record(files)
    files = scatter_despite_kills(files)
    keep_access_despite_kill(files)
    plan_many_tangles()
    plan_long_rings()
    shutil.rmtree("docs")


main()
