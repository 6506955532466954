#!/usr/bin/env python3
"""Times the planning of tables in which many folders compete for each other's new paths.

PROGRAM is the program's full path. The argument is the number of files, a million by default.
"""
import os
import random
import subprocess
import sys
import tempfile
import time

PROGRAM = os.environ["PROGRAM"]
FILES = int(sys.argv[1]) if len(sys.argv) > 1 else 1_000_000
SECONDS = 50  # twice what README.md gives, for a slow or busy machine


def make_table(moves, unlisted=()):
    for path in [*moves, *unlisted]:
        os.makedirs(f"docs/{os.path.dirname(path)}", exist_ok=True)
        os.close(os.open(f"docs/{path}", os.O_CREAT))
    with open("moves.tsv", "w") as table:
        table.writelines(f"{old}\t{new}\n" for old, new in moves.items())


def count_operations(title, *arguments):
    start = time.monotonic()
    output = subprocess.check_output([PROGRAM, *arguments], text=True, timeout=SECONDS)
    operations = int(output.split("\noperations: ")[1].split()[0])
    print(f"{title}: {operations} operations, in {time.monotonic() - start:.1f} s")
    return operations


def test_small_folders_are_regrouped_at_random():
    rng = random.Random(1)
    pick = lambda: rng.randrange(FILES // 5)
    make_table({f"by-case/{pick()}/{i}.pdf": f"by-customer/{pick()}/{i}.pdf" for i in range(FILES)})
    assert count_operations("regrouped", "plan", "docs", "moves.tsv") <= FILES * 1.01


def test_batches_shift():
    make_table({f"batch/{(i + 5) // 11}/{i}.pdf": f"batch/{i // 11 + 1}/{i}.pdf" for i in range(FILES)})
    assert count_operations("shifted", "plan", "docs", "moves.tsv") <= FILES * 6 / 11 * 1.01


def test_a_shift_is_undone_from_halfway():
    versions = range(1, FILES // 3 + 1)
    moves = {f"v/{i}/{name}": f"v/{i - 1}/{name}" for i in versions for name in "ac"}
    make_table(moves, [f"v/{i}/b" for i in versions])
    command = [PROGRAM, "apply", "docs", "moves.tsv", "--record", "/dev/stdout"]
    with subprocess.Popen(command, stdout=subprocess.PIPE) as process:
        for _ in range(len(moves) // 2):
            process.stdout.readline()
        process.kill()
        done = len(moves) // 2 + len(process.stdout.readlines()) + 1
    assert count_operations("undone", "undo", "docs") <= done * 1.01


for name, test in list(globals().items()):
    if name.startswith("test_"):
        with tempfile.TemporaryDirectory() as folder:
            os.chdir(folder)
            test()
