#!/usr/bin/env python3
"""Runs the built program on what the simulated disk can't show. It starts in an empty folder."""
import errno
import os
import struct
import subprocess


def make_files(root, paths):
    for path in paths:
        os.makedirs(os.path.dirname(os.path.join(root, path)), exist_ok=True)
        with open(os.path.join(root, path), "wb") as file:
            file.write(path)


def contents(root):
    found = {}
    for folder, _, names in os.walk(root):
        for name in names:
            with open(os.path.join(folder, name), "rb") as file:
                found[os.path.relpath(file.name, root)] = file.read()
    return found


def apply(root, moves):
    """Carries out the moves, and returns the report's counts."""
    table = b"".join(old + b"\0" + new + b"\0" for old, new in moves.items())
    command = [os.environ["PROGRAM"], "apply", "--null", root, "-"]
    report = subprocess.run(command, input=table, stdout=subprocess.PIPE, check=True).stdout
    return {name.strip(): int(n) for name, n in (l.split(": ") for l in report.decode().splitlines())}


def test_any_bytes_can_be_a_name():
    names = [b"tab\there", b"line\nbreak", b"latin-\xe5\xe4\xf6", "växel".encode(), b"-", b"n" * 255]
    moves = {b"\xe5/" + name: b"\xe4\n/" + name for name in names} | {b"\xe5/x": b"\xff"}
    make_files(b"names", [*moves, b"\xe5/stays\xfe"])
    assert apply(b"names", moves)["folders moved whole"] == 1
    expected = {new: old for old, new in moves.items()} | {b"\xe5/stays\xfe": b"\xe5/stays\xfe"}
    assert contents(b"names") == expected


def test_paths_can_be_longer_than_path_max():
    deep = b"/".join([b"d" * 200] * 30)
    make_files(b"deep", [b"a"])
    apply(b"deep", {b"a": deep + b"/a"})
    apply(b"deep", {deep + b"/a": b"b"})
    assert os.listdir(b"deep") == [b"b"]


def test_a_folder_with_an_acl_stays_if_its_path_is_needed():
    moves = {b"a/%d" % i: b"b/%d" % i for i in range(9)}
    make_files(b"acl", [*moves, b"a/stays"])
    anyone = 0xFFFFFFFF
    entries = [(1, 7, anyone), (2, 0, 1234), (4, 5, anyone), (16, 5, anyone), (32, 5, anyone)]
    acl = struct.pack("<I", 2) + b"".join(struct.pack("<HHI", *entry) for entry in entries)
    try:
        os.setxattr(b"acl/a", "system.posix_acl_access", acl)
    except OSError as error:
        if error.errno != errno.EOPNOTSUPP:
            raise
        print("skipped a case, since this file system has no ACLs")
        return

    assert apply(b"acl", moves)["folders moved whole"] == 0
    assert apply(b"acl", {b"a/stays": b"c/stays"})["folders moved whole"] == 1
    assert os.getxattr(b"acl/c", "system.posix_acl_access") == acl


for name, test in list(globals().items()):
    if name.startswith("test_"):
        test()
