#!/usr/bin/env python3
"""Runs the built program on what the simulated disk can't show. It starts in an empty folder."""
import errno
import os
import struct
import subprocess
import time


def make_files(root, paths):
    for path in paths:
        os.makedirs(os.path.dirname(os.path.join(root, path)), exist_ok=True)
        with open(os.path.join(root, path), "wb") as file:
            file.write(path)


def contents(root):
    found = {}
    for folder, _, names in os.walk(root):
        for name in names:
            with open(os.path.join(folder, name), "rb") as file:
                found[os.path.relpath(file.name, root)] = file.read()
    return found


def read(path):
    with open(path, "rb") as file:
        return file.read()


def permissions(path):
    details = os.stat(path)
    acls = {name: os.getxattr(path, name) for name in os.listxattr(path) if "acl" in name}
    return details.st_mode & 0o7777, details.st_uid, details.st_gid, acls


def set_acl(folder, kind, user, rights):
    """Returns the ACL, or None if the file system has no ACLs."""
    anyone = 0xFFFFFFFF
    entries = [(1, 7, anyone), (2, rights, user), (4, 5, anyone), (16, 5, anyone), (32, 5, anyone)]
    acl = struct.pack("<I", 2) + b"".join(struct.pack("<HHI", *entry) for entry in entries)
    try:
        os.setxattr(folder, f"system.posix_acl_{kind}", acl)
    except OSError as error:
        if error.errno != errno.EOPNOTSUPP:
            raise
        print("skipped a case, since this file system has no ACLs")
        return None
    return acl


def deny_by_acl(folder, user):
    return set_acl(folder, "access", user, 0)


def has_times_of_creation(path):
    return subprocess.check_output(["stat", "--format=%W", path]).strip() != b"0"


def regroup(*arguments, table=None, **options):
    """Runs the program, with `table` on its standard input. Its outputs are read as text."""
    options = {"stdout": subprocess.PIPE, "stderr": subprocess.PIPE} | options
    outcome = subprocess.run([os.environ["PROGRAM"], *arguments], input=table, **options)
    outcome.stdout, outcome.stderr = (outcome.stdout or b"").decode(), outcome.stderr.decode()
    return outcome


def succeed(*arguments, **options):
    outcome = regroup(*arguments, **options)
    assert outcome.returncode == 0, outcome
    return outcome


def with_full_output(*arguments, **options):
    """Returns the exit code of a command that can't print its report."""
    with open("/dev/full", "w") as full:
        return regroup(*arguments, stdout=full, **options).returncode


def apply(root, moves, *options, umask=-1):
    """Carries out the moves, and returns the report's counts."""
    table = b"".join(old + b"\0" + new + b"\0" for old, new in moves.items())
    report = succeed("apply", "--null", root, "-", *options, table=table, umask=umask).stdout
    return {name.strip(): int(n) for name, n in (l.split(": ") for l in report.splitlines())}


def apply_but_stop(root, moves):
    """Leaves a run unfinished, with every file moved."""
    table = b"".join(old + b"\t" + new + b"\n" for old, new in moves.items())
    assert with_full_output("apply", root, "-", table=table) == 3


# Names and paths


def test_any_bytes_can_be_a_name():
    names = [b"tab\there", b"line\nbreak", b"latin-\xe5\xe4\xf6", "växel".encode(), b"-", b"n" * 255]
    moves = {b"\xe5/" + name: b"\xe4\n/" + name for name in names} | {b"\xe5/x": b"\xff"}
    make_files(b"names", [*moves, b"\xe5/stays\xfe"])
    assert apply(b"names", moves)["folders moved whole"] == 1
    expected = {new: old for old, new in moves.items()} | {b"\xe5/stays\xfe": b"\xe5/stays\xfe"}
    assert contents(b"names") == expected


def test_paths_can_be_longer_than_path_max():
    deep = b"/".join([b"d" * 200] * 30)
    make_files(b"deep", [b"a"])
    apply(b"deep", {b"a": deep + b"/a"})
    apply(b"deep", {deep + b"/a": b"b"})
    assert os.listdir(b"deep") == [b"b"]


# ACLs


def test_a_folder_with_an_acl_stays_if_its_path_is_needed():
    moves = {b"a/%d" % i: b"b/%d" % i for i in range(9)}
    make_files(b"acl", [*moves, b"a/stays"])
    acl = deny_by_acl(b"acl/a", 1234)
    if acl is None:
        return

    assert apply(b"acl", moves)["folders moved whole"] == 0
    assert apply(b"acl", {b"a/stays": b"c/stays"})["folders moved whole"] == 1
    assert os.getxattr(b"acl/c", "system.posix_acl_access") == acl


def test_a_windows_acl_counts_as_an_acl():
    moves = {b"manuals/%d" % i: b"library/%d" % i for i in range(1, 6)}
    make_files(b"samba", [*moves, b"manuals/keep"])
    try:
        os.setxattr("samba/manuals", "security.NTACL", b"\4\0staff")
    except OSError as error:
        if error.errno not in (errno.EOPNOTSUPP, errno.EPERM):
            raise
        print("skipped a case, since security.NTACL can't be set here")
        return

    assert apply(b"samba", moves)["folders moved whole"] == 0
    assert os.getxattr("samba/manuals", "security.NTACL") == b"\4\0staff"


def test_an_undo_gives_no_folder_the_acl_of_another():
    # Both folders merge into c, so one is moved whole and the other is removed.
    moves = {b"a/1": b"c/1", b"a/2": b"c/2", b"a/3": b"c/3", b"b/4": b"c/4"}
    make_files(b"undo", moves)
    acl = deny_by_acl(b"undo/a", 1234)
    if acl is None:
        return
    deny_by_acl(b"undo/b", 5678)

    apply_but_stop("undo", moves)

    # With these gone, the folder that was a has more in common with b.
    for name in "123":
        os.remove(f"undo/c/{name}")
    warnings = succeed("undo", "undo", "--skip-missing").stderr
    assert [line for line in warnings.splitlines() if "permissions" in line] == [
        'regroup: "b" couldn\'t be given its old permissions'
    ]
    assert os.getxattr("undo/a", "system.posix_acl_access") == acl
    assert "system.posix_acl_access" not in os.listxattr("undo/b")
    assert os.stat("undo/b").st_mode & 0o777 == 0o700


def test_a_folder_that_is_made_again_inherits_no_acl():
    moves = {b"hr/%d" % i: b"library/%d" % i for i in range(1, 6)} | {b"top": b"new/top"}
    make_files(b"default", [*moves, b"hr/keep"])
    os.chmod("default/hr", 0o750)
    before = permissions("default/hr")
    acl = set_acl("default", "default", 2001, 5)
    if acl is None:
        return

    assert apply(b"default", moves)["folders moved whole"] == 1
    assert permissions("default/hr") == permissions("default/library") == before

    # A folder at a wholly new path does inherit.
    assert os.getxattr("default/new", "system.posix_acl_default") == acl


def test_a_folder_that_an_undo_makes_again_inherits_no_acl():
    moves = {b"plain/1": b"1", b"guarded/2": b"2"}
    make_files(b"remade", moves)
    os.chmod("remade/plain", 0o750)
    before = permissions("remade/plain")
    if set_acl("remade", "default", 2001, 5) is None:
        return
    deny_by_acl("remade/guarded", 1234)

    apply_but_stop("remade", moves)
    assert permissions("remade/.regroup-journal")[0] == 0o600
    succeed("undo", "remade")
    assert permissions("remade/plain") == before
    assert permissions("remade/guarded") == (0o700, *before[1:])


# --keep-access


def test_a_new_folder_gets_just_what_was_chosen_for_it():
    moves = {b"hr/m/1": b"staff/m/1", b"team/2": b"shared/new/2"}
    make_files(b"kept", [*moves, b"hr/m/keep", b"team/keep", b"shared/index"])
    os.chmod("kept/hr", 0o750)
    os.chmod("kept/team", 0o1777)
    os.chmod("kept/shared", 0o2775)
    if os.geteuid() == 0:
        os.chown("kept/hr", 1001, 1002)
    if set_acl("kept", "default", 2001, 5) is None:
        return

    apply(b"kept", moves, "--keep-access", umask=0o077)
    for new, old in [("staff", "hr"), ("staff/m", "hr/m"), ("shared/new", "team")]:
        assert permissions(f"kept/{new}") == permissions(f"kept/{old}")


def test_a_new_folder_that_would_need_an_acl_is_refused():
    make_files(b"needy", [b"a/1"])
    if deny_by_acl("needy/a", 1234) is None:
        return

    outcome = regroup("apply", "needy", "-", "--keep-access", table=b"a/1\tb/1\n")
    assert outcome.returncode == 1 and '"b" needs an ACL' in outcome.stderr
    assert os.listdir("needy") == ["a"]


# Inodes that are reused during a stop


def test_an_undo_tells_a_replaced_file_from_one_that_was_edited_in_place():
    moves = {b"old/%d/index" % i: b"new/%d/index" % i for i in range(4)}
    make_files(b"edited", moves)
    apply_but_stop("edited", moves)
    time.sleep(0.05)  # The disk's clock moves in ticks.

    # As `sed -i` does. On ext4, each new file gets the inode that the one before it has just freed.
    for i in range(3):
        make_files(b"edited", [b"new/%d/draft" % i])
        os.rename(f"edited/new/{i}/draft", f"edited/new/{i}/index")
    with open("edited/new/3/index", "ab") as file:
        file.write(b" and more")

    succeed("undo", "edited", "--skip-missing")
    expected = {b"new/%d/index" % i: b"new/%d/draft" % i for i in range(3)}
    if has_times_of_creation("edited"):
        expected[b"old/3/index"] = b"old/3/index and more"
    else:
        expected[b"new/3/index"] = b"old/3/index and more"
    assert contents(b"edited") == expected


def test_an_undo_tells_a_new_folder_or_link_from_the_one_that_had_its_inode():
    make_files(b"kinds", [b"a/1", b"b/2", b"a/busy/x"])
    os.mkdir("kinds/a/empty")
    os.symlink("old", "kinds/a/link")
    apply_but_stop("kinds", {b"a/1": b"1", b"b/2": b"2"})
    if not has_times_of_creation("kinds"):
        return
    time.sleep(0.05)

    make_files(b"kinds", [b"a/busy/y"])
    os.rmdir("kinds/a/empty")
    os.mkdir("kinds/empty")
    os.remove("kinds/a/link")
    os.symlink("new", "kinds/link")
    warnings = succeed("undo", "kinds", "--skip-missing").stderr
    assert sorted(line.split('"')[1] for line in warnings.splitlines()) == ["a/empty", "a/link"]
    assert sorted(os.listdir("kinds")) == ["a", "b", "empty", "link"]


# --record


def test_a_new_record_has_the_default_permissions_and_an_old_one_keeps_its_own():
    make_files(b"recorded", [b"a"])
    apply(b"recorded", {b"a": b"\xe5\n"}, "--record", "-", umask=0o002)
    assert permissions("-")[0] == 0o664
    os.chmod("-", 0o600)
    apply(b"recorded", {b"\xe5\n": b"b"}, "--record", "-")
    assert permissions("-")[0] == 0o600
    assert read("-") == b'move "a" to "\\xe5\\x0a"\nmove "\\xe5\\x0a" to "b"\n'


def test_a_record_can_be_a_device_or_standard_output():
    make_files(b"piped", [b"a", b"c"])
    outcome = regroup("apply", "piped", "-", "--record", "/dev/full", table=b"a\tb\nc\td\n")
    assert outcome.returncode == 3 and 'record move "a" to "b"' in outcome.stderr

    printed = succeed("resume", "piped", "--record", "/dev/stdout").stdout
    assert printed.startswith('move "c" to "d"\nfiles with a new path: 1\n')


def test_a_swap_that_stops_at_a_full_record_is_undone():
    make_files(b"swap", [b"a/1", b"a/2", b"b/3", b"b/4"])
    before = contents(b"swap")
    with open("swap.tsv", "wb") as table:
        table.write(b"\xef\xbb\xbf./a/1\tb/1\r\n\r\na/2\tb/2\r\nb/3\ta/3\r\nb/4\ta/4")

    planned = regroup("plan", "swap", "swap.tsv").stdout
    assert planned.startswith('park "a" as ".regroup-parked-1"\n')
    for exit_code, command, *options in [(3, "apply", "--record", "/dev/full"), (1, "plan")]:
        outcome = regroup(command, "swap", "swap.tsv", *options)
        assert (outcome.returncode, outcome.stdout) == (exit_code, "") and "unfinished" in outcome.stderr

    undone = regroup("undo", "swap")
    assert undone.returncode == 0 and undone.stdout.splitlines() == [
        "files with a new path: 2",
        "operations: 1",
        "  folders moved whole: 1",
        "  single moves: 0",
        "  temporary names: 0",
        "  folders made: 0",
        "  folders removed: 0",
        "operations if moved singly: 4",
        "operations saved: 3",
    ]
    assert contents(b"swap") == before and regroup("plan", "swap", "swap.tsv").stdout == planned


def test_a_record_below_the_root_is_recognized_under_any_name():
    make_files(b"\xe4", [b"\xe5/a", b"closed/keep"])
    before = contents(b"\xe4")
    os.symlink(b"\xe4", "linked-root")
    os.symlink(b"\xe4/closed/keep", "soft")
    os.link(b"\xe4/closed/keep", "hard")
    for name in [b"soft", b"hard", b"\xe4/\xe5/log", os.path.abspath(b"\xe4/\xf6")]:
        outcome = regroup("apply", "linked-root", "-", "--record", name, table=b"\xe5/a\t\xf6/a\n")
        assert outcome.returncode == 2 and "can't be the record" in outcome.stderr
        assert contents(b"\xe4") == before

    apply("linked-root", {b"\xe5/a": b"\xf6/a"}, "--record", b"\xe4/log")
    assert read(b"\xe4/log") == b'move folder "\\xe5" to "\\xf6"\n'


def test_a_record_is_not_reached_by_a_link_that_leads_out_of_the_root():
    make_files(b"linked", [b"docs/a", b"docs/sub/keep", b"outside/log"])
    top = os.path.realpath("linked")
    links = {"logs": "../outside", "sub/\udce5": f"{top}/outside/log", "via": "sub/../logs", "null": "/dev/null"}
    for link, target in links.items():
        os.symlink(target, f"linked/docs/{link}")
    os.symlink("docs", "linked/alias")
    ways = [("logs/log", "logs"), ("logs/new", "logs"), ("via/log", "logs"), ("null", "null")]
    ways += [("sub/\udce5", r"sub/\xe5"), ("sub/.././/logs/log", "logs")]
    for folder, root, start in [
        (top, "docs", "docs"),
        (top, "./docs/", f"{top}/docs"),
        (top, f"{top}/docs", "./docs"),
        (top, "alias", "alias"),
        (top, "alias", "docs"),
        (f"{top}/docs", ".", "."),
        (f"{top}/docs/sub", "..", "../../docs"),
    ]:
        for rest, link in ways:
            options = {"table": b"a\tb\n", "cwd": folder, "env": {"PWD": folder}}
            outcome = regroup("apply", root, "-", "--record", f"{start}/{rest}", **options)
            why = f'can\'t be the record, since the link "{link}" leads out of the root\n'
            assert outcome.returncode == 2 and outcome.stderr.endswith(why), outcome
            assert outcome.stderr.count("\n") == 1 and read("linked/outside/log") == b"outside/log"

    # A link that ends below the root is followed, however it gets there.
    for i, target in enumerate(["sub", "../docs/sub", f"{top}/docs/sub"]):
        os.symlink(target, f"linked/docs/in{i}")
        apply("linked/docs", {b"a": b"a"}, "--record", f"linked/docs/in{i}/{i}.log")
        assert read(f"linked/docs/sub/{i}.log") == b""


def test_the_record_is_not_a_table_on_standard_input():
    make_files(b"fed", [b"a"])
    with open("fed.tsv", "w") as table:
        table.write("\na\tb\n")
    for name, mode, start in [("-", "rb", 0), ("/dev/stdin", "rb", 0), ("-", "rb", 1), ("-", "r+b", 0)]:
        with open("fed.tsv", mode) as table:
            table.seek(start)
            assert regroup("apply", "fed", name, "--record", "fed.tsv", stdin=table).returncode == 2
    assert read("fed.tsv") == b"\na\tb\n" and os.listdir("fed") == ["a"]


def test_recoveries_share_a_record_that_one_of_them_made_but_no_older_file():
    make_files(b"shared", [b"a", b"other/keep"])
    open("shared/other/empty", "w").close()
    apply_but_stop("shared", {b"a": b"b"})

    def recover(command, name):
        return with_full_output(command, "shared", "--record", f"shared/{name}")

    for name in ["other/log", "log"] if has_times_of_creation("shared") else ["log"]:
        assert recover("undo", name) == recover("resume", name) == 3
        assert read(f"shared/{name}") == b'move "b" to "a"\nmove "a" to "b"\n'
    os.utime("shared/other/empty")
    assert recover("undo", "other/empty") == 2 and read("shared/other/empty") == b""


for name, test in list(globals().items()):
    if name.startswith("test_"):
        test()
