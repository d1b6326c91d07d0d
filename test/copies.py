#!/usr/bin/env python3
"""What the copy for a step or a save keeps on a real disk, down to its holes."""
import os
import random
import struct
import subprocess
import sys
import tempfile
from pathlib import Path
from stat import S_ISDIR

from harness import DATA, add_step, gate, run_tests, write


def describe_tree(top, on_any_disk=False):
    """All that a copy has to keep, by each entry's path below `top`.

    With `on_any_disk` it leaves out what's up to the disk: security labels, and a folder's count of links.
    """
    found = {}
    for path in [top, *top.rglob("*")]:
        stat = path.lstat()
        contents = os.readlink(path) if path.is_symlink() else path.is_file() and path.read_bytes()
        links = None if on_any_disk and S_ISDIR(stat.st_mode) else stat.st_nlink
        attributes = {
            key: os.getxattr(path, key, follow_symlinks=False)
            for key in os.listxattr(path, follow_symlinks=False)
            if not (on_any_disk and key.startswith("security."))
        }
        found[path.relative_to(top)] = (
            stat.st_mode, stat.st_uid, stat.st_gid, links, stat.st_mtime_ns, attributes, contents
        )
    return found


def pack_acl(owner, user, group, mask, others):
    """An ACL with these rights, as the kernel stores it. `user` is for the user 1234."""
    entries = [(1, owner, -1), (2, user, 1234), (4, group, -1), (16, mask, -1), (32, others, -1)]
    return struct.pack("<I", 2) + b"".join(struct.pack("<HHi", *entry) for entry in entries)


def room(path):
    """The bytes that a file takes, once the disk has settled that."""
    with open(path) as file:
        os.fsync(file)
    return path.stat().st_blocks * 512


def test_what_a_step_leaves_alone_comes_through_unchanged():
    (DATA / "folder").mkdir()
    for name in ["caf\udce9", "-dash", "two\nlines", "folder/tool", "folder/plain"]:
        (DATA / name).write_bytes(os.urandom(100_000))
    os.link(DATA / "-dash", DATA / "folder/twin")
    os.symlink("../caf\udce9", DATA / "folder/link")
    os.symlink("./nowhere", DATA / "dangling")
    os.symlink("folder/", DATA / "to-folder")
    os.link(DATA / "dangling", DATA / "dangling-twin", follow_symlinks=False)
    os.utime(DATA / "to-folder", (5, 6), follow_symlinks=False)
    with open(DATA / "sparse", "wb") as sparse:
        sparse.truncate(50_000_000)
    if os.geteuid() == 0:
        os.chown(DATA / "folder/tool", 1234, 5678)
        os.lchown(DATA / "folder/link", 1234, 5678)
    os.chmod(DATA / "folder/tool", 0o4750)

    acl = pack_acl(owner=7, user=5, group=5, mask=5, others=0)
    for name in ["folder", "-dash"]:
        os.setxattr(DATA / name, "user.tag", b"kept")
        os.setxattr(DATA / name, "system.posix_acl_access", acl)
    os.setxattr(DATA / "folder", "system.posix_acl_default", acl)
    os.setxattr("shared", "system.posix_acl_default", acl)  # The copy mustn't inherit this one.

    before = describe_tree(DATA)
    add_step(2, "true")
    gate("upgrade shared --to 2 --steps steps")
    after = describe_tree(DATA)
    assert after.keys() == before.keys()
    for path in before:
        assert after[path] == before[path], (path, before[path][:6], after[path][:6])
    assert (DATA / "sparse").stat().st_blocks < 1000


def test_folders_that_are_nested_past_the_longest_path_are_copied_in_good_time():
    descend = "import os\nfor _ in range(900): os.makedirs('a-folder', exist_ok=True); os.chdir('a-folder')\n"
    subprocess.run([sys.executable, "-c", f"{descend}open('leaf', 'w')"], cwd=DATA, check=True)
    add_step(2, "true")
    try:
        gate("upgrade shared --to 2 --steps steps")
        subprocess.run([sys.executable, "-c", f"{descend}open('leaf')"], cwd=DATA, check=True)
    finally:
        subprocess.run(["rm", "-rf", "shared"])


def check_faithful_save(parent):
    add_step(2, "true")
    gate("upgrade shared --to 2 --steps steps")
    write(r"""
        mkdir locked; echo x > locked/notes; ln locked/notes twin; ln -s ../data/twin climber; chmod 2550 locked
        truncate -s 20M holes; echo end >> holes; echo odd > "$(printf 'a\377')"; chmod 750 .
    """)
    before = describe_tree(DATA, on_any_disk=True)
    path = parent / "monday's notes"
    gate(f'rollback shared --to 1 --save-to "{path}/"')
    assert describe_tree(path, on_any_disk=True) == before and os.listdir(parent) == [path.name]
    assert (path / "holes").stat().st_blocks < 1000
    (path / "locked").chmod(0o755)


def test_a_save_is_faithful_on_another_disk():
    with tempfile.TemporaryDirectory(dir="/dev/shm") as parent:
        check_faithful_save(Path(parent))


def test_a_save_takes_no_rights_from_the_folder_that_it_is_in():
    os.mkdir("open")
    os.chmod("open", 0o2777)
    os.setxattr("open", "system.posix_acl_default", pack_acl(owner=7, user=7, group=7, mask=7, others=7))
    os.setxattr(DATA, "user.label", b"kept")
    check_faithful_save(Path("open"))


def test_scattered_bytes_take_no_more_room_after_a_step_or_in_a_save():
    with open(DATA / "db", "wb") as file:
        for n in range(1024):
            os.pwrite(file.fileno(), b"x", n << 16)
    contents, before = (DATA / "db").read_bytes(), room(DATA / "db")
    add_step(2, "true")
    gate("upgrade shared --to 2 --steps steps")
    assert (DATA / "db").read_bytes() == contents and room(DATA / "db") <= 1.1 * before
    gate("rollback shared --to 1 --save-to out")
    assert Path("out/db").read_bytes() == contents and room(Path("out/db")) <= 1.1 * before


def test_however_its_holes_lie_a_copy_has_the_same_bytes_in_no_more_room():
    dice = random.Random(1)

    def length():
        return max(dice.randint(0, 3) * dice.choice([1, 512, 4096, 65536]) + dice.randint(-1, 1), 0)

    for n in range(200):
        with open(DATA / f"file-{n}", "wb") as file:
            for _ in range(dice.randint(0, 8)):
                file.seek(length(), os.SEEK_CUR)
                file.write(dice.choice([bytes, dice.randbytes])(length()))
            file.truncate(file.tell() + length())
    before = {path.name: (path.read_bytes(), room(path)) for path in DATA.iterdir()}

    def check(folder):
        for name, (contents, taken) in before.items():
            assert (folder / name).read_bytes() == contents, name
            assert room(folder / name) <= taken + 4096, name  # The disk may need a block to list the pieces.

    add_step(2, "true")
    gate("upgrade shared --to 2 --steps steps")
    check(DATA)
    gate("rollback shared --to 1 --save-to out")
    check(Path("out"))


run_tests(globals())
