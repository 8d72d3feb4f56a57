#!/usr/bin/env python3
"""Damages a backup in many ways. README.md's steps have to refuse each one and leave the data alone.
It also moves the data by those steps, and checks what README.md says of damage to the data itself."""
import os, pathlib, random, shutil, subprocess, sys, time

sys.dont_write_bytecode = True
from support import readme
from support.operator_shell import serving
from support.service import ADMIN, START, call, enroll, question, running, seat, set_exam, stamp, upload

SITTING = "/exams/mock/sittings/asha"


def answer(positions):
    for position in positions:
        upload(desk, SITTING, [dict(at=stamp(START), sequence=1, kind="answer", question=position, option=1)])


def score():
    return call(teacher, "GET", "/exams/mock/ranks")["ranks"][0]["score"]


def damaged(good):
    """Each is a file's new contents, or None if it's lost."""
    rng = random.Random(0)
    yield from [None, b""]
    for at in [len(good) // 2, len(good) - 2] + rng.sample(range(len(good) - 1), 5):
        yield good[:at]
        yield good[:at] + bytes(len(good) - at)
        yield good[:at] + bytes([good[at] ^ 1]) + good[at + 1:]


def copy_with_journal_cut(folder):
    shutil.copytree("data", folder, ignore=shutil.ignore_patterns("room"))
    journal = max(pathlib.Path(folder).glob("state.[01]"), key=os.path.getsize)
    os.truncate(journal, len(journal.read_bytes().rstrip(b"\0")) // 2)


def exit_code(folder):
    settings = dict(os.environ, ADMIN_TOKEN=ADMIN, DATA=folder, DATA_THERE="1")
    return subprocess.run([os.environ["PROGRAM"]], env=settings, capture_output=True, timeout=60).returncode


with running():
    teacher, desk = enroll("rao", "teacher"), enroll("desk", "terminal")
    set_exam(teacher, "mock", [question("Either will do", key={"accept": [1, 2]})] * 402)
    seat(desk, enroll("asha", "student"), SITTING)
    answer(range(1, 401))
copy_with_journal_cut("killed")

with serving() as shell:
    # A crashed server's data isn't backed up, until the steps have started and stopped it.
    shell.run("kill -KILL $SERVER; wait $SERVER")
    assert "Backed up" not in shell.follow("Backing up")
    assert "Backed up" in shell.follow("Backing up")
    assert score() == 1600
    answer([401])

    backup = pathlib.Path(shell.run("echo $BACKUP").strip())
    assert backup.stat().st_mode & 0o077 == 0
    for file in list(backup.iterdir()):
        good = file.read_bytes()
        for bad in damaged(good):
            file.unlink() if bad is None else file.write_bytes(bad)
            assert "Restored" not in shell.follow("Restoring"), (file, bad and len(bad))
            assert score() == 1604
        file.write_bytes(good)

    assert "Restored" in shell.follow("Restoring")
    assert score() == 1600 and len(list(pathlib.Path().glob("data.before-*"))) == 1

    answer([401, 402])
    time.sleep(1)  # A backup is named by its second.
    assert "Backed up" in shell.run("".join(readme.steps("Backing up").splitlines(True)[:-1]))
    backup = shell.run("echo $BACKUP").strip()

shutil.copytree(backup, "new-machine/copy")
with serving("new-machine") as shell:
    shell.run("BACKUP=copy")
    assert "Restored" in shell.follow("Restoring")
    assert score() == 1608

# A short journal is noticed after a clean stop but not after a kill, and a missing folder with DATA_THERE.
copy_with_journal_cut("stopped")
assert exit_code("stopped") == 4 and exit_code("missing") != 0
os.environ.update(DATA="killed", DATA_THERE="1")
with running():
    assert score() < 1600
