#!/usr/bin/env python3
"""A hall of terminals that do just as README.md says all ask for their papers at once, and then all
upload at once. The server is killed in the middle of each rush. Its data is then backed up and
restored by README.md's steps. TERMINALS sets how many terminals there are."""
import concurrent.futures, itertools, os, signal, sys, time

sys.dont_write_bytecode = True
from support.operator_shell import serving
from support.service import call, correct, enroll, question, running, set_exam, timed
from support.terminal import failures, Terminal

TERMINALS, QUESTIONS = int(os.environ.get("TERMINALS", 1000)), 10


def rush(work):
    """Has every terminal do this, while the server is paused so that it meets them all at once. It's
    restarted when a quarter have finished."""
    with concurrent.futures.ThreadPoolExecutor(TERMINALS) as pool:
        with running() as server:
            server.send_signal(signal.SIGSTOP)
            jobs = [pool.submit(work, number) for number in range(TERMINALS)]
            time.sleep(1)
            server.send_signal(signal.SIGCONT)
            list(itertools.islice(concurrent.futures.as_completed(jobs), TERMINALS // 4))
        with running():
            unfinished = sum(job.result() != "Done" for job in jobs)
    assert unfinished == 0, f"{unfinished} terminals gave up, after {dict(failures)}"


def sit(number):
    for index in range(QUESTIONS):
        desks[number].answer(str(index), "Right" if index < number % QUESTIONS else "Wrong")
    return desks[number].upload()


def ranking():
    return call(teacher, "GET", "/exams/mock/ranks?limit=10000")


with running():
    teacher = enroll("rao", "teacher")
    set_exam(teacher, "mock", [question(str(index)) for index in range(QUESTIONS)])
    students = [enroll(f"s{number}", "student") for number in range(TERMINALS)]
    desks = [Terminal(enroll(f"desk-{number}", "terminal"), f"/exams/mock/sittings/s{number}")
             for number in range(TERMINALS)]

with timed("seating"):
    rush(lambda number: desks[number].seat(students[number]))
with timed("uploading"):
    rush(sit)
print(dict(failures))

with serving() as shell:
    before = ranking()
    scores = {row["student"]: row["score"] for row in before["ranks"]}
    assert scores == {f"s{number}": 5 * (number % QUESTIONS) - QUESTIONS for number in range(TERMINALS)}

    assert "Backed up" in shell.follow("Backing up")
    correct(teacher, "mock", 1, "bonus")
    assert ranking() != before
    assert "Restored" in shell.follow("Restoring")
    assert ranking() == before
