#!/usr/bin/env python3
"""Gives a terminal that does just as README.md says each refusal that it can be made to meet. Once
any cause has been put right, the student's answers have to be scored."""
import sys, time

sys.dont_write_bytecode = True
from support.service import (ADMIN, HOUR, START, call, enroll, question, running, seat, set_exam, stamp, upload,
                             wait_until)
from support.terminal import ADVICE, Terminal

SOON, LATER = START + 20_000, START + HOUR
QUESTIONS = [question("A"), question("B")]


def seated(id, exam="mock"):
    """Returns a new terminal that holds a new student's right answer, and that student's token."""
    desk, student = Terminal(enroll(f"desk-{id}", "terminal"), f"/exams/{exam}/sittings/{id}"), enroll(id, "student")
    assert desk.seat(student) == "Done"
    desk.answer("A", "Right")
    return desk, student


def score(desk):
    return call(teacher, "GET", desk.path.replace("sittings", "results"))["score"]


def views(count):
    return [dict(at=stamp(START), sequence=number, kind="view", question=1) for number in range(count)]


with running():
    teacher, spare = enroll("rao", "teacher"), enroll("spare", "terminal")
    set_exam(teacher, "short", QUESTIONS, deadline=SOON)
    offline, _ = seated("offline", "short")
    set_exam(teacher, "mock", QUESTIONS)
    set_exam(teacher, "next", QUESTIONS, LATER, LATER + 1)

    desk, student = seated("faulty")
    for fault in [dict(option=5), dict(at="noon"), dict(colour="red")]:
        desk.held.append(dict(desk.held[0], **fault))
    desk.answer("B", "Right")
    assert desk.upload() == "Done" and score(desk) == 8
    assert desk.seat(spare) == "Ask"
    assert Terminal(spare, "/exams/next/sittings/faulty").seat(student) == "Wait"

    desk, _ = seated("large")
    desk.held = views(13_000) + desk.held
    assert desk.upload() == "Done" and score(desk) == 4

    desk, _ = seated("misconfigured")
    own_token, own_path = desk.token, desk.path
    for desk.token, desk.path in [(teacher, own_path), (spare, own_path), (own_token, own_path + "-2")]:
        assert desk.upload() == "Hold"
    desk.path = own_path
    new_token = call(ADMIN, "POST", "/accounts/desk-misconfigured/token", status=201)["token"]
    assert desk.upload() == "Hold"
    desk.token = new_token
    assert desk.upload() == "Done" and score(desk) == 4

    desk, _ = seated("full")
    padding = views(100_000)
    for first in range(0, 100_000, 5_000):
        upload(desk.token, desk.path, padding[first:first + 5_000])
    assert desk.upload() == "Hold" and len(desk.held) == 1

    # What someone else does at a desk that the student has left stays out, even when they return.
    desk, student = seated("mover")
    time.sleep(0.01)
    desk.answer("A", "Wrong", at=seat(spare, student, desk.path)["now"])
    wrong = desk.held[1]
    assert desk.upload() == "Done" and desk.redo == [wrong] and score(desk) == 4
    assert desk.seat(student) == "Done"
    desk.answer("B", "Right")
    assert desk.upload() == "Done" and score(desk) == 8

    wait_until(SOON)
    call(teacher, "POST", "/exams/short/release", status=204)
    assert offline.upload() == "Hold" and score(offline) == 0
    call(teacher, "PUT", f"{offline.path}/reopened", status=204)
    assert offline.upload() == "Done" and score(offline) == 4

# These come from the server's library, and can't be had on demand.
assert [ADVICE.get(reply) for reply in ["408", "429", "5xx", "422"]] == ["Retry"] * 3 + ["Split"]
