#!/usr/bin/env python3
"""Sends the built server the largest of each thing that it allows."""
import sys, time
from decimal import Decimal

sys.dont_write_bytecode = True
from support.service import (START, call, correct, enroll, question, running, seat, set_exam, stamp, timed, upload,
                             wait_until)

# 500 of any of these nearly fill an exam's 4 MiB. Every option of the single question is right.
ALL_OPTIONS = list(range(1, 11))
SINGLE = question("q" * 5_000, topic="t" * 300, options=[str(n) * 290 for n in range(10)],
                  key={"accept": ALL_OPTIONS}, marks=1000, penalty=1000)
MULTIPLE = dict(SINGLE, kind="multiple", text="q" * 4_950, key={"all": ALL_OPTIONS}, partial=111.11)
NUMERICAL = dict(SINGLE, kind="numerical", text="q" * 7_400, options=[],
                 key={"ranges": [{"from": -999_999_999.999999, "to": n} for n in range(10)]})


def events(numbers, action, spread=500, at=None):
    """They go round the first `spread` questions, a millisecond apart unless they're all `at` one time.
    `action` gives each one's kind and answer."""
    return [{"at": at or stamp(START + n), "sequence": n, "question": n % spread + 1, **action(n)} for n in numbers]


def view(_):
    return dict(kind="view")


def choose(n):
    return dict(kind="answer", option=n % 10 + 1)


def tick_nine(n):
    return dict(kind="answer", options=[option for option in ALL_OPTIONS if option != n % 10 + 1])


def enter(n):
    return dict(kind="answer", value=(n - 999_999_999_999_999) / 10**6)


def fill(desk, path, count, action, spread=500, batch_size=5_000, at=None):
    for first in range(0, count, batch_size):
        batch = events(range(first, first + batch_size), action, spread, at)
        assert upload(desk, path, batch)["added"] == batch_size


def append_most_corrections(teacher, exam):
    for n in range(2_000):
        correct(teacher, exam, n % 500 + 1, "bonus", "r" * 2_000)


def largest_sittings(teacher, desk, exam, written, action, marks):
    """Sets the largest exam of that question. One student has all their 100,000 events on one question,
    and another has them spread over all."""
    with timed(f"an exam of 4 MB, {exam}"):
        set_exam(teacher, exam, [written] * 500, versions=50)
        assert len(call(teacher, "GET", f"/exams/{exam}")["versions"]) == 50

    for student, spread in [(f"{exam}-on-one", 1), (f"{exam}-on-all", 500)]:
        path = f"/exams/{exam}/sittings/{student}"
        seat(desk, enroll(student, "student"), path)
        with timed(f"100,000 events, {student}"):
            fill(desk, path, 100_000, action, spread)
        assert upload(desk, path, events([100_000], action, spread), 409)["error"] == "too_many_events"
        with timed("its report"):
            report = call(teacher, "GET", f"/exams/{exam}/results/{student}")
        assert (report["score"], report["time_ms"]) == (marks * spread, 99_999)


def single_questions(teacher, desk):
    largest_sittings(teacher, desk, "single", SINGLE, choose, 1000)
    for student, spread in [("single-on-one", 1), ("single-on-all", 500)]:
        repeats = events(range(9_500), choose, spread)  # These nearly fill a body.
        assert upload(desk, f"/exams/single/sittings/{student}", repeats)["added"] == 0

    with timed("2,000 corrections"):
        append_most_corrections(teacher, "single")
    correct(teacher, "single", 1, "bonus", status=409)


def single_questions_after_a_crash(teacher, _desk):
    with timed("reading it all back"):
        assert len(call(teacher, "GET", "/exams/single/corrections")["corrections"]) == 2_000
        assert [row["score"] for row in call(teacher, "GET", "/exams/single/ranks")["ranks"]] == [500_000] * 2
        assert len(call(teacher, "GET", "/exams/single/statistics")["questions"]) == 500


def multiple_and_numerical_questions(teacher, desk):
    largest_sittings(teacher, desk, "multiple", MULTIPLE, tick_nine, Decimal("999.99"))
    assert len(call(teacher, "GET", "/exams/multiple/statistics")["suspect_questions"]) == 500
    with timed("a body full of ticks"):
        ticks = dict(kind="answer", options=list(range(1, 10)) + [10] * 260_000)
        upload(desk, "/exams/multiple/sittings/multiple-on-one", events([0], lambda _: ticks), 400)

    largest_sittings(teacher, desk, "numerical", NUMERICAL, enter, 1000)
    assert call(teacher, "GET", "/exams/numerical/statistics")["suspect_questions"] == []


def earlier_exams(teacher, desk):
    student = enroll("regular", "student")
    questions = [dict(SINGLE, topic=f"{n:t>300}") for n in range(500)]
    for week in range(6):
        set_exam(teacher, f"week-{week}", questions, starts_at=START + week, versions=50)
        seat(desk, student, f"/exams/week-{week}/sittings/regular")
        append_most_corrections(teacher, f"week-{week}")

    with timed("a report after five of the largest exams"):
        report = call(teacher, "GET", "/exams/week-5/results/regular")
    assert report["earlier_exams"] == ["week-4", "week-3", "week-2", "week-1", "week-0"]
    totals = dict(score=5_000, max_score=5_000, correct=0, partial=0, wrong=0, blank=0)
    assert [topic["earlier"] for topic in report["topics"]] == [totals] * 500


def a_move_and_the_release(teacher, desk):
    """The exam is also the longest run of questions that follow one another."""
    questions = [dict(SINGLE, follows_previous=n > 0, text=f"{n:q>4950}") for n in range(500)]
    deadline = int(time.time()) * 1000 + 20_000
    set_exam(teacher, "run", questions, deadline=deadline, versions=50)
    student, path = enroll("mover", "student"), "/exams/run/sittings/mover"
    seat(desk, student, path)
    paper = seat(enroll("spare", "terminal"), student, path)
    assert [shown["text"] for shown in paper["questions"]] == [written["text"] for written in questions]

    fill(desk, path, 90_500, view, batch_size=9_050, at=stamp(START))
    wait_until(deadline)
    call(teacher, "POST", "/exams/run/release", status=204)

    with timed("the sitting's last 9,500 events, refused, left out and then accepted"):
        before_move, after_move = [events(range(9_501), choose, at=at) for at in [stamp(START), paper["now"]]]
        assert upload(desk, path, before_move, 409)["error"] == "too_many_events"
        assert upload(desk, path, before_move[:9_500], 409)["error"] == "released"
        assert upload(desk, path, after_move) == dict(added=0, late=0, after_move=9_501)
        call(teacher, "PUT", f"{path}/reopened", status=204)
        assert upload(desk, path, before_move[:9_500])["added"] == 9_500
        call(teacher, "DELETE", f"{path}/reopened", status=204)
    assert call(teacher, "GET", "/exams/run/ranks")["ranks"][0]["score"] == 500_000


def main():
    with running():
        staff = enroll("rao", "teacher"), enroll("desk", "terminal")
    for check in [single_questions, single_questions_after_a_crash, multiple_and_numerical_questions, earlier_exams,
                  a_move_and_the_release]:
        with running():
            check(*staff)


main()
