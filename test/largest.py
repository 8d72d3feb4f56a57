#!/usr/bin/env python3
"""Sends the built server the largest exam, sitting and list of corrections that it allows, then the
largest exams and sittings of multiple and numerical questions, then the largest history, and then
the largest uploads after a move and after the release."""
import sys, time
from decimal import Decimal

sys.dont_write_bytecode = True
from support.service import call, enroll, running, seat, stamp, timed

START = int(time.time()) * 1000

with running():
    teacher, desk = enroll("rao", "teacher"), enroll("desk", "terminal")
    question = {"topic": "t" * 300, "text": "q" * 5_000, "options": [str(n) * 290 for n in range(10)],
                "key": {"accept": list(range(1, 11))}, "marks": 1000, "penalty": 1000}
    exam = {"id": "big", "title": "Big", "starts_at": stamp(START), "deadline": stamp(START + 3600_000),
            "questions": [question] * 500, "versions": 50}
    with timed("an exam of 4 MB"):
        call(teacher, "POST", "/exams", exam, 201)
        assert len(call(teacher, "GET", "/exams/big")["versions"]) == 50

    for student, spread in [("on-one", 1), ("on-all", 500)]:
        path = f"/exams/big/sittings/{student}"
        seat(desk, enroll(student, "student"), path)

        def upload(numbers, status=200):
            events = [{"at": stamp(START + n), "sequence": n, "kind": "answer", "question": n % spread + 1,
                       "option": n % 10 + 1} for n in numbers]
            return call(desk, "POST", f"{path}/events", {"events": events}, status)

        with timed(f"100,000 events {student}"):
            for first in range(0, 100_000, 5_000):
                assert upload(range(first, first + 5_000))["added"] == 5_000
        assert upload([100_000], 409)["error"] == "too_many_events"
        assert upload(range(9_500))["added"] == 0  # This nearly fills a body.
        with timed("its report"):
            report = call(teacher, "GET", f"/exams/big/results/{student}")
        assert (report["score"], report["time_ms"]) == (1000 * spread, 99_999)

    with timed("2,000 corrections"):
        for n in range(2_001):
            correction = {"question": n % 500 + 1, "key": "bonus", "reason": "r" * 2_000}
            call(teacher, "POST", "/exams/big/corrections", correction, 201 if n < 2_000 else 409)

with running(), timed("reading it all back"):
    assert len(call(teacher, "GET", "/exams/big/corrections")["corrections"]) == 2_000
    assert [row["score"] for row in call(teacher, "GET", "/exams/big/ranks")["ranks"]] == [500_000] * 2
    assert len(call(teacher, "GET", "/exams/big/statistics")["questions"]) == 500

with running():
    ranges = [{"from": -999_999_999.999999, "to": n} for n in range(10)]
    multiple = dict(question, kind="multiple", key={"all": list(range(1, 11))}, partial=111.11,
                    text="q" * 4_950)
    numerical = dict(question, kind="numerical", key={"ranges": ranges}, options=[], text="q" * 7_400)
    for kind, marks, answer in [
            (multiple, Decimal("999.99"), lambda n: {"options": [o for o in range(1, 11) if o != n % 10 + 1]}),
            (numerical, 1000, lambda n: {"value": (n - 999_999_999_999_999) / 10**6})]:
        id = kind["kind"]
        call(teacher, "POST", "/exams", dict(exam, id=id, questions=[kind] * 500), 201)
        for student, spread in [(f"{id}-on-one", 1), (f"{id}-on-all", 500)]:
            path = f"/exams/{id}/sittings/{student}"
            seat(desk, enroll(student, "student"), path)
            with timed(f"100,000 events {student}"):
                for first in range(0, 100_000, 5_000):
                    events = [{"at": stamp(START + n), "sequence": n, "kind": "answer",
                               "question": n % spread + 1, **answer(n)} for n in range(first, first + 5_000)]
                    assert call(desk, "POST", f"{path}/events", {"events": events})["added"] == 5_000
            assert call(teacher, "GET", f"/exams/{id}/results/{student}")["score"] == marks * spread
        assert len(call(teacher, "GET", f"/exams/{id}/statistics")["suspect_questions"]) == 500 * (kind is multiple)

    with timed("a body full of ticks"):
        event = {"at": stamp(START), "sequence": 0, "kind": "answer", "question": 1,
                 "options": list(range(1, 10)) + [10] * 260_000}
        call(desk, "POST", "/exams/multiple/sittings/multiple-on-one/events", {"events": [event]}, 400)

with running():
    student = enroll("regular", "student")
    questions = [dict(question, topic=f"{n:t>300}") for n in range(500)]
    for week in range(6):
        id = f"week-{week}"
        call(teacher, "POST", "/exams", dict(exam, id=id, starts_at=stamp(START + week), questions=questions), 201)
        seat(desk, student, f"/exams/{id}/sittings/regular")
        for n in range(2_000):
            correction = {"question": n % 500 + 1, "key": "bonus", "reason": "r" * 2_000}
            call(teacher, "POST", f"/exams/{id}/corrections", correction, 201)

    with timed("a report after five of the largest exams"):
        report = call(teacher, "GET", "/exams/week-5/results/regular")
    assert report["earlier_exams"] == ["week-4", "week-3", "week-2", "week-1", "week-0"]
    totals = dict(score=5_000, max_score=5_000, correct=0, partial=0, wrong=0, blank=0)
    assert [topic["earlier"] for topic in report["topics"]] == [totals] * 500

with running():
    questions = [dict(question, follows_previous=n > 0, text=f"{n:q>4950}") for n in range(500)]
    deadline = int(time.time()) * 1000 + 20_000
    call(teacher, "POST", "/exams", dict(exam, id="run", deadline=stamp(deadline), questions=questions), 201)
    student, spare, path = enroll("mover", "student"), enroll("spare", "terminal"), "/exams/run/sittings/mover"
    seat(desk, student, path)
    paper = seat(spare, student, path)
    assert [shown["text"] for shown in paper["questions"]] == [written["text"] for written in questions]

    def upload(sender, numbers, at=stamp(START), status=200, **action):
        events = [{"at": at, "sequence": n, "question": n % 500 + 1, **action} for n in numbers]
        return call(sender, "POST", f"{path}/events", {"events": events}, status)

    for first in range(0, 90_500, 9_050):
        upload(desk, range(first, first + 9_050), kind="view")
    time.sleep(max(0, deadline / 1000 + 0.1 - time.time()))
    call(teacher, "POST", "/exams/run/release", status=204)

    with timed("the sitting's last 9,500 events, refused, left out and then accepted"):
        answer = dict(kind="answer", option=1)
        assert upload(desk, range(9_501), status=409, **answer)["error"] == "too_many_events"
        assert upload(desk, range(9_500), status=409, **answer)["error"] == "released"
        assert upload(desk, range(9_501), paper["now"], **answer) == dict(added=0, late=0, after_move=9_501)
        call(teacher, "PUT", f"{path}/reopened", status=204)
        assert upload(desk, range(9_500), **answer)["added"] == 9_500
        call(teacher, "DELETE", f"{path}/reopened", status=204)
    assert call(teacher, "GET", "/exams/run/ranks")["ranks"][0]["score"] == 500_000
