#!/usr/bin/env python3
"""Starts the built server on data that commit 4c938a3 saved in the middle of an exam, before there
was `keep_order`, `mistimed`, a student's sign-in or kinds of question.
Its record also has what desk-1 uploaded. The exam is open until 2999."""
import sys

sys.dont_write_bytecode = True
from support import saved_data
from support.service import call, question, running, seat, set_exam, upload

ASHA = "/exams/week-1/sittings/asha"
JANUARY_2_2027 = 1_798_848_000_000  # after the saved exam's start
old = saved_data.unpack("1_before_sign_in")
tokens = old["tokens"]


def asha():
    ranks = call(tokens["rao"], "GET", "/exams/week-1/ranks")["ranks"]
    row = next(row for row in ranks if row["student"] == "asha")
    return row["score"], row["mistimed"], row["last_changed_at"] is not None


with running():
    saved_data.check_replies(old)

    # Asha hasn't signed in at desk-1, but it had seated her. Her first answer was stamped early.
    early, on_time = old["uploads"]["asha"]
    assert upload(tokens["desk-2"], ASHA, [early], 403)["error"] == "other_terminal"
    assert upload(tokens["desk-1"], ASHA, [early, on_time])["added"] == 0
    assert asha() == (8, 0, False)
    clears = [dict(at=event["at"], sequence=2, kind="clear", question=event["question"])
              for event in [early, on_time]]
    assert upload(tokens["desk-1"], ASHA, clears)["added"] == 2
    assert asha() == (0, 1, True)

with running():
    assert asha() == (0, 1, True)
    for student, paper in old["papers"].items():
        again = seat(tokens["desk-2"], tokens[student], f"/exams/week-1/sittings/{student}")
        assert again == dict(paper, now=again["now"])

    # The saved exam counts in the report of a later one.
    set_exam(tokens["rao"], "week-2", [question("Question 1")], JANUARY_2_2027)
    seat(tokens["desk-1"], tokens["bala"], "/exams/week-2/sittings/bala")
    report = call(tokens["rao"], "GET", "/exams/week-2/results/bala")
    assert report["earlier_exams"] == ["week-1"]
    assert report["topics"][0]["earlier"] == dict(score=3, max_score=12, correct=1, partial=0, wrong=1, blank=1)
