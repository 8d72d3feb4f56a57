#!/usr/bin/env python3
"""Starts the built server on data that commit 9d475c0 saved, before there were cut-offs, reopened
sittings or `follows_previous`. Asha has answered question 1 wrongly in two exams. One is released.
The other is open until 2999, and desk-1 and then desk-2 have seated her in it."""
import sys

sys.dont_write_bytecode = True
from support import saved_data
from support.service import running, seat, upload

old = saved_data.unpack("2_before_moves")
tokens, papers = old["tokens"], old["papers"]
for row in old["replies"]["/exams/running/ranks"]["ranks"]:
    if row["student"] == "asha":
        row.update(terminals=2)


def answer_rightly(desk, exam, at, sequence, status=200):
    shown = papers[exam]["questions"]
    index = [question["text"] for question in shown].index("Question 1")
    event = dict(at=at, sequence=sequence, kind="answer", question=index + 1,
                 option=shown[index]["options"].index("Option 1") + 1)
    return upload(tokens[desk], f"/exams/{exam}/sittings/asha", [event], status)


with running():
    assert answer_rightly("desk-1", "released", papers["released"]["now"], 2, 409)["error"] == "released"
    saved_data.check_replies(old)

    added, left_out = dict(added=1, late=0, after_move=0), dict(added=0, late=0, after_move=1)
    later = "2998-01-01T00:00:00Z"
    assert answer_rightly("desk-1", "running", later, 2) == added
    assert answer_rightly("desk-2", "running", later, 3) == added

    paper = seat(tokens["desk-2"], tokens["asha"], "/exams/running/sittings/asha")
    assert paper == dict(papers["running"], now=paper["now"])
    assert answer_rightly("desk-1", "running", later, 4) == left_out
    assert answer_rightly("desk-2", "running", later, 5) == added
