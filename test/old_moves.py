#!/usr/bin/env python3
"""Starts the built server on data that commit 9d475c0 saved, before there were cut-offs, reopened
sittings or `follows_previous`. Asha has answered question 1 wrongly in two exams. One is released.
The other is open until 2999, and desk-1 and then desk-2 have seated her in it.
support/old_moves.json has the tokens that it issued, her papers, and its replies."""
import decimal, json, os, pathlib, sys, zipfile

sys.dont_write_bytecode = True
from support.service import call, running, seat

support = pathlib.Path(__file__).parent / "support"
old = json.loads((support / "old_moves.json").read_text(), parse_float=decimal.Decimal)
tokens, papers, replies = old["tokens"], old["papers"], old["replies"]
os.umask(0o077)
zipfile.ZipFile(support / "old_moves.zip").extractall(os.environ.get("DATA", "data"))

for exam in papers:
    for question in replies[f"/exams/{exam}"]["questions"]:
        question.update(follows_previous=False)
    for row in replies[f"/exams/{exam}/ranks"]["ranks"]:
        row.update(reopened=False, terminals=2 if (exam, row["student"]) == ("running", "asha") else 1)


def answer_rightly(desk, exam, at, sequence, status=200):
    shown = papers[exam]["questions"]
    index = [question["text"] for question in shown].index("Question 1")
    event = dict(at=at, sequence=sequence, kind="answer", question=index + 1,
                 option=shown[index]["options"].index("Option 1") + 1)
    return call(tokens[desk], "POST", f"/exams/{exam}/sittings/asha/events", {"events": [event]}, status)


with running():
    assert answer_rightly("desk-1", "released", papers["released"]["now"], 2, 409)["error"] == "released"
    for path, reply in replies.items():
        assert call(tokens["rao"], "GET", path) == reply, path

    added, left_out = dict(added=1, late=0, after_move=0), dict(added=0, late=0, after_move=1)
    later = "2998-01-01T00:00:00Z"
    assert answer_rightly("desk-1", "running", later, 2) == added
    assert answer_rightly("desk-2", "running", later, 3) == added

    paper = seat(tokens["desk-2"], tokens["asha"], "/exams/running/sittings/asha")
    assert paper == dict(papers["running"], now=paper["now"])
    assert answer_rightly("desk-1", "running", later, 4) == left_out
    assert answer_rightly("desk-2", "running", later, 5) == added
