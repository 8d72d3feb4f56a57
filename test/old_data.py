#!/usr/bin/env python3
"""Starts the built server on data that commit 4c938a3 saved in the middle of an exam, before there
was `keep_order`, `mistimed`, a student's sign-in or kinds of question.
support/old_data.json has the tokens that it issued, what desk-1 uploaded, and its replies.
The exam is open until 2999."""
import decimal, json, os, pathlib, sys, zipfile

sys.dont_write_bytecode = True
from support.service import call, running, seat

support = pathlib.Path(__file__).parent / "support"
old = json.loads((support / "old_data.json").read_text(), parse_float=decimal.Decimal)
tokens, replies = old["tokens"], old["replies"]
os.umask(0o077)
zipfile.ZipFile(support / "old_data.zip").extractall(os.environ.get("DATA", "data"))

for question in replies["/exams/week-1"]["questions"]:
    question.update(keep_order=False, follows_previous=False, kind="single")
for paper in old["papers"].values():
    for question in paper["questions"]:
        question.update(kind="single")
for question in replies["/exams/week-1/statistics"]["questions"]:
    question.update(kind="single", common_answers=[], disputed_answer=None)
for path, report in replies.items():
    if "/results/" in path:
        report.update(earlier_exams=[])
        for line in report["questions"]:
            line.update(kind="single", answer=None, ranges=[])
        for topic in report["topics"]:
            topic.update(partial=0, earlier=None)
for row in replies["/exams/week-1/ranks"]["ranks"]:
    row.update(mistimed=0, last_changed_at=None, reopened=False, terminals=1)


def upload(desk, events, status=200):
    return call(tokens[desk], "POST", "/exams/week-1/sittings/asha/events", {"events": events}, status)


def asha():
    ranks = call(tokens["rao"], "GET", "/exams/week-1/ranks")["ranks"]
    row = next(row for row in ranks if row["student"] == "asha")
    return row["score"], row["mistimed"], row["last_changed_at"] is not None


with running():
    for path, reply in replies.items():
        assert call(tokens["rao"], "GET", path) == reply, path

    # Asha hasn't signed in at desk-1, but it had seated her. Her first answer was stamped early.
    early, on_time = old["uploads"]["asha"]
    assert upload("desk-2", [early], 403)["error"] == "other_terminal"
    assert upload("desk-1", [early, on_time])["added"] == 0
    assert asha() == (8, 0, False)
    clears = [dict(at=event["at"], sequence=2, kind="clear", question=event["question"])
              for event in [early, on_time]]
    assert upload("desk-1", clears)["added"] == 2
    assert asha() == (0, 1, True)

with running():
    assert asha() == (0, 1, True)
    for student, paper in old["papers"].items():
        again = seat(tokens["desk-2"], tokens[student], f"/exams/week-1/sittings/{student}")
        assert again == dict(paper, now=again["now"])

    # The saved exam counts in the report of a later one.
    question = {"topic": "Optics", "text": "Question 1", "options": ["A", "B"], "key": {"accept": [1]}}
    exam = {"id": "week-2", "title": "Week 2", "starts_at": "2027-01-02T00:00:00Z",
            "deadline": "2999-01-01T00:00:00Z", "questions": [question]}
    call(tokens["rao"], "POST", "/exams", exam, 201)
    seat(tokens["desk-1"], tokens["bala"], "/exams/week-2/sittings/bala")
    report = call(tokens["rao"], "GET", "/exams/week-2/results/bala")
    assert report["earlier_exams"] == ["week-1"]
    assert report["topics"][0]["earlier"] == dict(score=3, max_score=12, correct=1, partial=0, wrong=1, blank=1)
