#!/usr/bin/env python3
"""Runs a 180-question exam through the built server, with two wrong keys planted in it, and checks
ranks, statistics and reports against a plain calculation. STUDENTS sets how many sit it."""
import concurrent.futures, fractions, os, random, sys

sys.dont_write_bytecode = True
from support.service import (HOUR, START, call, correct, enroll, question, running, seat, set_exam, stamp, timed,
                             upload)

STUDENTS, QUESTIONS = int(os.environ.get("STUDENTS", 1000)), 180
DEADLINE = START + 3 * HOUR
TRUTH = [number % 4 + 1 for number in range(QUESTIONS)]
PLANTED = [17, 140]
keys = [right % 4 + 1 if index + 1 in PLANTED else right for index, right in enumerate(TRUTH)]


def sit(student):
    """Returns the student's final responses, and their milliseconds on each question."""
    rng = random.Random(student)
    ability = rng.uniform(0.2, 0.95)
    token = enroll(f"s{student}", "student")
    path = f"/exams/mock/sittings/s{student}"
    responses, spent, events, now = [None] * QUESTIONS, [0] * QUESTIONS, [], START

    def post(at, kind, **more):
        events.append(dict(at=stamp(at), sequence=len(events), kind=kind, question=position, **more))

    for position, shown in enumerate(seat(desk, token, path)["questions"], 1):
        index = int(shown["text"])
        post(now, "view")
        spent[index] = rng.randint(2_000, 50_000)
        now += spent[index]
        for _ in range(rng.choice([1, 1, 2])):
            responses[index] = TRUTH[index] if rng.random() < ability else rng.randint(1, 4)
            post(now, "answer", option=shown["options"].index(str(responses[index])) + 1)
        if rng.random() < 0.1:
            responses[index] = None
            post(now, "clear")
    post(DEADLINE, "answer", option=1)
    spent[index] += DEADLINE - now

    rng.shuffle(events)
    batches = [events[:300], events[250:]]
    assert sum(upload(desk, path, batch)["added"] for batch in batches) == len(events)
    return responses, spent


def marks(index, response):
    return 0 if response is None else 4 if response == keys[index] else -1


def check_results(suspects):
    scores = [sum(map(marks, range(QUESTIONS), responses)) for responses, _ in sat]
    above = {score: sum(other > score for other in scores) for score in set(scores)}

    def check_standing(student, row):
        score = scores[student]
        assert (row["score"], row["rank"]) == (score, above[score] + 1), row
        assert row["percentile"] * 10**7 == (STUDENTS - above[score]) * 10**9 // STUDENTS, row

    with timed("ranks"):
        ranks = call(teacher, "GET", "/exams/mock/ranks?limit=10000")["ranks"]
    assert len(ranks) == min(STUDENTS, 10_000)
    for row in ranks:
        check_standing(int(row["student"][1:]), row)
        assert row["mistimed"] == 1 and row["last_changed_at"], row  # Each answered once at the deadline.

    with timed("statistics"):
        statistics = call(teacher, "GET", "/exams/mock/statistics")
    assert statistics["suspect_questions"] == suspects, statistics["suspect_questions"]
    for index, found in enumerate(statistics["questions"]):
        rows = [(score - marks(index, responses[index]), responses[index] == keys[index])
                for score, (responses, _) in zip(scores, sat)]
        others, size = sorted(other for other, _ in rows), -(-STUDENTS * 27 // 100)
        strong = [right for other, right in rows if other >= others[-size]]
        weak = [right for other, right in rows if other <= others[size - 1]]
        lead = fractions.Fraction(sum(strong), len(strong)) - fractions.Fraction(sum(weak), len(weak))
        assert found["discrimination"] * 1000 == round(lead * 1000), found

    def check_report(student):
        report = call(teacher, "GET", f"/exams/mock/results/s{student}")
        check_standing(student, report)
        responses, spent = sat[student]
        assert report["unrewarded_ms"] == sum(ms for i, ms in enumerate(spent) if responses[i] != keys[i])
        assert sum(topic["score"] for topic in report["topics"]) == scores[student]

    with timed("200 reports"), concurrent.futures.ThreadPoolExecutor(16) as pool:
        list(pool.map(check_report, range(min(STUDENTS, 200))))


with running():
    teacher, desk = enroll("rao", "teacher"), enroll("desk", "terminal")
    questions = [question(str(index), topic=f"Topic {index % 12}", options=list("1234"), key={"accept": [key]})
                 for index, key in enumerate(keys)]
    set_exam(teacher, "mock", questions, deadline=DEADLINE)
    with timed(f"{STUDENTS} sittings"), concurrent.futures.ThreadPoolExecutor(16) as pool:
        sat = list(pool.map(sit, range(STUDENTS)))

with running():
    check_results(PLANTED)
    for number in PLANTED:
        keys[number - 1] = TRUTH[number - 1]
        correct(teacher, "mock", number, {"accept": [keys[number - 1]]})
    check_results([])
