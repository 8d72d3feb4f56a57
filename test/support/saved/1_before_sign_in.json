{
 "tokens": {
  "rao": "cf8d2fc3bfaa3289ae4d82e55b3cb36b",
  "desk-1": "dbbabf3d90c0d87ac4a33a9de2650e44",
  "desk-2": "fbd55685cd40fe0d0024b079ca194721",
  "asha": "07403f4d5c716dc1419484d04f7c9d36",
  "bala": "f621f0e90a40f49b5b2990661d4983d8"
 },
 "uploads": {
  "asha": [{"at": "2026-12-31T23:59:59+00:00", "sequence": 1, "kind": "answer", "question": 1, "option": 1}, {"at": "2027-01-01T00:00:05+00:00", "sequence": 1, "kind": "answer", "question": 3, "option": 2}],
  "bala": [{"at": "2027-01-01T00:00:01+00:00", "sequence": 1, "kind": "answer", "question": 2, "option": 3}, {"at": "2027-01-01T00:00:09+00:00", "sequence": 1, "kind": "answer", "question": 3, "option": 4}]
 },
 "papers": {
  "asha": {"title": "Week 1", "version": 1, "deadline": "2999-01-01T00:00:00.000Z", "questions": [{"text": "Question 1", "options": ["Option 1", "Option 4", "Option 3", "Option 2"], "marks": 4.0, "penalty": 1.0}, {"text": "Question 3", "options": ["Option 3", "Option 2", "Option 1", "Option 4"], "marks": 4.0, "penalty": 1.0}, {"text": "Question 2", "options": ["Option 3", "Option 2", "Option 4", "Option 1"], "marks": 4.0, "penalty": 1.0}]},
  "bala": {"title": "Week 1", "version": 2, "deadline": "2999-01-01T00:00:00.000Z", "questions": [{"text": "Question 2", "options": ["Option 3", "Option 4", "Option 1", "Option 2"], "marks": 4.0, "penalty": 1.0}, {"text": "Question 1", "options": ["Option 3", "Option 2", "Option 1", "Option 4"], "marks": 4.0, "penalty": 1.0}, {"text": "Question 3", "options": ["Option 2", "Option 3", "Option 4", "Option 1"], "marks": 4.0, "penalty": 1.0}]}
 },
 "replies": {
  "/exams/week-1": {"exam": {"id": "week-1", "title": "Week 1", "starts_at": "2027-01-01T00:00:00.000Z", "deadline": "2999-01-01T00:00:00.000Z", "question_count": 3, "is_released": false}, "questions": [{"topic": "Optics", "text": "Question 1", "options": ["Option 1", "Option 2", "Option 3", "Option 4"], "key": {"accept": [1]}, "marks": 4.0, "penalty": 1.0}, {"topic": "Optics", "text": "Question 2", "options": ["Option 1", "Option 2", "Option 3", "Option 4"], "key": {"accept": [2]}, "marks": 4.0, "penalty": 1.0}, {"topic": "Optics", "text": "Question 3", "options": ["Option 1", "Option 2", "Option 3", "Option 4"], "key": {"accept": [3]}, "marks": 4.0, "penalty": 1.0}], "versions": [{"questions": [1, 3, 2], "options": [[1, 4, 3, 2], [3, 2, 4, 1], [3, 2, 1, 4]]}, {"questions": [2, 1, 3], "options": [[3, 2, 1, 4], [3, 4, 1, 2], [2, 3, 4, 1]]}, {"questions": [3, 2, 1], "options": [[4, 3, 1, 2], [4, 3, 1, 2], [1, 4, 3, 2]]}, {"questions": [3, 2, 1], "options": [[3, 1, 2, 4], [1, 3, 2, 4], [4, 3, 2, 1]]}]},
  "/exams/week-1/ranks": {"candidates": 2, "max_score": 12.0, "ranks": [{"student": "asha", "name": "asha", "version": 1, "score": 8.0, "rank": 1, "percentile": 100.0, "changed_after_release": false}, {"student": "bala", "name": "bala", "version": 2, "score": 3.0, "rank": 2, "percentile": 50.0, "changed_after_release": false}]},
  "/exams/week-1/statistics": {"candidates": 2, "suspect_questions": [], "questions": [{"question": 1, "topic": "Optics", "key": {"accept": [1]}, "corrections": 0, "everyone": {"students": 2, "blank": 0, "chose": [2, 0, 0, 0]}, "strong": {"students": 1, "blank": 0, "chose": [1, 0, 0, 0]}, "weak": {"students": 1, "blank": 0, "chose": [1, 0, 0, 0]}, "facility": 1.0, "discrimination": 0.0, "disputed_option": null}, {"question": 2, "topic": "Optics", "key": {"accept": [2]}, "corrections": 0, "everyone": {"students": 2, "blank": 1, "chose": [0, 1, 0, 0]}, "strong": {"students": 1, "blank": 0, "chose": [0, 1, 0, 0]}, "weak": {"students": 1, "blank": 1, "chose": [0, 0, 0, 0]}, "facility": 0.5, "discrimination": 1.0, "disputed_option": null}, {"question": 3, "topic": "Optics", "key": {"accept": [3]}, "corrections": 0, "everyone": {"students": 2, "blank": 1, "chose": [1, 0, 0, 0]}, "strong": {"students": 1, "blank": 1, "chose": [0, 0, 0, 0]}, "weak": {"students": 1, "blank": 0, "chose": [1, 0, 0, 0]}, "facility": 0.0, "discrimination": 0.0, "disputed_option": null}]},
  "/exams/week-1/results/asha": {"score": 8.0, "max_score": 12.0, "rank": 1, "percentile": 100.0, "candidates": 2, "time_ms": 5000, "unrewarded_ms": 0, "topics": [{"topic": "Optics", "score": 8.0, "max_score": 12.0, "correct": 2, "wrong": 0, "blank": 1, "time_ms": 5000, "unrewarded_ms": 0}], "questions": [{"position": 1, "question": 1, "topic": "Optics", "text": "Question 1", "options": ["Option 1", "Option 4", "Option 3", "Option 2"], "chosen": 1, "accepted": [1], "outcome": "correct", "marks": 4.0, "max_marks": 4.0, "time_ms": 5000}, {"position": 2, "question": 3, "topic": "Optics", "text": "Question 3", "options": ["Option 3", "Option 2", "Option 1", "Option 4"], "chosen": null, "accepted": [1], "outcome": "blank", "marks": 0.0, "max_marks": 4.0, "time_ms": 0}, {"position": 3, "question": 2, "topic": "Optics", "text": "Question 2", "options": ["Option 3", "Option 2", "Option 4", "Option 1"], "chosen": 2, "accepted": [2], "outcome": "correct", "marks": 4.0, "max_marks": 4.0, "time_ms": 0}]},
  "/exams/week-1/results/bala": {"score": 3.0, "max_score": 12.0, "rank": 2, "percentile": 50.0, "candidates": 2, "time_ms": 8000, "unrewarded_ms": 0, "topics": [{"topic": "Optics", "score": 3.0, "max_score": 12.0, "correct": 1, "wrong": 1, "blank": 1, "time_ms": 8000, "unrewarded_ms": 0}], "questions": [{"position": 1, "question": 2, "topic": "Optics", "text": "Question 2", "options": ["Option 3", "Option 4", "Option 1", "Option 2"], "chosen": null, "accepted": [4], "outcome": "blank", "marks": 0.0, "max_marks": 4.0, "time_ms": 0}, {"position": 2, "question": 1, "topic": "Optics", "text": "Question 1", "options": ["Option 3", "Option 2", "Option 1", "Option 4"], "chosen": 3, "accepted": [3], "outcome": "correct", "marks": 4.0, "max_marks": 4.0, "time_ms": 8000}, {"position": 3, "question": 3, "topic": "Optics", "text": "Question 3", "options": ["Option 2", "Option 3", "Option 4", "Option 1"], "chosen": 4, "accepted": [2], "outcome": "wrong", "marks": -1.0, "max_marks": 4.0, "time_ms": 0}]}
 }
}
