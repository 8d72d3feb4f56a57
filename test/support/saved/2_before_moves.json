{
 "tokens": {
  "rao": "dbf9e224946cc0cc59edae53df7a341f",
  "desk-1": "b7e98e46b55bb84e3e63a0067ab00a39",
  "desk-2": "e6c561fb68754786a5c833cc37e9d0a5",
  "asha": "9cd8cd44fd4bdaef5fc9f47dbbedc337",
  "bala": "6fb7828b7533c7ad743d2fa8d08f9ab2"
 },
 "papers": {
  "released": {"title": "released", "version": 1, "now": "2027-01-08T14:21:54.935Z", "deadline": "2027-01-08T14:21:57.000Z", "questions": [{"text": "Question 1", "kind": "single", "options": ["Option 4", "Option 3", "Option 2", "Option 1"], "marks": 4.0, "penalty": 1.0}, {"text": "Question 2", "kind": "single", "options": ["Option 2", "Option 4", "Option 3", "Option 1"], "marks": 4.0, "penalty": 1.0}, {"text": "Question 3", "kind": "single", "options": ["Option 4", "Option 1", "Option 2", "Option 3"], "marks": 4.0, "penalty": 1.0}]},
  "running": {"title": "running", "version": 1, "now": "2027-01-08T14:21:54.936Z", "deadline": "2999-01-01T00:00:00.000Z", "questions": [{"text": "Question 1", "kind": "single", "options": ["Option 1", "Option 2", "Option 3", "Option 4"], "marks": 4.0, "penalty": 1.0}, {"text": "Question 3", "kind": "single", "options": ["Option 1", "Option 2", "Option 4", "Option 3"], "marks": 4.0, "penalty": 1.0}, {"text": "Question 2", "kind": "single", "options": ["Option 1", "Option 2", "Option 4", "Option 3"], "marks": 4.0, "penalty": 1.0}]}
 },
 "replies": {
  "/exams/released": {"exam": {"id": "released", "title": "released", "starts_at": "2027-01-08T14:20:54.000Z", "deadline": "2027-01-08T14:21:57.000Z", "question_count": 3, "is_released": true}, "questions": [{"topic": "Optics", "text": "Question 1", "kind": "single", "options": ["Option 1", "Option 2", "Option 3", "Option 4"], "key": {"accept": [1]}, "marks": 4.0, "penalty": 1.0, "keep_order": false}, {"topic": "Optics", "text": "Question 2", "kind": "single", "options": ["Option 1", "Option 2", "Option 3", "Option 4"], "key": {"accept": [2]}, "marks": 4.0, "penalty": 1.0, "keep_order": false}, {"topic": "Optics", "text": "Question 3", "kind": "single", "options": ["Option 1", "Option 2", "Option 3", "Option 4"], "key": {"accept": [3]}, "marks": 4.0, "penalty": 1.0, "keep_order": false}], "versions": [{"questions": [1, 2, 3], "options": [[4, 3, 2, 1], [2, 4, 3, 1], [4, 1, 2, 3]]}, {"questions": [3, 1, 2], "options": [[2, 3, 1, 4], [2, 3, 4, 1], [4, 3, 1, 2]]}, {"questions": [1, 2, 3], "options": [[4, 1, 3, 2], [3, 4, 1, 2], [4, 1, 3, 2]]}, {"questions": [3, 2, 1], "options": [[3, 2, 1, 4], [1, 4, 2, 3], [3, 4, 2, 1]]}]},
  "/exams/released/ranks": {"candidates": 2, "max_score": 12.0, "ranks": [{"student": "bala", "name": "bala", "version": 2, "score": 0.0, "rank": 1, "percentile": 100.0, "changed_after_release": false, "mistimed": 0, "last_changed_at": null}, {"student": "asha", "name": "asha", "version": 1, "score": -1.0, "rank": 2, "percentile": 50.0, "changed_after_release": false, "mistimed": 0, "last_changed_at": "2027-01-08T14:21:54.936Z"}]},
  "/exams/released/results/asha": {"score": -1.0, "max_score": 12.0, "rank": 2, "percentile": 50.0, "candidates": 2, "time_ms": 0, "unrewarded_ms": 0, "earlier_exams": [], "topics": [{"topic": "Optics", "score": -1.0, "max_score": 12.0, "correct": 0, "partial": 0, "wrong": 1, "blank": 2, "time_ms": 0, "unrewarded_ms": 0, "earlier": null}], "questions": [{"position": 1, "question": 1, "topic": "Optics", "text": "Question 1", "kind": "single", "options": ["Option 4", "Option 3", "Option 2", "Option 1"], "chosen": 3, "answer": null, "accepted": [4], "ranges": [], "outcome": "wrong", "marks": -1.0, "max_marks": 4.0, "time_ms": 0}, {"position": 2, "question": 2, "topic": "Optics", "text": "Question 2", "kind": "single", "options": ["Option 2", "Option 4", "Option 3", "Option 1"], "chosen": null, "answer": null, "accepted": [1], "ranges": [], "outcome": "blank", "marks": 0.0, "max_marks": 4.0, "time_ms": 0}, {"position": 3, "question": 3, "topic": "Optics", "text": "Question 3", "kind": "single", "options": ["Option 4", "Option 1", "Option 2", "Option 3"], "chosen": null, "answer": null, "accepted": [4], "ranges": [], "outcome": "blank", "marks": 0.0, "max_marks": 4.0, "time_ms": 0}]},
  "/exams/running": {"exam": {"id": "running", "title": "running", "starts_at": "2027-01-08T14:21:24.000Z", "deadline": "2999-01-01T00:00:00.000Z", "question_count": 3, "is_released": false}, "questions": [{"topic": "Optics", "text": "Question 1", "kind": "single", "options": ["Option 1", "Option 2", "Option 3", "Option 4"], "key": {"accept": [1]}, "marks": 4.0, "penalty": 1.0, "keep_order": false}, {"topic": "Optics", "text": "Question 2", "kind": "single", "options": ["Option 1", "Option 2", "Option 3", "Option 4"], "key": {"accept": [2]}, "marks": 4.0, "penalty": 1.0, "keep_order": false}, {"topic": "Optics", "text": "Question 3", "kind": "single", "options": ["Option 1", "Option 2", "Option 3", "Option 4"], "key": {"accept": [3]}, "marks": 4.0, "penalty": 1.0, "keep_order": false}], "versions": [{"questions": [1, 3, 2], "options": [[1, 2, 3, 4], [1, 2, 4, 3], [1, 2, 4, 3]]}, {"questions": [3, 2, 1], "options": [[3, 1, 2, 4], [1, 4, 3, 2], [4, 1, 2, 3]]}, {"questions": [2, 1, 3], "options": [[4, 2, 3, 1], [3, 2, 1, 4], [1, 2, 4, 3]]}, {"questions": [3, 2, 1], "options": [[4, 1, 3, 2], [1, 4, 3, 2], [4, 3, 1, 2]]}]},
  "/exams/running/ranks": {"candidates": 2, "max_score": 12.0, "ranks": [{"student": "bala", "name": "bala", "version": 2, "score": 0.0, "rank": 1, "percentile": 100.0, "changed_after_release": false, "mistimed": 0, "last_changed_at": null}, {"student": "asha", "name": "asha", "version": 1, "score": -1.0, "rank": 2, "percentile": 50.0, "changed_after_release": false, "mistimed": 0, "last_changed_at": "2027-01-08T14:21:54.937Z"}]},
  "/exams/running/results/asha": {"score": -1.0, "max_score": 12.0, "rank": 2, "percentile": 50.0, "candidates": 2, "time_ms": 0, "unrewarded_ms": 0, "earlier_exams": ["released"], "topics": [{"topic": "Optics", "score": -1.0, "max_score": 12.0, "correct": 0, "partial": 0, "wrong": 1, "blank": 2, "time_ms": 0, "unrewarded_ms": 0, "earlier": {"score": -1.0, "max_score": 12.0, "correct": 0, "partial": 0, "wrong": 1, "blank": 2}}], "questions": [{"position": 1, "question": 1, "topic": "Optics", "text": "Question 1", "kind": "single", "options": ["Option 1", "Option 2", "Option 3", "Option 4"], "chosen": 2, "answer": null, "accepted": [1], "ranges": [], "outcome": "wrong", "marks": -1.0, "max_marks": 4.0, "time_ms": 0}, {"position": 2, "question": 3, "topic": "Optics", "text": "Question 3", "kind": "single", "options": ["Option 1", "Option 2", "Option 4", "Option 3"], "chosen": null, "answer": null, "accepted": [4], "ranges": [], "outcome": "blank", "marks": 0.0, "max_marks": 4.0, "time_ms": 0}, {"position": 3, "question": 2, "topic": "Optics", "text": "Question 2", "kind": "single", "options": ["Option 1", "Option 2", "Option 4", "Option 3"], "chosen": null, "answer": null, "accepted": [2], "ranges": [], "outcome": "blank", "marks": 0.0, "max_marks": 4.0, "time_ms": 0}]}
 }
}
