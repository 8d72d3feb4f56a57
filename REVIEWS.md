# Reviews

## 2027-01-08, at 37e8ec7
**No bug found.** I ran the built server, and tried:
- 180 random exams of every kind, in terms of 12, against a separate model written from NOTES.md.
  They had ties, stamps on both edges and in three time zones, repeated and shuffled uploads from 16
  callers at once, corrections, unreleased exams and a restart. Ranks, statistics and about 5,700
  reports agreed, with their earlier mocks.
- Odd numbers, dates (years 0 to 9999), Hindi and invisible text, misspelled and doubled fields, each
  role and a stranger on the routes, reused idempotency keys, and paging through 450 exams.
- Two exams of 10,000 students and 180 mixed questions, with the server killed 11 times during the
  uploads. Every score was right. With 300 callers asking for reports, uploads took under 0.3 s.
  One more event on a question that had 99,000 took 0.02 s.
- A second server on the same data (refused), data behind a link, and each data file halved or
  removed. With those two exams saved, the server either refused to start or gave the same results.
- README.md's own session.

### For the owner to decide
I saw each of these. They follow the notes or the server library, but could hurt a student.
1. **A score can be raised after the keys are out.** A student read the key in their released report.
   Their terminal then uploaded it, stamped before the deadline. They went from -1 to 4, and another
   student fell from rank 1 to 2. Revoking the student's token didn't stop it. The only signs are
   `changed_after_release` and `last_changed_at` in the ranking, and no route undoes it.
2. **Moving to a terminal with a slower clock can lose an answer, with no sign.** A student answered
   wrongly, moved to a terminal whose stamps were 30 s behind, and answered rightly. The wrong answer
   was scored, and `mistimed` was 0.
3. **A journal that's cut short loses acknowledged answers.** With 400 answers acknowledged in a new
   store, I stopped the server and halved its journal (`state.0` or `state.1`), as a broken copy
   might. It started, and reported 350 as blank. Its log said only that 140 bytes were removed. No
   crash did this. README.md says nothing about backing up or moving the data.
4. **A numerical key that's too narrow isn't flagged.** With the range 3.14 to 3.14, 30 students gave
   3.14, 25 gave 3.142, 25 gave 3.1416 and 20 gave 3.141593. All were in the strong group and 70 lost
   marks, but `suspect_questions` was empty, since no one value beat the key. `common_answers` did
   show them.
5. **One impossible event costs the rest of its upload.** A right answer that was sent with an
   option 5 of 4 wasn't stored. The 400 names the bad event, so a terminal has to drop it and resend.
6. **An exam that's never released never counts in a student's earlier mocks.** The student's report
   had `[]` where the teacher's copy had `["a"]`. This is the open question in NOTES.md. An exam whose
   deadline has the wrong year can't be edited, or released until then.
7. **A terminal that keeps a student's token can read their results,** since one token does both jobs.
8. **A terminal gets 429 after 100,000 idempotency keys in a day.** One gateway that uploads for a
   whole hall could reach that during an exam. Uploads are safe to repeat without the header, but
   README.md doesn't give the limit.
