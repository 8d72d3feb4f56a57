# Reviews

## 2027-01-08, at 37e8ec7
**No bug found.** I ran the built server, and tried:
- 180 random exams of every kind, in terms of 12, against a separate model written from NOTES.md.
  They had ties, stamps on both edges and in three time zones, repeated and shuffled uploads from 16
  callers at once, corrections, unreleased exams and a restart. Ranks, statistics and about 5,700
  reports agreed, with their earlier mocks.
- Odd numbers, dates (years 0 to 9999), Hindi and invisible text, misspelled and doubled fields, each
  role and a stranger on the routes, reused idempotency keys, and paging through 450 exams.
- Two exams of 10,000 students and 180 mixed questions, with the server killed 11 times during the
  uploads. Every score was right. With 300 callers asking for reports, uploads took under 0.3 s.
  One more event on a question that had 99,000 took 0.02 s.
- A second server on the same data (refused), data behind a link, and each data file halved or
  removed. With those two exams saved, the server either refused to start or gave the same results.
- README.md's own session.

### For the owner to decide
I saw each of these. They follow the notes or the server library, but could hurt a student.
1. **A score can be raised after the keys are out.** A student read the key in their released report.
   Their terminal then uploaded it, stamped before the deadline. They went from -1 to 4, and another
   student fell from rank 1 to 2. Revoking the student's token didn't stop it. The only signs are
   `changed_after_release` and `last_changed_at` in the ranking, and no route undoes it.
2. **Moving to a terminal with a slower clock can lose an answer, with no sign.** A student answered
   wrongly, moved to a terminal whose stamps were 30 s behind, and answered rightly. The wrong answer
   was scored, and `mistimed` was 0.
3. **A journal that's cut short loses acknowledged answers.** With 400 answers acknowledged in a new
   store, I stopped the server and halved its journal (`state.0` or `state.1`), as a broken copy
   might. It started, and reported 350 as blank. Its log said only that 140 bytes were removed. No
   crash did this. README.md says nothing about backing up or moving the data.
4. **A numerical key that's too narrow isn't flagged.** With the range 3.14 to 3.14, 30 students gave
   3.14, 25 gave 3.142, 25 gave 3.1416 and 20 gave 3.141593. All were in the strong group and 70 lost
   marks, but `suspect_questions` was empty, since no one value beat the key. `common_answers` did
   show them.
5. **One impossible event costs the rest of its upload.** A right answer that was sent with an
   option 5 of 4 wasn't stored. The 400 names the bad event, so a terminal has to drop it and resend.
6. **An exam that's never released never counts in a student's earlier mocks.** The student's report
   had `[]` where the teacher's copy had `["a"]`. This is the open question in NOTES.md. An exam whose
   deadline has the wrong year can't be edited, or released until then.
7. **A terminal that keeps a student's token can read their results,** since one token does both jobs.
8. **A terminal gets 429 after 100,000 idempotency keys in a day.** One gateway that uploads for a
   whole hall could reach that during an exam. Uploads are safe to repeat without the header, but
   README.md doesn't give the limit.

## 2027-01-08, at 76a3a97
**No bug found.** This review looked where the one above didn't. I ran the built server, and tried:
- A term of 16 exams, each with 10,000 students and 180 questions, in a memory limit of 1 GB. Each
  student had a terminal of their own. All asked for their papers at once, then uploaded at once, and
  retried until accepted. Every score was right, also after a kill, and the versions were dealt
  evenly. Week 16 was no slower than week 2, and the data came to 1.2 GB.
- 60,000 students on 180 questions, and 40,000 on 500. Ranks and statistics took under 2 s.
- Writes that fail for lack of room, by a limit on file size. Each got 507 and stored nothing. Uploads
  worked again once there was room, and nothing acknowledged was lost.
- One flipped bit, at 56 places in the data files. The server refused to start, gave 500, or gave the
  same ranking and sampled reports. It never gave a different one.
- A 3,000-student exam that was saved by 1be4641, before there were kinds of question. Its ranking
  was the same, and repeating its uploads added nothing. The old build then refused the newer data.
- Wrong keys among 1,000 simulated students of varied ability, on 90 questions. With 5, 30 or 45 keys
  wrong, exactly those were flagged. With all 90 wrong, 88 were.
- Races: one student seated at two terminals, 2,100 corrections, and 64 replacements of one token.
- Stamps to the nanosecond, at a leap second and with no zone, the extreme sequences and positions,
  4 MiB exams of Hindi and escaped text, and a repeated request for a token. Over 100,000 shuffles,
  the key fell evenly on the four places.

### For the owner to decide
I saw each of these too. They follow the notes or the server library, and go on from the list above.

9. **A terminal that a student has left can still change their answers.** A student moved to a second
   terminal and answered rightly. The first then posted a wrong answer with a later stamp, as it would
   if someone else sat down at it. The score went from 4 to -1, and the ranking doesn't show the move.
10. **Terminals aren't told to retry, and a full hall needs them to.** When 10,000 asked for their
    papers at the same moment, 72% got 503. A rush for one exam's reports also gave 503 to 35% of
    another exam's uploads in one run, and to none in a second. README.md's advice for terminals
    doesn't mention 503, so one that's built from it could drop answers.
11. **Questions that belong together are split up.** With a passage in question 1, and "In the previous
    question…" in question 2, all four versions put the second 5 to 17 places before the first.
    Neither `keep_order` nor `"versions":1` keeps questions in order, and README.md doesn't warn
    teachers.
12. **A question that's dropped before a student is seated is still on their paper,** showing 4 marks.
    They can spend time on it for nothing.
13. **A key that's too wide isn't flagged.** With 2.45 to 255 typed for 2.45 to 2.55, the 500 students
    who gave 25 got full marks, and `suspect_questions` was empty. `common_answers` did show them.
14. **An outage counts as time on a question.** A student viewed a question, and carried on at another
    terminal 20 minutes later. All 20 went into `unrewarded_ms`. No event says that they were away.
15. **More reports were refused than README.md's table says.** With 10,000 students asking within a
    minute, 16% got 503, where it says that all are answered. Within ten seconds, 85% to 89% did,
    where it says up to half. Within two minutes all were answered, the slowest in 2.6 s. This was
    after the 16 exams, and the callers shared the server's four cores.
