# Notes

## Open questions about the spec
- **May an upload arrive too late to count?** The spec says that the order of uploads doesn't
  matter, so no: an action that's stamped before the deadline is scored whenever it arrives. So a
  terminal can backdate right answers once the keys are out. The ranking marks a student whose
  responses changed after the release, but not between the deadline and the release. The
  alternative is to close uploads at the release.
- **How far is a terminal's clock trusted?** Here, fully. If it's set back, an answer can beat the
  one that replaced it. If it's slow, the student gets extra time. If it sends Indian time as UTC,
  all its answers are late, and only its receipts say so. The alternative is to flag or refuse
  stamps that are before the start or ahead of the server's clock.
- **Does time after a student's last event count?** Here it doesn't, since they may have left. So
  twenty minutes stuck on the last question show as none, unless the terminal posts a closing view.
  The alternative is to count up to the deadline, or to an event for handing in.
- **How strong a dispute makes a key suspect?** Here one rejected option has to beat the key among
  the strong. So a split of 51 for the key and 49 for a rival isn't flagged, and one wrong answer
  among 99 blanks is. The alternative is a threshold on the rival's share.
- **May an exam be edited?** Here it can't, so a power cut can't extend a deadline, a mistyped year
  holds back the release, and "Optics" and "optics" stay two topics. The alternative is to allow
  edits before the start, and a later deadline.
- **How many students must get their reports at once?** Each report rescores the whole exam. On four
  cores, 10,000 students who asked within a minute each waited under 0.3 s. Within ten seconds, half
  waited over 17 s, and 7% got 503. The alternative is to cache or store the scores.
- **Is 100,000 events a sitting too generous?** An upload rewrites all of its question's events. A
  broken terminal with 90,000 on one question cut the others from 10,000 uploads a second to 500,
  though none waited over 50 ms. The alternative is a lower limit, or one for each question.
- **Is a view an action that replaces an answer?** Here it isn't. Only an answer or a clear does.
- **Which percentile?** The one that India's National Testing Agency uses: the share of those who
  sat the exam whose score is the same or lower.
- **Who shuffles?** The service does, and it hands each terminal the student's version.
- **When may students see results?** Once a teacher releases them, so that suspect keys can be
  reviewed first.

## Rules that must always hold
1. Only my last answer or clear on a question before the deadline is scored, whatever order the
   uploads arrive in and however often they're repeated.
2. An event that the service has acknowledged is never lost.
3. If we have the same score, we have the same rank and percentile, and a higher score is always
   ahead in both.
4. The shuffle that I was given makes no difference to my marks, before or after a correction. A
   correction rescores everyone alike, and changes no other question's marks.
5. Corrections are only ever appended. An exam, and the version that I was given, never change.
6. No student or terminal sees a key before the results are released, and no student sees another's
   results.
7. No terminal newly gets my paper, or the right to answer for me, unless I sign in there. The token
   that I sign in with is never saved, logged or sent back.
8. A question that's marked `keep_order` shows its options as written on every version.
9. My `mistimed` doesn't depend on the order of uploads or on repeats.

## Other rules
- An action stamped exactly at the deadline is late. One stamped before the start counts.
- Events are ordered by `at` and then `sequence`, so a terminal mustn't set its clock back during a
  sitting. If two actions tie in both, an answer beats a clear, and the teacher's higher option
  number wins.
- An upload with one impossible event is refused whole. Its reply counts the events that were new,
  and those that were late.
- A paper is handed out only from the start until the deadline. Versions are dealt in turn, and a
  student who moves to another terminal keeps theirs.
- Every seating, even a repeated one, needs the student's current token. It's checked after the 404s
  for an unknown exam or student, and before `not_open`. A `student-token` header that's sent twice
  is a malformed request, and gets 400.
- A terminal that has seated a student may go on uploading for them, even once they've moved or
  their token has been replaced or revoked.
- A write that's repeated within a day under the same `idempotency-key` header isn't done again.
  Seating ignores that header, so that a paper always has the present time.
- Everyone who was handed a paper is ranked, even with no answers. Absent students aren't.
- `last_changed_at` moves only if an upload as a whole leaves some final response different. So an
  answer and its clear that arrive together don't move it, and nor does a correction.
- For a sitting that was saved before it had `mistimed` and `last_changed_at`, they cover only later
  uploads, and a repeat of an earlier event isn't counted.
- Tied students share a rank and are listed by id, and the next ranks are skipped. A percentile is
  rounded down to seven places.
- For each question, the strong and weak groups are the top and bottom 27% by their score on the
  other questions. Each includes all who tie at its edge, so with many ties they can overlap.
- Facility is the share of all candidates who were right. Discrimination is the share of the strong
  who were right, less that of the weak.
- A key is suspect if more of the strong group chose one rejected option than chose accepted ones.
  That's judged by the key in force, so a mistaken correction is flagged too. If two such options
  tie, the lower number is named.
- A correction may be appended at any time, even after the release, and takes effect at once.
- Teachers see all exams, keys and results at any time. The admin's own token shows no keys or
  results, but it can issue anyone's token.
- Any event puts a student on its question until their next event. Only time between the start and
  the deadline counts, and none after their last event. If events on two questions tie in `at` and
  `sequence`, the student ends up on the teacher's higher number.
- A question earned nothing if its marks are zero or less, which includes a dropped one.
- Topics are grouped by their exact spelling.
- An exam can't be edited or deleted, and its deadline must be in the future when it's set.
- Only `keep_order` keeps a question's options in order, whatever their wording. Its place on the
  paper is still shuffled.
- A new exam is refused if two options of a question are the same, apart from the spaces around
  them. Capitals count as a difference.
- An id is 1 to 64 of a-z, 0-9 and -. An exam has up to 500 questions of 2 to 10 options, 50
  versions, 2,000 corrections and 4 MiB. Marks and penalties go up to 1,000, with two decimal places.
  An upload is up to 1 MiB, and a sitting has up to 100,000 events.
