# Notes

## Open questions about the spec
None.

## Rules that must always hold
1. An event that the service has acknowledged is never lost. One that's refused or left out isn't
   acknowledged.
2. Of my acknowledged events, only my last answer or clear on a question before the deadline is scored.
   Neither my marks nor my `mistimed` depend on the order of uploads, on repeats, or on how I write an
   answer (2.5 or 2.50, [1,3] or [3,1]).
3. If we have the same score, we have the same rank and percentile, and a higher score is always
   ahead in both.
4. On every kind of question, the shuffle that I was given makes no difference to my marks. A
   correction rescores everyone alike, and changes no other question's marks.
5. On a multiple question, only the whole key earns full marks, unless it's a `bonus`. Ticking one
   more right option never lowers my marks.
6. Corrections are only ever appended. An exam, and the version that I was given, never change.
7. On every paper, a `keep_order` question shows its options as written, and a `follows_previous`
   question comes directly after its previous one.
8. No student or terminal sees a key before the results are released, even through a later exam's
   report, and no student sees another's results.
9. No terminal newly gets my paper, or the right to answer for me, unless I sign in there. The token
   that I sign in with is never saved, logged or sent back.
10. Once I've signed in elsewhere, a terminal can't add events stamped from then on, unless I return.
    What I did there before still counts.
11. After the release, no upload changes anyone's score unless a teacher has reopened that sitting.
12. A topic's `earlier` is exactly what my reports of the listed exams add up to, before or after a
    correction. No earlier exam changes my score, rank or percentile in this one.

## Other rules
These are the ones that neither SPEC.md nor README.md gives.

### Exams and corrections
- An exam's deadline has to be in the future when it's set. It can't be extended, and an exam can't be
  deleted.
- A new exam is refused if two options of a question are the same, apart from the spaces around
  them. Capitals count as a difference.
- A `keep_order` question's place on the paper is still shuffled, and so are a `follows_previous`
  question's options. The first question can't have `follows_previous`.
- Only a multiple question may have `partial`, so another kind is refused even with a `partial` of 0.
- A numerical key's ranges may overlap.
- A correction may be appended at any time, even after the release, and takes effect at once.
- Teachers see all exams, keys and results at any time. The admin's own token shows no keys or
  results, but it can issue anyone's token.

### Seating
- Versions are dealt in turn, and everyone who's handed a paper is ranked, even with no answers. Absent
  students aren't.
- The student's token is checked after the 404s for an unknown exam or student, and before `not_open`.
  A `student-token` header that's sent twice gets 400.
- A terminal may go on uploading for a student whose token has since been replaced or revoked.
- A terminal's cut-off is the `now` of the first paper that the student got elsewhere, in that exam,
  since they last signed in there. It applies in a reopened sitting too. Events that are already stored
  stay.

### Uploads
- An upload counts even if it arrives after the deadline. After the release, it's refused if as a whole
  it would change a final response, even if the marks would be the same. Every other refusal comes
  first, and a refused upload stores nothing.
- A teacher can reopen or close a sitting at any time, even before the release. Reopening only lifts
  the `released` refusal, so it seats nobody.
- An answer has just the field of its question's kind, and a selection has at least one option and none
  twice. A seventh decimal place in a value is allowed if it's a trailing zero. Like marks, a value may
  be written in quotes or with an exponent.
- A receipt's `added` counts the events that were new, and `late` those stamped at or after the deadline.
- Left-out events still have to be possible. They take up no room, and count only in `after_move`,
  once for each time that they're in the upload, even if the same event is already stored.
- No stamp is adjusted or refused as wrong, and an action stamped before the start counts. So a slow
  clock gives extra time, and one that's set back can let an answer beat the one that replaced it.
- Events are ordered by `at` and then `sequence`. If two actions tie in both, an answer beats a clear,
  and the higher answer wins. That's the teacher's higher option number, the greater value, or the
  selection that has the highest teacher's option on which they differ.
- `last_changed_at` goes by an upload as a whole. So an answer and its clear that arrive together don't
  move it, and nor does a correction.
- A write that's repeated within a day under the same `idempotency-key` header isn't done again.
  Seating ignores that header, so that a paper always has the present time.

### Ranks and statistics
- Tied students are listed by id, and the next ranks are skipped, as in 1, 2, 2, 4.
- A percentile is the one that India's National Testing Agency uses: the share of those who sat the
  exam whose score is the same or lower. It's rounded down to seven places.
- For each question, the strong and weak groups are the top and bottom 27% by their score on the
  other questions. Each includes all who tie at its edge, so with many ties they can overlap.
- Facility is the share of all candidates who were fully right. Discrimination is that share among the
  strong, less that among the weak. Both are to the nearest thousandth.
- A key is suspect if more of the strong group gave one and the same answer that isn't fully right
  than were fully right. There's no threshold, so 51 for the key and 49 for a rival isn't flagged,
  and one wrong answer among 99 blanks is. The commonest such answer is named, and the lower in a tie.
  It's judged by the key in force, so a mistaken correction is flagged too, but never `bonus` or
  `dropped`.
- `common_answers` has a multiple or numerical question's five commonest answers, the lower first in
  a tie, even if it's `bonus` or `dropped`. Blanks aren't listed.

### Reports
- In reports and statistics, a field that's for another kind of question is null or empty.
- Ticking only some of a key has the outcome `partial`, even if that earns 0.
- Any event puts a student on its question until their next event. Only time between the start and
  the deadline counts. If events on two questions tie in `at` and `sequence`, the student ends up on
  the teacher's higher number.
- Topics are grouped by their exact spelling. A topic that's only in the earlier exams isn't shown, and
  its `earlier` is zeros if its questions there were all dropped.
- An earlier exam is one whose paper the student was handed, even with no answers or no topic in common.
  Those with the same `starts_at` go by id, and one that started with the report's own isn't earlier.
  One that a student's own report skips takes up none of the five places.

### Data from earlier builds
- If a sitting was saved before it had `mistimed` and `last_changed_at`, they cover only later uploads,
  and a repeat of an earlier event isn't counted.
- Seatings that were saved before there were cut-offs count in `terminals`, but cut off nobody.

### Limits
- An id is 1 to 64 of a-z, 0-9 and -.
- An exam has up to 500 questions, 50 versions, 2,000 corrections and 4 MiB. A question has 2 to 10
  options, or none if it's numerical.
- Marks and penalties go up to 1,000, and they and `partial` have two decimal places. The ends of a
  range have the same limits as a student's value.
- A sitting has up to 100,000 events, even on one question.
