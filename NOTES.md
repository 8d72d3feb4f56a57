# Notes

## Open questions about the spec
None.

## Rules that must always hold
1. Only my last answer or clear on a question before the deadline is scored, whatever order the
   uploads arrive in and however often they're repeated. This, like rules 4 and 9, is about the
   events that were acknowledged.
2. An event that the service has acknowledged is never lost.
3. If we have the same score, we have the same rank and percentile, and a higher score is always
   ahead in both.
4. On every kind of question, neither the shuffle that I was given nor the order of my uploads makes
   a difference to my marks, before or after a correction. A correction rescores everyone alike, and
   changes no other question's marks.
5. Corrections are only ever appended. An exam, and the version that I was given, never change.
6. No student or terminal sees a key before the results are released, even through a later exam's
   report, and no student sees another's results.
7. No terminal newly gets my paper, or the right to answer for me, unless I sign in there. The token
   that I sign in with is never saved, logged or sent back.
8. A question that's marked `keep_order` shows its options as written on every version.
9. My `mistimed` doesn't depend on the order of uploads or on repeats.
10. On a multiple question, only the whole key earns full marks, unless it's a `bonus`. Ticking one
    more right option never lowers my marks.
11. How I write an answer (2.5 or 2.50, [1,3] or [3,1]) changes nothing.
12. A topic's `earlier` is exactly what my reports of the listed exams add up to, before or after a
    correction.
13. No earlier exam changes my score, rank or percentile in this one.
14. After the release, no upload changes anyone's score unless a teacher has reopened that sitting.
15. Once I've signed in elsewhere, a terminal can't add events stamped from then on, unless I return.
    What I did there before still counts.
16. A question marked `follows_previous` comes directly after its previous question on every paper.

## Other rules
- An upload counts even if it arrives after the deadline. After the release, one that as a whole would
  change a final response gets 409 `released`, even if the marks would be the same. Every other
  refusal comes first, and views and the like are still accepted.
- A teacher can reopen or close a sitting at any time, even before the release, and it stays that way
  until a teacher changes it. Reopening only lifts the `released` refusal, so it seats nobody.
- A refused upload stores nothing. An event that's refused or left out isn't acknowledged.
- A terminal's stamps are trusted, and none is adjusted or refused as wrong. So a slow clock gives
  extra time, and one that's set back can let an answer beat the one that replaced it.
- A view replaces nothing. Only an answer or a clear does.
- An action stamped exactly at the deadline is late. One stamped before the start counts.
- Events are ordered by `at` and then `sequence`, so a terminal mustn't set its clock back during a
  sitting. If two actions tie in both, an answer beats a clear, and the higher answer wins.
- The higher of two answers is the teacher's higher option number, the greater value, or the
  selection that has the highest teacher's option on which they differ.
- An answer has just the field of its question's kind: `option`, `options` or `value`. A selection
  has at least one option and none twice, and replaces the earlier one whole.
- On a multiple question, exactly the key earns `marks`, and any tick outside it costs `penalty`.
  Otherwise each tick earns `partial`, and the outcome is `partial` even if that's 0.
- Only a multiple question may have `partial`, so another kind is refused even with a `partial` of 0.
  Multiplied by one less than the number of options, it has to be below `marks`.
- A numerical answer is right if it's in any of the key's ranges, which include both ends and may
  overlap. Nothing is rounded: a seventh decimal place is refused, unless it's a trailing zero. Like
  marks, a value may be written in quotes or with an exponent.
- A key, first or corrected, is `bonus`, `dropped` or one of its question's kind.
- An upload with one impossible event is refused whole. A receipt counts the events that were new,
  those that were late, and those that were left out.
- A paper is handed out only from the start until the deadline. The service shuffles the versions and
  deals them in turn, and a student who moves to another terminal keeps theirs.
- Every seating, even a repeated one, needs the student's current token. It's checked after the 404s
  for an unknown exam or student, and before `not_open`. A `student-token` header that's sent twice
  is a malformed request, and gets 400.
- A terminal that has seated a student may go on uploading for them, even once their token has been
  replaced or revoked.
- A seating cuts off, at its paper's `now`, each other terminal that has seated that student in that
  exam and isn't yet cut off. That terminal's events stamped from then on are left out, even in a
  reopened sitting, but those already stored stay.
- Left-out events still have to be possible. They take up no room, and count only in `after_move`,
  once for each time that they're in the upload, even if the same event is already stored.
- Seating the student at a terminal again lifts its cut-off altogether, so it can then add events
  from while they were away.
- Seatings that were saved before there were cut-offs count in `terminals`, but cut off nobody.
- A write that's repeated within a day under the same `idempotency-key` header isn't done again.
  Seating ignores that header, so that a paper always has the present time.
- Everyone who was handed a paper is ranked, even with no answers. Absent students aren't.
- `last_changed_at` moves only if an upload as a whole leaves some final response different. So an
  answer and its clear that arrive together don't move it, and nor does a correction.
- For a sitting that was saved before it had `mistimed` and `last_changed_at`, they cover only later
  uploads, and a repeat of an earlier event isn't counted.
- Tied students share a rank and are listed by id, and the next ranks are skipped.
- A percentile is the one that India's National Testing Agency uses: the share of those who sat the
  exam whose score is the same or lower. It's rounded down to seven places.
- For each question, the strong and weak groups are the top and bottom 27% by their score on the
  other questions. Each includes all who tie at its edge, so with many ties they can overlap.
- Facility is the share of all candidates who were right. Discrimination is the share of the strong
  who were right, less that of the weak. A partial answer isn't right.
- A key is suspect if more of the strong group gave one and the same answer that isn't fully right
  than were fully right. There's no threshold, so 51 for the key and 49 for a rival isn't flagged,
  and one wrong answer among 99 blanks is. It's judged by the key in force, so a mistaken correction
  is flagged too. The commonest such answer is named, and the lower in a tie.
- `common_answers` has a multiple or numerical question's five commonest answers, the lower first in
  a tie, even if it's `bonus` or `dropped`. Blanks aren't listed.
- In reports and statistics, a field that's for another kind of question is null or empty. So a
  single question has no `answer`, `ranges`, `common_answers` or `disputed_answer`.
- Students see their results once a teacher releases them, so that suspect keys can be reviewed
  first.
- Each report rescores the whole exam, and that's fast enough. README.md says how many are too many.
- A correction may be appended at any time, even after the release, and takes effect at once.
- Teachers see all exams, keys and results at any time. The admin's own token shows no keys or
  results, but it can issue anyone's token.
- Any event puts a student on its question until their next event. Only time between the start and
  the deadline counts, and none after their last event. If events on two questions tie in `at` and
  `sequence`, the student ends up on the teacher's higher number.
- A question earned nothing if its marks are zero or less, which includes a dropped one.
- Topics are grouped, and matched between exams, by their exact spelling.
- A report's `earlier_exams` has the five latest exams that started before its own and whose paper
  the student was handed, even with no answers or no topic in common. They go by `starts_at`, latest
  first, and then by id. One that started at the same moment as the report's isn't earlier.
- In a student's own report, an earlier exam is left out until it's released, and takes up none of the
  five places. A teacher's copy counts it, so the two can differ until then.
- A topic's `earlier` adds up its six figures over those exams, by the keys now in force. It's null if
  none of them has the topic, and zeros if its questions there were all dropped. A topic that's only
  in those exams isn't shown.
- An exam can't be deleted or edited, even to extend its deadline, which must be in the future when
  it's set.
- Only `keep_order` keeps a question's options in order, whatever their wording. Its place on the
  paper is still shuffled.
- Only `follows_previous` keeps questions together, whatever their wording. Such a run is shuffled as
  a whole, and its options as usual. The first question can't have it.
- A new exam is refused if two options of a question are the same, apart from the spaces around
  them. Capitals count as a difference.
- An id is 1 to 64 of a-z, 0-9 and -. An exam has up to 500 questions, 50 versions, 2,000 corrections
  and 4 MiB. A question has 2 to 10 options, or none if it's numerical, and then its key has 1 to 10
  ranges. Marks and penalties go up to 1,000, and they and `partial` have two decimal places. Values
  and the ends of ranges are strictly between -1,000,000,000 and 1,000,000,000, with six. An upload
  is up to 1 MiB, and a sitting has up to 100,000 events, even on one question.
