# Mock exam question analysis

An HTTP service for a coaching institute's mock exams. Teachers set an exam, and the service
shuffles it into versions. Terminals post every view, answer and clear. From those it works out
scores, ranks and question statistics, and flags the keys that the strongest students dispute.
Teachers append corrections, and students see their percentile, their topics in this mock and their
last five, and the time that earned nothing. NOTES.md has the rules in detail.

## A first exam
This takes one student through a one-question exam, in about ten seconds. It needs Stet, bash, curl
7.82 or later, Python 3 and GNU date. Run it from the project's folder, while that has no data/ folder.

First build the server, start it, and wait until it answers.

    stet build
    export ADMIN_TOKEN=$(python3 -c 'import secrets; print(secrets.token_hex(16))')
    tmp/main & SERVER=$!
    URL=http://127.0.0.1:${PORT:-8080}
    curl -s --retry 30 --retry-delay 1 --retry-connrefused $URL/healthz; echo

The admin gives a teacher, a terminal and a student their tokens.

    call() { curl -s -X "$2" "$URL$3" -H "Authorization: Bearer $1" ${4:+--json "$4"}; echo; }
    pick() { python3 -c "import json, sys; reply = json.load(sys.stdin); print($1)"; }
    enroll() {
      call $ADMIN_TOKEN POST /accounts '{"id":"'$1'","name":"'$1'","role":"'$2'"}' | pick 'reply["token"]'
    }
    RAO=$(enroll rao teacher); DESK=$(enroll desk-1 terminal); ASHA=$(enroll asha student)

The teacher sets an exam that lasts ten seconds, and gets its key wrong. The terminal seats Asha, finds
where her shuffled paper has "Convex", and posts that as her answer.

    START=$(date +%s); at() { date -u -d @$((START + $1)) +%FT%TZ; }
    call $RAO POST /exams '{"id":"week-1","title":"Week 1","starts_at":"'$(at 0)'","deadline":"'$(at 10)'",
      "questions":[{"topic":"Optics","text":"Which lens converges light?",
                    "options":["Concave","Convex"],"key":{"accept":[1]}}]}'
    CONVEX=$(curl -s -X PUT $URL/exams/week-1/sittings/asha -H "Authorization: Bearer $DESK" \
      -H "student-token: $ASHA" | pick 'reply["questions"][0]["options"].index("Convex") + 1')
    call $DESK POST /exams/week-1/sittings/asha/events '{"events":[
      {"at":"'$(at 0)'","sequence":1,"kind":"view","question":1},
      {"at":"'$(at 3)'","sequence":2,"kind":"answer","question":1,"option":'$CONVEX'}]}'

After the deadline, the teacher reads the statistics, corrects the key and releases the results.

    sleep 10
    call $RAO GET /exams/week-1/statistics
    call $RAO POST /exams/week-1/corrections '{"question":1,"key":{"accept":[2]},"reason":"Misprint"}'
    call $RAO POST /exams/week-1/release
    call $ASHA GET /exams/week-1/results/asha

The statistics have `"suspect_questions":[1]`, because Asha disputes the key. The last reply is her
report, which has `"score":4.00` by the corrected key, `"rank":1` and `"time_ms":3000`. When you've
finished, stop the server with `kill $SERVER`.

## Routes
Each caller sends their token as `Authorization: Bearer …`, and bodies and replies are JSON.

| Route | Who | What it does |
|-|-|-|
| `POST /accounts` | admin | Adds a `student`, `terminal` or `teacher`, and shows its token once |
| `POST`, `DELETE /accounts/:id/token` | admin | Replaces or revokes the token |
| `POST /exams` | teacher | Sets an exam, in `versions` shuffles (4). A question has a `kind` (`single`), `marks` (4), a `penalty` (1), `keep_order` (false) and `follows_previous` (false) |
| `GET /exams?from=` | any | Lists exams, 200 at a time. Pass `next` as `from` |
| `GET /exams/:exam` | teacher | The questions with their first keys, and each version's order |
| `PUT /exams/:exam/sittings/:student` | terminal | Seats a student, whose token goes in a `student-token` header. Returns their paper and the server's time |
| `POST /exams/:exam/sittings/:student/events` | terminal | Records `view`, `answer` and `clear` events, and returns the counts `added`, `late` and `after_move`. It's safe to repeat |
| `GET /exams/:exam/ranks?offset=&limit=` | teacher | Scores, ranks, percentiles and signs of trouble, 100 at a time or up to 10,000 |
| `GET /exams/:exam/statistics` | teacher | `suspect_questions`, and each question's choices, commonest answers, facility and discrimination |
| `POST`, `GET /exams/:exam/corrections` | teacher | Appends a correction, or lists them |
| `POST /exams/:exam/release` | teacher | Lets students see their results, after the deadline, and makes their answers final |
| `PUT`, `DELETE /exams/:exam/sittings/:student/reopened` | teacher | Lets uploads change that student's answers after the release, or stops that |
| `GET /exams/:exam/results/:student` | teacher, that student | Percentile, topics here and in `earlier_exams`, each question, and `unrewarded_ms` |
| `GET /healthz` | anyone | Whether the server is up |

Numbers count from 1. Terminals and students use positions on the student's own paper, and teachers
use the order that they wrote. A key is one of its question's kind, `"bonus"` (full marks for all) or
`"dropped"` (left out). An error is `{"error":"code","message":"…"}`.

### Kinds of question

| `kind` | Its key | An answer event has | What earns `marks` |
|-|-|-|-|
| `single` | `{"accept":[2,3]}` | `"option":2` | Any one of the key's options |
| `multiple` | `{"all":[1,3,4]}` | `"options":[1,3]` | Exactly the key. Ticking only some of it earns `partial` (0) for each tick |
| `numerical` | `{"ranges":[{"from":2.45,"to":2.55}]}` | `"value":2.5` | A value in any of 1 to 10 ranges, which include their ends |

Any other answer costs `penalty`. This sets a mixed paper:

    call $RAO POST /exams '{"id":"jee-1","title":"JEE 1","starts_at":"'$(at 0)'","deadline":"'$(at 3600)'",
      "questions":[
        {"topic":"Optics","text":"Which lens converges light?",
         "options":["Concave","Convex"],"key":{"accept":[2]}},
        {"topic":"Mechanics","text":"Which of these are vectors?","kind":"multiple",
         "options":["Force","Work","Torque","Momentum"],"key":{"all":[1,3,4]},"penalty":2,"partial":1},
        {"topic":"Mechanics","text":"What acceleration, in m/s², does 5 N give 2 kg?","kind":"numerical",
         "key":{"ranges":[{"from":2.45,"to":2.55}]}}]}'

`partial`, times one less than the number of options, has to be below `marks`. For the last two
kinds, a report has `answer` in place of `chosen`, and the key in `accepted` or `ranges`. Their
statistics have `common_answers`, and `disputed_answer` in place of `disputed_option`. Replies write
a value with all six places, as in `{"value":2.500000}`.

### Earlier mocks
A report's `earlier_exams` lists the five latest exams that the student sat and that started before
this one, latest first. Each topic's `earlier` adds up their results on it in those exams, by the keys
now in force. It's null if none of them has a topic with exactly that spelling.

    "earlier":{"score":7.00,"max_score":12.00,"correct":2,"partial":0,"wrong":1,"blank":0}

A student's own report skips any exam that isn't released, since its marks would give its keys away.
A teacher's copy counts those too, so the two can differ until the release.

### For teachers
- Set `"keep_order": true` on a question if any option depends on where the others are, such as
  "Both (1) and (2)" or "None of the above", or if its text refers to options by number. They then
  stand as written on every version. The service never guesses this, and an exam can't be edited.
- Set `"follows_previous": true` on a question that needs the one before it, as when it shares its
  passage or figure, or says "In the previous question…". For a passage in question 1 with three more
  questions on it, set it on 2, 3 and 4. They then stay together and in order on every version.
  Without it they're shuffled apart, even with one version, since the service never guesses this.
  The run can be anywhere on a paper, so don't refer to a question by its number.
- Before you release results, look at these in the ranking. They don't affect any score.
  - `mistimed` counts the student's answers and clears that are stamped before the start, or at or
    after the deadline. Many of them suggest a wrong clock. The late ones weren't scored.
  - `last_changed_at` is the server's time at the latest upload that changed any of their final
    responses, or null. If it's well after the deadline, the terminal was offline or backdated them.
    `changed_after_release` says whether such an upload came after the release.
  - `terminals` is how many have seated the student. Each seating cuts off the others: their events
    that are stamped from then on are left out, until the student signs in there again. This trusts
    the stamps. A terminal that backdates them, or has a slow clock, can still change answers after
    the student has left it, and one with a fast clock can lose their last answers there.
- Release only once every terminal has sent all that it holds. From then on, an upload that would
  change a final response gets 409 `released`.
- If an honest terminal was offline, reopen that student's sitting, have the terminal send again, and
  close the sitting. The student can read the keys meanwhile, so keep them away from their terminals.
  A sitting never closes by itself, and the ranking's `reopened` shows those that are open.

### For terminals
- Have the student sign in, and send their token in `student-token` with every seating, beside your
  own. Without their current one, the reply is 403 `wrong_student_token`. Uploads don't need it,
  so forget it once you have the paper: it also opens their results and their later exams.
- A seating cuts off the student's other terminals. So seat them, or retry a seating, only while
  they're in front of you, and never just to refresh the paper or the clock.
- Set your clock by the paper's `now`, since your stamps are trusted.
- On a multiple question, post everything that's now ticked, since it replaces the earlier answer.
  When the last tick is removed, post a `clear`.
- On a numerical question, the keypad may allow a minus sign, up to nine digits before the point and
  up to six after it: -999999999.999999 to 999999999.999999. Allow no more, since nothing is rounded
  and one such value gets the whole upload refused. Post it as a JSON number, so `.5` is `0.5` and
  `07` is `7`, and post a `clear` when the box is emptied.
- Post a closing `view` of the question on the screen when the student hands in or time runs out. No
  time counts after their last event, so without it their time on that question is lost.

#### What to keep
- Save each event on your own disk, with its exam, its student and the paper's `version`, before you
  show it as done. Keep it until an upload that has it gets 200: through a restart, a sign-out, the
  deadline and the release.
- Send it again exactly as it was, with the same `at` and `sequence`. A repeat is harmless, so leave
  out the `idempotency-key` header, whose keys are rationed.
- Send a student's events oldest first, one upload at a time.

#### When a request fails
This goes for seatings and uploads. A busy server holds callers off, so expect 503 whenever a hall
starts or ends together.

| Reply | What to do |
|-|-|
| No reply, 408, 429, 5xx | **Retry** the same request until it's answered otherwise. It may or may not have been saved. Allow 60 s for a reply. Wait 1 s, doubling each time up to 30 s, or for `Retry-After` if that's longer, and add up to as much again at random |
| 400 | **Drop** the event that `field` names, keep a copy for the staff, and send the rest again, since none was stored. `events[0]` is the first. If it names no event, hold |
| 413, 422 | **Split** the upload in two, and send each half. An upload may have up to 1 MiB |
| 409 `released` | **Hold** the events, and tell a teacher. Send them again once the sitting is reopened |
| 409 `too_many_events` | **Hold** the events, and tell the staff. The sitting has no room for them |
| 401, 403 `wrong_role` | **Hold** any events, and tell the admin. Go on once you have a working terminal's token |
| 403 `other_terminal`, 404 | **Hold** any events, and tell the staff. An id or your token is wrong, or a restore has lost the seating. If you seat the student again, send them only if the `version` is the same |
| 403 `wrong_student_token` | **Ask** the student to sign in again. The admin can replace their token |
| 409 `not_open` | **Wait** for the exam's `starts_at`, which `GET /exams` gives. If that has passed, the exam is over, but go on uploading |
| 4xx | **Hold** any events on any other refusal, and tell the staff |

#### When `after_move` isn't 0
The student has signed in elsewhere. That many of the upload's events, those with the latest stamps,
were left out, and the rest were stored.
- Hide the paper, and take no more input until the student signs in here again. Go on sending what
  you hold, since the earlier events still count.
- Never send the left-out events again, since someone else may have made them. If the student
  returns, show which questions those were on, so that they can answer them afresh.
- Whatever the last receipt said, send all that you can for a student before you seat them again. A
  seating lifts your cut-off, which would let in whatever was done here while they were away.

### How many reports at once
Each report rescores the whole exam. With 10,000 students and 180 questions on four cores, more than
about 100 requests a second is too many, so announce results to a batch of students at a time.

| 10,000 students ask within | What we measured |
|-|-|
| Two minutes | Each waits under 0.2 s |
| One minute | All are answered, but on a slower machine some wait nearly 20 s |
| Ten seconds | Most wait over 15 s, and from 7% to half get 503 and have to ask again |

Those were single questions. With a third each of single, multiple (ten options) and numerical (ten
ranges), the server gave a little over half as many reports a second. Earlier exams aren't rescored
for anyone but the one student: with 500 exams saved, looking back added about 10% or less.

## Keeping the data safe
**Never copy the data of a server that's running or was killed.** It can't tell a broken copy of that
from a crash, so it may start with answers missing. These steps are for the shell and the folder in
which you started it. If something else runs it, use that to stop it (by SIGTERM) and start it. They
need GNU tar. Always start on existing data with `DATA_THERE=1`, so that a wrong path is refused.

### Backing up
Do this after each exam and before each upgrade. The server is down meanwhile, and terminals retry.

    kill $SERVER; wait $SERVER
    BACKUP=backups/$(date -u +%Y%m%dT%H%M%SZ)
    test -f data/state.end && mkdir -p backups && mkdir -m 700 $BACKUP &&
      tar -czhf $BACKUP/data.tar.gz -C data . && tar -dhf $BACKUP/data.tar.gz -C data &&
      (cd $BACKUP && sha256sum data.tar.gz > SHA256) && sync && echo "Backed up to $BACKUP"
    DATA_THERE=1 tmp/main & SERVER=$!

It has only worked if it prints `Backed up`. It won't if the server had crashed, since only a clean
stop leaves `state.end`, so then run it again. Copy that whole folder to another machine, and run
`sha256sum -c SHA256` in the copy. Keep it private, since it has the keys and everyone's answers. The
server doesn't know of these backups, so its log still says that it has none.

### Restoring
Set `BACKUP` to the backup's folder. A damaged one is refused before anything is stopped or changed.
The present data is kept as `data.before-…`.

    (cd $BACKUP && sha256sum -c SHA256) && NEW=$(mktemp -d data.new-XXXXXX) &&
      tar -xzf $BACKUP/data.tar.gz -C $NEW && tar -df $BACKUP/data.tar.gz -C $NEW && sync &&
      { test -z "$SERVER" || { kill $SERVER; wait $SERVER; true; }; } &&
      { test ! -e data || mv -T data data.before-$(date -u +%Y%m%dT%H%M%SZ); } && mv -T $NEW data &&
      { DATA_THERE=1 tmp/main & SERVER=$!; } && echo "Restored $BACKUP"

Everything since the backup is undone, including answers that terminals have since discarded. Before
you let anyone in, repeat any later correction, release, closing of a sitting or change of a token.
Otherwise a revoked token works again, and an exam whose keys are out takes new answers.

### Moving to another machine
Back up, but leave out the last line, so that the old server stays stopped. Copy the backup's folder
over, and restore it there, with `ADMIN_TOKEN` set. Never start the old server again, or each will have
answers that the other lacks.

### Which damage goes unnoticed
The restore's checksum notices any damage to a backup since it was made, but none that the data already
had. The server itself notices less:

| Damage to the data | What the server does |
|-|-|
| The journal (`state.0` or `state.1`) is cut short or damaged at its end, and there's no `state.end`, as in a copy of a running or killed server | **It may start without the later answers.** At most, its log says that some bytes are being removed |
| The folder is a whole but older copy | **It starts without what came later** |
| The folder is missing or empty, and `DATA_THERE` isn't 1 | **It starts with no data,** and logs a warning |
| Bytes have changed inside a `.table` file in `store/` | **It starts,** and gives 500 `damaged` only once it reads them. A backup copies the damage, so keep the older ones |
| The journal is cut short after a clean stop, or is missing or has changed in the middle. A `.table` file is cut short or missing | It refuses to start |

## What's proved

**Every route, including any that's added later,** keeps these rules. They're checked on each write
too.
- No event is removed, and corrections are only appended. An exam, a student's version and an
  account's role never change. Results can't be released before the deadline, or withdrawn.
- A student's stored response to a question always agrees with their stored events on it.
- After the release, no sitting is added, and no response changes unless its sitting was reopened.

**Sitting an exam**
- A student is seated if, and only if, the terminal gives their current token while the exam is open
  and unreleased. Seating gives no other terminal the right to upload, and a refusal stores nothing.
- A seating cuts off each other terminal that has seated the student in that exam, at the paper's
  `now`, unless it's cut off already. It lifts its own terminal's cut-off, and changes no other.
- A paper is the student's stored version, with each question's own words, kind, marks, penalty and
  `partial`. It's made afresh for each request, even a repeated one, and has the exam's own deadline.
- A paper shows the options of a `keep_order` question as written, and a `follows_previous` question
  directly after its previous one. Both rest on a check of the versions, which is made whenever an
  exam is set.
- Whatever the shuffle, an upload stores the question and options that the student saw, or the exact
  value, and no other events. An answer has to be of its question's kind, and the order of its ticks
  makes no difference.
- An answer is read back as it was saved, and so is an option that an earlier build saved.
- Only a terminal that seated the student can upload for them, and it still can after they move. Its
  upload is accepted if every event fits the paper and the sitting has room, unless it would change a
  response after the release and the sitting isn't reopened. Counting the events toward that limit of
  100,000 is only tested.
- An accepted upload stores all of its events that are stamped before its terminal's cut-off, and none
  from then on. No upload changes a cut-off, and no upload or seating reopens or closes a sitting.
- Only the last answer or clear before the deadline is scored, going by the terminal's stamps. The
  order of arrival, repeats, views and late events make no difference.
- An upload raises `mistimed` by one for each new answer or clear that's stamped outside the exam's
  time. It sets `last_changed_at` when it changes a response, and only then. They start at 0 and
  null, and seating the student again leaves them alone.

**Results,** which are worked out from all of that exam's stored sittings and corrections:
- A right answer earns the marks, a wrong one costs the penalty, a blank never costs anything, and a
  score is the sum. A question is marked by its latest correction, and changing its key changes no
  other question's marks.
- A value is right if it's in one of the key's ranges, and a selection if it's the whole key. Ticking
  only some of the key earns `partial` for each tick, and any other answer is wrong.
- On a multiple question that isn't `bonus` or `dropped`, only the whole key earns full marks,
  nothing earns more, and one more right tick never lowers the marks. This needs a key that fits the
  question. A first key always does, but refusing a correction that doesn't is only tested.
- Equal scores have equal ranks and percentiles, a higher score is ahead in both, and ranks go
  1, 2, 2, 4.
- Each row of the ranking has that student's own name, version, score, rank, percentile, `mistimed`,
  `last_changed_at` and `reopened`, and their report gives the same score, rank and percentile. Within
  a page, higher scores come first and nobody appears twice. That the first page starts with the top
  student, and that the pages together list everyone once, is only tested.
- A report's lines follow the student's paper, and so do the positions of their answers and keys. Each
  topic totals its own questions, the topics add up to the score, and `unrewarded_ms` is the time on
  the questions that earned zero or less.
- During the exam, the time from one event to the next goes to the first one's question. No time is
  negative, and a student's total is at most the exam's length.
- A student is strong for a question if fewer than 27% did better on the other questions, and weak if
  fewer than 27% did worse. Facility is the share of all students who were fully right, and
  discrimination is that share among the strong, less that among the weak. Both are to the nearest
  thousandth.
- A question is suspect if, and only if, more of the strong gave one and the same wrong or partial
  answer than were fully right. The answer that's named is their commonest, and the lower in a tie.
  A `bonus` or `dropped` question is never suspect.
- A multiple or numerical question's `common_answers` has the five commonest, or all if there are
  fewer, in order and with their counts.

**Earlier mocks**
- `earlier_exams` has the five latest exams that the student sat and that started before this one, or
  all if there are fewer. Ties go by id. In a student's own copy, only released exams count.
- Each figure of a topic's `earlier` is the sum of that figure in the student's reports of those
  exams, whatever the shuffles and corrections. It's null when none of them has a question on the
  topic, and only then.
- Earlier exams don't affect the score, rank or percentile in this one.

**Secrets**
- Once an exam is set, its keys and corrections make no difference to a paper, an upload's receipt or
  an exam's summary, or to a refusal of one. That the shuffle itself ignores the keys, so that an
  option's place gives nothing away, is only tested.
- A student gets a report only if it's their own and it's been released. The refusal doesn't depend
  on who sat the exam or what they did, or before the release on its keys or corrections.
- In a student's own report, `earlier_exams` and the marks behind `earlier` don't depend on the keys
  or corrections of an exam that isn't released.

**Where the proofs stop.** A proof about a reply covers the function that makes it from the stored
data. It doesn't rule out a panic, or a leak through how long the reply takes. The proofs assume that
the store keeps its data, and that a terminal's stamps are true. So they don't stop a terminal from
backdating an answer to before the deadline or a move, until the release or in a reopened sitting.

**Only tested**
- Reading a request, including its tokens, its time zones and its numbers (2.5 or 2.50), passing it
  to the proved function and sending the answer. The whole server's receipts, rankings, statistics
  and reports are compared with a plain model's, over two exams of single questions, one of every
  kind, a term of eight, and students who move between terminals and are reopened.
- Signing in, which roles may call which routes, and surviving crashes and races.
- The order of a seating's or an upload's refusals, and that a refused upload stores nothing.
- That a student's token isn't saved, logged or sent back.
- Reopening and closing a sitting, and that `terminals` counts each terminal once.
- That keys don't leak in another way, as through the list of exams, the rest of another exam's
  report or a series of requests, and that a student's own report doesn't show another's answers. Two
  servers that differ only in the secret have to send outsiders the same bytes.
- The order of tied students, and which of two actions wins if they have the same time and sequence.
- Dealing versions in turn, a receipt's counts, that a repeated event takes up no room in a sitting,
  setting `changed_after_release`, and that an exam or a correction is saved as it was posted,
  with a `partial` of 0 for a multiple question that has none.
- That `last_changed_at` is by the server's clock, and that a correction doesn't move it.
- That no question of a new exam has the same option twice, and that whatever isn't marked
  `keep_order` or `follows_previous` is shuffled.

The scripts in test/ run the largest inputs, check a 1,000-student exam against a separate
calculation, and open data that earlier builds saved. They also follow this page: its table for
terminals, with 1,000 at once, and its steps for backups, on damaged ones too.

With 10,000 students and 180 single questions on four cores, the ranks or the statistics took under
0.2 s. The server gave about 100 students' reports or took 2,000 single-event uploads a second, in
100 MB. The statistics took 0.5 s for that mixed paper, and 2 s for 500 questions of the new kinds.
