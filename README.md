# Mock exam question analysis

This is an HTTP service for a coaching institute's mock exams. A teacher sets an exam, and the service
shuffles it into versions. Test terminals post every view, answer and cleared answer. From those it
works out scores, ranks and question statistics, and flags the answer keys that the strongest students
dispute. Teachers correct the keys and release the results. Each student then sees their percentile,
how they did on each topic in this mock and their last five, and the time that earned nothing.

| If you | Read |
|-|-|
| Are new here | [A first exam](#a-first-exam), and then [Routes](#routes) |
| Set exams and release results | [For teachers](#for-teachers) |
| Build the terminals' software | [For terminal builders](#for-terminal-builders) |
| Run the server and keep its data | [For operators](#for-operators) |
| Want to know how far to trust it | [What's proved](#whats-proved) and [What's only tested](#whats-only-tested) |
| Change the code | [AGENTS.md](AGENTS.md) for its layout, and [NOTES.md](NOTES.md) for the finer rules |

## A first exam
This takes one student through a one-question exam, in about ten seconds. It needs Stet, bash, curl
7.82 or later, Python 3 and GNU date. Run it from the project's folder, while that has no data/ folder.

First build the server, start it, and wait until it answers.

    stet build
    export ADMIN_TOKEN=$(python3 -c 'import secrets; print(secrets.token_hex(16))')
    tmp/main & SERVER=$!
    URL=http://127.0.0.1:${PORT:-8080}
    curl -s --retry 30 --retry-delay 1 --retry-connrefused $URL/healthz; echo

The admin gives a teacher, a terminal and a student their tokens.

    call() { curl -s -X "$2" "$URL$3" -H "Authorization: Bearer $1" ${4:+--json "$4"}; echo; }
    pick() { python3 -c "import json, sys; reply = json.load(sys.stdin); print($1)"; }
    enroll() {
      call $ADMIN_TOKEN POST /accounts '{"id":"'$1'","name":"'$1'","role":"'$2'"}' | pick 'reply["token"]'
    }
    RAO=$(enroll rao teacher); DESK=$(enroll desk-1 terminal); ASHA=$(enroll asha student)

The teacher sets an exam that lasts ten seconds, and gets its key wrong. The terminal seats Asha, finds
where her shuffled paper has "Convex", and posts that as her answer.

    START=$(date +%s); at() { date -u -d @$((START + $1)) +%FT%TZ; }
    call $RAO POST /exams '{"id":"week-1","title":"Week 1","starts_at":"'$(at 0)'","deadline":"'$(at 10)'",
      "questions":[{"topic":"Optics","text":"Which lens converges light?",
                    "options":["Concave","Convex"],"key":{"accept":[1]}}]}'
    CONVEX=$(curl -s -X PUT $URL/exams/week-1/sittings/asha -H "Authorization: Bearer $DESK" \
      -H "student-token: $ASHA" | pick 'reply["questions"][0]["options"].index("Convex") + 1')
    call $DESK POST /exams/week-1/sittings/asha/events '{"events":[
      {"at":"'$(at 0)'","sequence":1,"kind":"view","question":1},
      {"at":"'$(at 3)'","sequence":2,"kind":"answer","question":1,"option":'$CONVEX'}]}'

After the deadline, the teacher reads the statistics, corrects the key and releases the results.

    sleep 10
    call $RAO GET /exams/week-1/statistics
    call $RAO POST /exams/week-1/corrections '{"question":1,"key":{"accept":[2]},"reason":"Misprint"}'
    call $RAO POST /exams/week-1/release
    call $ASHA GET /exams/week-1/results/asha

The statistics have `"suspect_questions":[1]`, because Asha disputes the key. The last reply is her
report, which has `"score":4.00` by the corrected key, `"rank":1` and `"time_ms":3000`. When you've
finished, stop the server with `kill $SERVER`.

## Routes
Each caller sends their token as `Authorization: Bearer …`, and bodies and replies are JSON.

| Route | Who | What it does |
|-|-|-|
| `POST /accounts` | admin | Adds a `student`, `terminal` or `teacher`, and shows its token once |
| `POST`, `DELETE /accounts/:id/token` | admin | Replaces or revokes the token |
| `POST /exams` | teacher | Sets an exam, in `versions` shuffles (4). A question has a `kind` (`single`), `marks` (4), a `penalty` (1), `keep_order` (false) and `follows_previous` (false) |
| `GET /exams?from=` | any | Lists exams, 200 at a time. Pass `next` as `from` |
| `GET /exams/:exam` | teacher | The questions with their first keys, and each version's order |
| `PUT /exams/:exam/sittings/:student` | terminal | Seats a student, whose token goes in a `student-token` header. Returns their paper and the server's time |
| `POST /exams/:exam/sittings/:student/events` | terminal | Records `view`, `answer` and `clear` events, and returns the counts `added`, `late` and `after_move`. It's safe to repeat |
| `GET /exams/:exam/ranks?offset=&limit=` | teacher | Scores, ranks, percentiles and signs of trouble, 100 at a time or up to 10,000 |
| `GET /exams/:exam/statistics` | teacher | `suspect_questions`, and each question's choices, commonest answers, facility and discrimination |
| `POST`, `GET /exams/:exam/corrections` | teacher | Appends a correction, or lists them |
| `POST /exams/:exam/release` | teacher | Lets students see their results, after the deadline, and makes their answers final |
| `PUT`, `DELETE /exams/:exam/sittings/:student/reopened` | teacher | Lets uploads change that student's answers after the release, or stops that |
| `GET /exams/:exam/results/:student` | teacher, that student | Percentile, topics here and in `earlier_exams`, each question, and `unrewarded_ms` |
| `GET /healthz` | anyone | Whether the server is up |

Numbers count from 1. Terminals and students use positions on the student's own paper, and teachers
use the order that they wrote. An error is `{"error":"code","message":"…"}`.

## For teachers

### Kinds of question
A key, whether first or corrected, is `"bonus"` (full marks for all), `"dropped"` (left out) or one of
its question's kind.

| `kind` | Its key | An answer event has | What earns `marks` |
|-|-|-|-|
| `single` | `{"accept":[2,3]}` | `"option":2` | Any one of the key's options |
| `multiple` | `{"all":[1,3,4]}` | `"options":[1,3]` | Exactly the key. Ticking only some of it earns `partial` (0) for each tick |
| `numerical` | `{"ranges":[{"from":2.45,"to":2.55}]}` | `"value":2.5` | A value in any of 1 to 10 ranges, which include their ends |

Any other answer costs `penalty`. Going on from the first exam, this sets a mixed paper:

    call $RAO POST /exams '{"id":"jee-1","title":"JEE 1","starts_at":"'$(at 0)'","deadline":"'$(at 3600)'",
      "questions":[
        {"topic":"Optics","text":"Which lens converges light?",
         "options":["Concave","Convex"],"key":{"accept":[2]}},
        {"topic":"Mechanics","text":"Which of these are vectors?","kind":"multiple",
         "options":["Force","Work","Torque","Momentum"],"key":{"all":[1,3,4]},"penalty":2,"partial":1},
        {"topic":"Mechanics","text":"What acceleration, in m/s², does 5 N give 2 kg?","kind":"numerical",
         "key":{"ranges":[{"from":2.45,"to":2.55}]}}]}'

`partial`, times one less than the number of options, has to be below `marks`. For the last two
kinds, a report has `answer` in place of `chosen`, and the key in `accepted` or `ranges`. Their
statistics have `common_answers`, and `disputed_answer` in place of `disputed_option`. Replies write
a value with all six places, as in `{"value":2.500000}`.

### Setting an exam
- Set `"keep_order": true` on a question if any option depends on where the others are, such as
  "Both (1) and (2)" or "None of the above", or if its text refers to options by number. They then
  stand as written on every version. The service never guesses this, and an exam can't be edited.
- Set `"follows_previous": true` on a question that needs the one before it, as when it shares its
  passage or figure, or says "In the previous question…". For a passage in question 1 with three more
  questions on it, set it on 2, 3 and 4. They then stay together and in order on every version.
  Without it they're shuffled apart, even with one version, since the service never guesses this.
  The run can be anywhere on a paper, so don't refer to a question by its number.
- A question that you drop before a student is seated is still on their paper, showing its marks. So
  tell them, or they may spend time on it for nothing.

### Releasing the results
- Review the `suspect_questions` in the statistics, and correct any wrong key. A numerical key that's
  too narrow or too wide may not be flagged, so also read each such question's `common_answers`.
- Look at these in the ranking. They don't affect any score.
  - `mistimed` counts the student's answers and clears that are stamped before the start, or at or
    after the deadline. Many of them suggest a wrong clock. The late ones weren't scored.
  - `last_changed_at` is the server's time at the latest upload that changed any of their final
    responses, or null. If it's well after the deadline, the terminal was offline or backdated them.
    `changed_after_release` says whether such an upload came after the release.
  - `terminals` is how many have seated the student. Each seating cuts off the others: their events
    that are stamped from then on are left out, until the student signs in there again. This trusts
    the stamps. A terminal that backdates them, or has a slow clock, can still change answers after
    the student has left it, and one with a fast clock can lose their last answers there.
- Release only once every terminal has sent all that it holds. From then on, an upload that would
  change a final response gets 409 `released`.
- If an honest terminal was offline, reopen that student's sitting, have the terminal send again, and
  close the sitting. The student can read the keys meanwhile, so keep them away from their terminals.
  A sitting never closes by itself, and the ranking's `reopened` shows those that are open.

### Reading a report
`unrewarded_ms` is the time on questions whose marks were zero or less, including dropped ones. An
outage counts as time on the last question that the student was on, since no event says that they were
away.

A report's `earlier_exams` lists the five latest exams that the student sat and that started before
this one, latest first. Each topic's `earlier` adds up their results on it in those exams, by the keys
now in force. It's null if none of them has a topic with exactly that spelling.

    "earlier":{"score":7.00,"max_score":12.00,"correct":2,"partial":0,"wrong":1,"blank":0}

A student's own report skips any exam that isn't released, since its marks would give its keys away.
A teacher's copy counts those too, so the two can differ until the release.

## For terminal builders
A terminal seats a student to get their paper, which it can do from the exam's start until its deadline.
It then uploads their events. Each has its time (`at`), the terminal's own counter (`sequence`), a
`kind` and a `question`, as in [A first exam](#a-first-exam). An answer also has the field that
[Kinds of question](#kinds-of-question) gives.

- Have the student sign in, and send their token in `student-token` with every seating, beside your
  own. Without their current one, the reply is 403 `wrong_student_token`. Uploads don't need it,
  so forget it once you have the paper: it also opens their results and their later exams.
- A seating cuts off the student's other terminals. So seat them, or retry a seating, only while
  they're in front of you, and never just to refresh the paper or the clock.
- Set your clock by the paper's `now`, since your stamps are trusted.
- On a multiple question, post everything that's now ticked, since it replaces the earlier answer.
  When the last tick is removed, post a `clear`.
- On a numerical question, the keypad may allow a minus sign, up to nine digits before the point and
  up to six after it: -999999999.999999 to 999999999.999999. Allow no more, since nothing is rounded
  and one such value gets the whole upload refused. Post it as a JSON number, so `.5` is `0.5` and
  `07` is `7`, and post a `clear` when the box is emptied.
- Post a closing `view` of the question on the screen when the student hands in or time runs out. No
  time counts after their last event, so without it their time on that question is lost.

### What to keep
- Save each event on your own disk, with its exam, its student and the paper's `version`, before you
  show it as done. Keep it until an upload that has it gets 200: through a restart, a sign-out, the
  deadline and the release.
- Send it again exactly as it was, with the same `at` and `sequence`. A repeat is harmless, so leave
  out the `idempotency-key` header. A terminal gets 429 after 100,000 such keys in a day.
- Send a student's events oldest first, one upload at a time.

### When a request fails
This goes for seatings and uploads. A busy server holds callers off, so expect 503 whenever a hall
starts or ends together.

| Reply | What to do |
|-|-|
| No reply, 408, 429, 5xx | **Retry** the same request until it's answered otherwise. It may or may not have been saved. Allow 60 s for a reply. Wait 1 s, doubling each time up to 30 s, or for `Retry-After` if that's longer, and add up to as much again at random |
| 400 | **Drop** the event that `field` names, keep a copy for the staff, and send the rest again, since none was stored. `events[0]` is the first. If it names no event, hold |
| 413, 422 | **Split** the upload in two, and send each half. An upload may have up to 1 MiB |
| 409 `released` | **Hold** the events, and tell a teacher. Send them again once the sitting is reopened |
| 409 `too_many_events` | **Hold** the events, and tell the staff. The sitting has no room for them |
| 401, 403 `wrong_role` | **Hold** any events, and tell the admin. Go on once you have a working terminal's token |
| 403 `other_terminal`, 404 | **Hold** any events, and tell the staff. An id or your token is wrong, or a restore has lost the seating. If you seat the student again, send them only if the `version` is the same |
| 403 `wrong_student_token` | **Ask** the student to sign in again. The admin can replace their token |
| 409 `not_open` | **Wait** for the exam's `starts_at`, which `GET /exams` gives. If that has passed, the exam is over, but go on uploading |
| 4xx | **Hold** any events on any other refusal, and tell the staff |

### When `after_move` isn't 0
The student has signed in elsewhere. That many of the upload's events, those with the latest stamps,
were left out, and the rest were stored.
- Hide the paper, and take no more input until the student signs in here again. Go on sending what
  you hold, since the earlier events still count.
- Never send the left-out events again, since someone else may have made them. If the student
  returns, show which questions those were on, so that they can answer them afresh.
- Whatever the last receipt said, send all that you can for a student before you seat them again. A
  seating lifts your cut-off, which would let in whatever was done here while they were away.

## For operators
Build and start the server as in [A first exam](#a-first-exam). It needs `ADMIN_TOKEN`, of at least 16
bytes. It listens on `HOST` and `PORT` (127.0.0.1:8080), and keeps its data in `DATA` (data/). If it's
reached by a domain name, list that in `HOSTS`.

### How much it can take
These figures are for 10,000 students and 180 single questions, on four cores. The ranks or the
statistics took under 0.2 s, and the server took 2,000 single-event uploads a second, in 100 MB.

Each report rescores the whole exam, so it gives about 100 a second at best. Announce results to a
batch of students at a time. Here the callers shared the server's cores:

| 10,000 students ask within | What we measured |
|-|-|
| Two minutes | All were answered. The slowest waited 3 s, or 20 s on a slower machine |
| One minute | From 16% to 20% got 503 and had to ask again, or 39% to 54% on that slower one |
| Ten seconds | From 69% to 89% got 503 |

With a third each of single, multiple (ten options) and numerical (ten ranges) questions, the server
gave a little over half as many reports a second. The statistics then took 0.5 s, and 2 s for 500
multiple and numerical questions. With 500 exams saved, looking back over a student's earlier ones
added about 10% or less to a report.

### Keeping the data safe
**Never copy the data of a server that's running or was killed.** It can't tell a broken copy of that
from a crash, so it may start with answers missing. These steps are for the shell and the folder in
which you started it. If something else runs it, use that to stop it (by SIGTERM) and start it. They
need GNU tar. Always start on existing data with `DATA_THERE=1`, so that a wrong path is refused.

### Backing up
Do this after each exam and before each upgrade. The server is down meanwhile, and terminals retry.

    kill $SERVER; wait $SERVER
    BACKUP=backups/$(date -u +%Y%m%dT%H%M%SZ)
    test -f data/state.end && mkdir -p backups && mkdir -m 700 $BACKUP &&
      tar -czhf $BACKUP/data.tar.gz -C data . && tar -dhf $BACKUP/data.tar.gz -C data &&
      (cd $BACKUP && sha256sum data.tar.gz > SHA256) && sync && echo "Backed up to $BACKUP"
    DATA_THERE=1 tmp/main & SERVER=$!

It has only worked if it prints `Backed up`. It won't if the server had crashed, since only a clean
stop leaves `state.end`, so then run it again. Copy that whole folder to another machine, and run
`sha256sum -c SHA256` in the copy. Keep it private, since it has the keys and everyone's answers. The
server doesn't know of these backups, so its log still says that it has none.

### Restoring
Set `BACKUP` to the backup's folder. A damaged one is refused before anything is stopped or changed.
The present data is kept as `data.before-…`.

    (cd $BACKUP && sha256sum -c SHA256) && NEW=$(mktemp -d data.new-XXXXXX) &&
      tar -xzf $BACKUP/data.tar.gz -C $NEW && tar -df $BACKUP/data.tar.gz -C $NEW && sync &&
      { test -z "$SERVER" || { kill $SERVER; wait $SERVER; true; }; } &&
      { test ! -e data || mv -T data data.before-$(date -u +%Y%m%dT%H%M%SZ); } && mv -T $NEW data &&
      { DATA_THERE=1 tmp/main & SERVER=$!; } && echo "Restored $BACKUP"

Everything since the backup is undone, including answers that terminals have since discarded. Before
you let anyone in, repeat any later correction, release, closing of a sitting or change of a token.
Otherwise a revoked token works again, and an exam whose keys are out takes new answers.

### Moving to another machine
Back up, but leave out the last line, so that the old server stays stopped. Copy the backup's folder
over, and restore it there, with `ADMIN_TOKEN` set. Never start the old server again, or each will have
answers that the other lacks.

### Which damage goes unnoticed
The restore's checksum notices any damage to a backup since it was made, but none that the data already
had. The server itself notices less:

| Damage to the data | What the server does |
|-|-|
| The journal (`state.0` or `state.1`) is cut short or damaged at its end, and there's no `state.end`, as in a copy of a running or killed server | **It may start without the later answers.** At most, its log says that some bytes are being removed |
| The folder is a whole but older copy | **It starts without what came later** |
| The folder is missing or empty, and `DATA_THERE` isn't 1 | **It starts with no data,** and logs a warning |
| Bytes have changed inside a `.table` file in `store/` | **It starts,** and gives 500 `damaged` only once it reads them. A backup copies the damage, so keep the older ones |
| The journal is cut short after a clean stop, or is missing or has changed in the middle. A `.table` file is cut short or missing | It refuses to start |

## What's proved
The compiler proves these for every input.

**Stored data.** No route can break these rules, even one that's added later.
- No event is removed, and corrections are only appended. An exam, a student's version and an account's
  role never change. A stored response always agrees with the stored events.
- Results can't be released before the deadline, or withdrawn. After the release, nobody is added to the
  exam, and no response changes unless that sitting was reopened.

**Sitting an exam**
- A student is seated if, and only if, they give their current token while the exam is open and
  unreleased. Only a terminal that has seated them can upload for them.
- A paper shows the student's own version, and keeps to `keep_order` and `follows_previous`. Those two
  rest on a check that's made whenever an exam is set.
- A seating cuts off the student's other terminals. An accepted upload stores just its events from
  before its terminal's cut-off, as the questions and options that the student saw.
- An upload from a terminal that seated the student is accepted if every event fits the paper and the
  sitting has room, unless it would change a response that the release has made final.
- Only the last answer or clear before the deadline is scored, whatever order they arrive in.
- Each upload keeps `mistimed` and `last_changed_at` up to date.

**Results**
- Each question is marked as [Kinds of question](#kinds-of-question) says, by its latest correction,
  and a score is the sum. A blank never costs anything, and a correction changes no other question.
- If a multiple question's key is a valid list of its options, only the whole key earns full marks, and
  one more right tick never lowers the marks.
- Equal scores have equal ranks and percentiles, and a higher score is ahead in both. A student's report
  has the same score, rank and percentile as their row in the ranking.
- A report follows the student's own paper, and its topics and times add up from its questions.
- Facility, discrimination, `common_answers` and which keys are suspect are as NOTES.md defines them.
- `earlier_exams` has the right exams, and each topic's `earlier` is what the student's reports of those
  add up to. They don't affect the score, rank or percentile.

**Secrets**
- Once an exam is set, its keys and corrections make no difference to a paper, an upload's receipt, an
  exam's summary or a refusal of one.
- A student gets a report only if it's their own and it's been released. What it says of earlier exams
  doesn't depend on the keys of an unreleased one.

**Where the proofs stop.** A proof about a reply covers the function that makes it from the stored
data. It doesn't rule out a panic, or a leak through how long the reply takes. The proofs assume that
the store keeps its data, and that a terminal's stamps are true. So they don't stop a terminal from
backdating an answer to before the deadline or a move, until the release or in a reopened sitting.

## What's only tested
- Reading a request and sending the reply are tested by comparing the whole server with a plain model,
  over random exams, moves, corrections and crashes.
- Tests cover signing in, which role may call which route, races, and that a student's token is never
  saved, logged or sent back.
- Other ways for a key or another student's answers to leak are tested with two servers that differ only
  in that secret. That includes the shuffle itself ignoring the keys.
- Tests check that exams and corrections are saved as they were posted, that a correction's key fits
  its question, that a question's options differ, and that versions are shuffled and dealt in turn.
- For uploads, they check the order of refusals, that a refused one stores nothing, a receipt's counts,
  the limit of 100,000 events, reopening and closing, `changed_after_release` and `terminals`.
- They also check that `last_changed_at` is by the server's clock, how ties between events and between
  students are broken, and that the ranking's pages list everyone once, from the top.

The scripts in test/ run the largest inputs, check a 1,000-student exam against a separate
calculation, and open data that earlier builds saved. They also follow this page: its first exam, its
table for terminals, with 1,000 at once, and its steps for backups, on damaged ones too.
