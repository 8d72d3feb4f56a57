// The stored data, and the rules that every change to it has to pass.
import error
import server/saved_state { Tx }
import server/store
import ./events { Event, final_response, Response }
import ./exam { Correction, Exam }
import ./exam_rows
import ./names { Label }
import ./shuffle { Version }

pub type Role = student | terminal | teacher

// `token_hash` is none once the account's token has been revoked.
pub data Account { name: Label, role: Role, token_hash: Text? }

pub data AccountIndexes { token_hash: store.Index<Text> }

pub AccountIndexes is store.Indexes<Text, Account> {
  fn add_keys(edit self, _id: Text, account: Account) {
    if account.token_hash is some(hash) { @token_hash.add_unique(hash) }
  }
}

// One student at one exam. `terminals` are those that have been given their paper.
// `responses` has what each question's trail comes to, so that ranking needn't read any events.
// For the same reason, `mistimed` counts the trails' answers and clears from outside the exam's
// time.
pub data Sitting {
  version: Int,
  terminals: List<Text>,
  responses: List<Response>,
  event_count: Int = 0,
  changed_after_release: Bool = false,
  mistimed: Int = 0,
  last_changed_at: Moment? = none,  // by the server's clock
  reopened: Bool = false,  // by a teacher, so that its responses can change after the release
  cut_offs: Map<Text, Moment> = Map(),  // when the student left each terminal, unless they returned
}

// All that one student did on one question. It's a set, so a repeated upload adds nothing.
pub data Trail { events: Set<Event> }

pub type Trails = store.Table<(Text, Text, Int), Trail, store.OnDisk>

// The tables that grow by thousands of rows each week are on disk.
pub type State {
  pub accounts: store.Table<Text, Account, store.InMemory, AccountIndexes> = store.Table(),
  pub exams: store.Table<Text, Frozen<Exam>> = store.Table(),
  // When each exam's results were released to its students.
  pub releases: store.Table<Text, Moment> = store.Table(),
  // By exam, and then numbered from 1.
  pub corrections: store.Table<(Text, Int), Correction> = store.Table(),
  // By exam and student.
  pub sittings: store.Table<(Text, Text), Sitting, store.OnDisk> = store.Table(),
  // By exam, student and question.
  pub trails: store.Table<(Text, Text, Int), Trail, store.OnDisk> = store.Table(),
}

pub State is store.Tables

pub const database = saved_state.Database<State>.new()

pub fn State.exam(self, id: Str) -> Frozen<Exam> {
  @exams.get(id) else fail error.not_found("there's no such exam")
}

pub fn State.student(self, id: Str) -> Account {
  if @accounts.get(id) is some(account) and account.role == :student { return account }
  fail error.not_found("there's no such student")
}

pub fn State.corrections_of(self, exam_id: Str) -> List<Correction> {
  claim result == exam_rows.all(@corrections, exam_id).map(row => row.1)

  exam_rows.map(@corrections, exam_id, correction => correction)
}

pub fn State.sitting(self, exam_id: Str, student_id: Str) -> Sitting {
  @sittings.get((exam_id, student_id)) else fail error.not_found("there's no such sitting")
}

pub spec fn State.version_given(self, exam_id: Str, student_id: Str) -> Version? {
  (exam, sitting) = (try @exams.row(exam_id), try @sittings.row((exam_id, student_id)))
  exam.versions.get(sitting.version - 1)
}

// Whether this terminal has been given the paper of the sitting with this key.
pub spec fn State.is_seated_at(self, key: (Text, Text), terminal_id: Str) -> Bool {
  @sittings.row(key) is some(sitting) and sitting.terminals.has(terminal_id)
}

pub spec fn State.cut_off(self, key: (Text, Text), terminal_id: Str) -> Moment? {
  (try @sittings.row(key)).cut_offs.get(terminal_id)
}

pub spec fn has_event(trails: Trails, key: (Text, Text, Int), event: Event) -> Bool {
  trails.row(key) is some(trail) and trail.events.has(event)
}

// Whether a stored response is the one that its trail comes to.
fn State.follows_trail(
  self,
  exam_id: Str,
  student_id: Str,
  question: Int,
  response: Response,
) -> Bool {
  exam = @exams.get(exam_id) else return false
  trail = @trails.get((exam_id, student_id, question)) else return response is none
  response == final_response(trail.events.keys(), exam.deadline)
}

// Checks each response whose trail has changed, and then each that has changed itself.
fn responses_follow_trails(before: State, after: State) -> Bool {
  after.trails.all_changes(before.trails, ((exam_id, student_id, question), _, _) => {
    sitting = after.sittings.get((exam_id, student_id)) else return false
    after.follows_trail(exam_id, student_id, question, sitting.responses[question - 1])
  })
    and after.sittings.all_changes(before.sittings, ((exam_id, student_id), was, now) => {
      sitting = now else return true
      for index, response in sitting.responses {
        earlier = if was is some(old_sitting) { old_sitting.responses[index] } else { none }
        if response != earlier
            and not after.follows_trail(exam_id, student_id, index + 1, response) {
          return false
        }
      }

      true
    })
}

pub spec fn comes_to(stored: Trail?, deadline: Moment, response: Response) -> Bool {
  trail = stored else return response is none
  response == final_response(trail.events.keys(), deadline)
}

// Whether a sitting has a response for each question, and each is what its stored events come to.
pub spec fn State.is_up_to_date(self, exam_id: Text, student_id: Text, sitting: Sitting) -> Bool {
  exam = @exams.row(exam_id) else return false
  sitting.responses.size == exam.questions.size and every index, response in sitting.responses {
    comes_to(@trails.row((exam_id, student_id, index + 1)), exam.deadline, response)
  }
}

// Scores are worked out from the stored responses, so this is what ties them to the events.
pub spec fn State.is_valid(self) -> Bool {
  (every key: (Text, Text) {
    if @sittings.row(key) is some(sitting) { @is_up_to_date(key.0, key.1, sitting) }
  })
    and every key: (Text, Text, Int) {
      @trails.row(key) is none or @sittings.row((key.0, key.1)) is not none
    }
}

pub proof fn new_state_is_valid() { claim State {}.is_valid() }

pub State is saved_state.Stored {
  fn rules(before: State, after: State, edit tx: Tx) {
    // A new table won't compile until it's listed here.
    State { accounts, exams, releases, corrections, sittings, trails } = after

    roles_are_fixed =
      accounts.all_changes(before.accounts, (_, was, now) => was is none or was?.role == now?.role)
    kept_roles = tx.keeps_rule("an account stays, and keeps its role", roles_are_fixed)
    proved require kept_roles

    kept_exams =
      tx.keeps_rule("an exam never changes", exams.all_old_rows(before.exams, _ => false))
    proved require kept_exams

    released_once_over = releases.all_changes(before.releases, (exam_id, was, _) => {
      was is none and exams.get(exam_id) is some(exam) and exam.deadline <= tx.now
    })

    kept_releases =
      tx.keeps_rule("results are released after the deadline, and for good", released_once_over)
    proved require kept_releases

    only_appended = corrections.all_changes(before.corrections, ((exam_id, number), was, _) => {
      was is none
        and before.corrections.count_under(exam_id) < number <= corrections.count_under(exam_id)
    })

    kept_corrections = tx.keeps_rule("corrections are only appended", only_appended)
    proved require kept_corrections

    versions_are_fixed = sittings.all_changes(
      before.sittings,
      (_, was, now) => was is none or was?.version == now?.version,
    )
    kept_versions = tx.keeps_rule("a sitting stays, and keeps its version", versions_are_fixed)
    proved require kept_versions

    // Once the keys are out, an answer could be a copy of one.
    scores_are_final = sittings.all_changes(before.sittings, ((exam_id, _), was, now) => {
      not before.releases.has(exam_id) or was?.reopened == true or was?.responses == now?.responses
    })

    kept_scores =
      tx.keeps_rule("only a reopened sitting changes after the release", scores_are_final)
    proved require kept_scores

    trails_grow = trails.all_changes(before.trails, (_, was, now) => {
      earlier = was else return true
      now is some(later) and later.events.has_all(earlier.events)
    })

    kept_events = tx.keeps_rule("no event is ever removed", trails_grow)
    proved require kept_events

    tx.guard_rule("a response is what its events come to", responses_follow_trails(before, after))
    if not tx.skips_proof {
      proved require if before.is_valid() { after.is_valid() }
    }
  }

  // Stops a write whose token was revoked while it was under way.
  fn check_caller(self, user: saved_state.AppUser, _now: Moment) {
    hash = user.key_hash else return
    if @accounts.find(it => it.token_hash, hash) is none {
      fail error.new(401, code: "token_revoked")
    }
  }
}
