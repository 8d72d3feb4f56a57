// Proves that what students and terminals are sent doesn't depend on the keys or corrections of an
// exam whose results aren't out. Nothing calls this code. Each function makes one reply, changes a
// secret, and makes the reply again. Add one for each new route that those callers may use.
import error
import ./access { ResultReader, StudentToken, Terminal }
import ./exam { Correction, Exam, Key, Question }
import ./exam_rows
import ./exams
import ./history { History }
import ./results
import ./sittings
import ./state { State }
import ./uploads { Upload }

// Any keys and corrections can be turned into any others by a series of these changes.
pub type Secret = first_key(index: Size, key: Key) | correction(number: Int, row: Correction?)

fn changed(state: State, exam_id: Str, secret: Secret) -> State {
  var other = copy state
  match secret {
    :first_key(index, key) => {
      exam = state.exams.get(exam_id) else return other
      question = exam.questions.get(index) else return other
      if not (key.is_for(question.kind) and key.fits(question.options.size)) { return other }
      var questions = copy exam.questions
      questions[index] = Question { ..question, key }
      other.exams.put(exam_id, Frozen.of(Exam { ..exam.value, questions }))
    }
    :correction(number, some(row)) => other.corrections.put((exam_id, number), row)
    :correction(number, none) => other.corrections.remove((exam_id, number))
  }

  other
}

// A refusal can give a key away too, so those are compared as well.
type Reply<T> = replied(T) | refused(error.Error)

fn reply_of<T>(make: fn() -> T fails error.Error) -> Reply<T> {
  :replied(make() catch refusal { return :refused(refusal) })
}

pub fn paper_hides_keys(
  edit state: State,
  secret_exam: Str,
  secret: Secret,
  terminal_id: Str,
  exam_id: Str,
  student_id: Str,
  token: StudentToken?,
  now: Moment,
) -> ProofOnly<Bool> fails nothing {
  claim result

  var other = changed(state, secret_exam, secret)
  first = reply_of(() => sittings.seat(edit state, terminal_id, exam_id, student_id, token, now))

  // allow(lost-edit): only the reply is compared.
  second = reply_of(() => sittings.seat(edit other, terminal_id, exam_id, student_id, token, now))

  // These two steps shorten the search for the proof.
  prove if first is :replied(_) and second is :replied(_) {
    state.version_given(exam_id, student_id) == other.version_given(exam_id, student_id)
  }

  prove if first is :replied(paper) and second is :replied(other_paper) {
    paper.questions.size == other_paper.questions.size and every index, shown in paper.questions {
      shown.options == other_paper.questions[index].options
    }
  }

  proof_only(identical(first, second))
}

pub fn receipt_hides_keys(
  edit state: State,
  secret_exam: Str,
  secret: Secret,
  terminal: Terminal,
  exam_id: Str,
  student_id: Str,
  body: Upload,
  now: Moment,
) -> ProofOnly<Bool> fails nothing {
  claim result

  var other = changed(state, secret_exam, secret)
  first = reply_of(() => uploads.receive(edit state, terminal, exam_id, student_id, body, now))

  // allow(lost-edit): only the reply is compared.
  second = reply_of(() => uploads.receive(edit other, terminal, exam_id, student_id, body, now))
  proof_only(identical(first, second))
}

pub fn summary_hides_keys(
  state: State,
  secret_exam: Str,
  secret: Secret,
  exam_id: Str,
) -> ProofOnly<Bool> fails nothing {
  claim result

  other = changed(state, secret_exam, secret)
  first = reply_of(() => exams.summary(state, exam_id, state.exam(exam_id).value))
  second = reply_of(() => exams.summary(other, exam_id, other.exam(exam_id).value))
  proof_only(identical(first, second))
}

pub fn results_hide_keys(
  state: State,
  secret: Secret,
  reader: ResultReader,
  exam_id: Str,
  student_id: Str,
) -> ProofOnly<Bool> fails nothing {
  claim result

  if state.releases.has(exam_id) { return proof_only(true) }
  other = changed(state, exam_id, secret)
  first = reply_of(() => results.report_for(state, reader, exam_id, student_id))
  second = reply_of(() => results.report_for(other, reader, exam_id, student_id))
  proof_only(not reader.is_student() or identical(first, second))
}

// A history is all that a report takes from other exams, which may not be released yet.
pub fn history_hides_keys(
  state: State,
  secret_exam: Str,
  secret: Secret,
  reader: ResultReader,
  student_id: Str,
  before: Moment,
) -> ProofOnly<Bool> {
  claim succeeds and result

  if state.releases.has(secret_exam) { return proof_only(true) }
  other = changed(state, secret_exam, secret)
  first = History.load(state, reader, student_id, before)
  second = History.load(other, reader, student_id, before)
  prove every id: Text {
    state.exams.row(id)?.starts_at == other.exams.row(id)?.starts_at
  }

  proof history.earlier_exams_agree(
    first.exam_ids, second.exam_ids, state, reader, student_id, before,
  )
  prove every id: Text {
    if id != secret_exam {
      identical(exam_rows.all(state.corrections, id), exam_rows.all(other.corrections, id))
    }
  } by {
    exam_rows.same_rows(state.corrections, other.corrections, id)
  }

  prove every id: Text {
    if id != secret_exam {
      history.marked(state, id, student_id) == history.marked(other, id, student_id)
    }
  }

  proof_only(not reader.is_student() or identical(first, second))
}

// Whoever may not see a report can't even tell from the refusal whether that student sat the exam.
pub fn refusal_hides_sittings(
  edit state: State,
  elsewhere: State,
  reader: ResultReader,
  exam_id: Str,
  student_id: Str,
) -> ProofOnly<Bool> fails nothing {
  claim result

  first = reply_of(() => results.report_for(state, reader, exam_id, student_id))
  state.sittings = copy elsewhere.sittings
  state.trails = copy elsewhere.trails
  second = reply_of(() => results.report_for(state, reader, exam_id, student_id))
  is_released = state.releases.has(exam_id)
  proof_only(reader.may_see(student_id, is_released) or identical(first, second))
}
