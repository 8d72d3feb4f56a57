// How a student did in the exams that they sat before the one that a report is about.
import ./access { ResultReader }
import ./cohort
import ./state { State }
import ./topic_totals { Marked, marked_by, Totals }

const max_exams = 5

// An exam's marks give its keys away, so it doesn't count unless the reader may see its report.
spec fn counts(
  state: State,
  reader: ResultReader,
  student_id: Str,
  before: Moment,
  id: Str,
) -> Bool {
  exam = state.exams.row(id) else return false
  exam.starts_at < before
    and state.sittings.row((id, student_id)) is not none
    and reader.may_see(student_id, state.releases.row(id) is not none)
}

spec fn is_ahead_of(state: State, id: Str, other_id: Str) -> Bool {
  exam = state.exams.row(id) else return false
  other = state.exams.row(other_id) else return false
  exam.starts_at > other.starts_at or (exam.starts_at == other.starts_at and id < other_id)
}

// Whether these are the first five of the exams that count, or all of them, in order.
pub spec fn are_earlier_exams(
  ids: [Text],
  state: State,
  reader: ResultReader,
  student_id: Str,
  before: Moment,
) -> Bool {
  ids.size <= 5
    and (every id in ids { counts(state, reader, student_id, before, id) })
    and (every j in 0..ids.size {
      every i in 0..j { is_ahead_of(state, ids[i], ids[j]) }
    })
    and every other: Text {
      if counts(state, reader, student_id, before, other) and not ids.has(other) {
        ids.size == 5 and every id in ids { is_ahead_of(state, id, other) }
      }
    }
}

// Only one list meets that description.
pub proof fn earlier_exams_agree(
  ids: [Text],
  other_ids: [Text],
  state: State,
  reader: ResultReader,
  student_id: Str,
  before: Moment,
) {
  require are_earlier_exams(ids, state, reader, student_id, before)
  require are_earlier_exams(other_ids, state, reader, student_id, before)
  claim ids == other_ids

  // The lists agree at one place because they agree at all those before it. They have at most five
  // places, so that induction is written out, with a step for each.
  prove ids.get(0) == other_ids.get(0)
  prove ids.get(1) == other_ids.get(1)
  prove ids.get(2) == other_ids.get(2)
  prove ids.get(3) == other_ids.get(3)
  prove ids.get(4) == other_ids.get(4)
}

fn latest_first(state: State) -> List<Text> {
  claim every id: Text { result.has(id) == (state.exams.row(id) is not none) }
  claim every j in 0..result.size {
    every i in 0..j { is_ahead_of(state, result[i], result[j]) }
  }

  exams = state.exams.all().to_list().map(((id, exam)) => (-exam.starts_at.micros(), id))
  exams.sorted().map(it => it.1)
}

fn earlier_exams(
  state: State,
  reader: ResultReader,
  student_id: Str,
  before: Moment,
) -> List<Text> {
  claim succeeds and are_earlier_exams(result, state, reader, student_id, before)

  // Sittings are on disk, so it looks for no more of them than it has to.
  ids = latest_first(state)
  var found = List<Text>()
  for at, id in ids {
    invariant found.size < 5
    invariant found == ids[..at].filter(it => counts(state, reader, student_id, before, it))

    if state.exam(id).starts_at < before
        and reader.can_see(student_id, state.releases.has(id))
        and state.sittings.has((id, student_id)) {
      found.push(id)
      if found.size == max_exams { break }
    }
  }

  found
}

pub data EarlierQuestion { topic: Text, marked: Marked }

// The student's questions in one exam, by the keys in force and in the teacher's order.
pub spec fn marked(state: State, exam_id: Str, student_id: Str) -> [EarlierQuestion] {
  exam = state.exams.row(exam_id) else return []
  sitting = state.sittings.row((exam_id, student_id)) else return []
  scheme = cohort.scheme_in_force(state, exam_id)
  range_list(0, min(exam.questions.size, sitting.responses.size)).map(index => EarlierQuestion {
    topic: exam.questions[index].topic,
    marked: marked_by(scheme[index], sitting.responses[index]),
  })
}

// This reads just the one sitting, since nobody has to be ranked.
fn load_marked(state: State, exam_id: Str, student_id: Str) -> List<EarlierQuestion> {
  claim succeeds
    == (state.exams.row(exam_id) is not none
      and state.sittings.row((exam_id, student_id)) is not none)
  claim if succeeds { result == marked(state, exam_id, student_id) }

  (exam, sitting) = (state.exam(exam_id), state.sitting(exam_id, student_id))
  scheme = cohort.current_scheme(state, exam_id)
  List.filled_by(scheme.size, index => EarlierQuestion {
    topic: exam.questions[index].topic,
    marked: Marked(scheme[index], sitting.responses[index]),
  })
}

// Whether these are the totals of the questions on the topic, or none if there aren't any.
pub spec fn are_totals_for(found: Totals?, topic: Str, questions: [EarlierQuestion]) -> Bool {
  on_topic = questions.filter(it => it.topic == topic)
  totals = found else return on_topic.size == 0
  on_topic.size > 0 and totals.are_of(on_topic.map(it => it.marked))
}

pub fn by_topic(questions: [EarlierQuestion]) -> Map<Text, Totals> {
  claim every topic: Text { are_totals_for(result.get(topic), topic, questions) }

  // Unlike `group_by`, this doesn't copy each question's topic.
  var groups = Map<Text, List<Marked>>()
  for done, question in questions {
    invariant every topic: Text {
      on_topic = questions[..done].filter(it => it.topic == topic).map(it => it.marked)
      groups.has(topic) == (on_topic.size > 0) and (groups.get(topic) else []) == on_topic
    }

    groups.get_or_insert(question.topic, []).push(question.marked)
  }

  var found = Map<Text, Totals>()
  for topic, group in groups { found[topic] = Totals(group) }
  found
}

pub data History { exam_ids: List<Text>, questions: List<EarlierQuestion> }

pub spec fn all_marked(state: State, exam_ids: [Text], student_id: Str) -> [EarlierQuestion] {
  exam_ids.flat_map(id => marked(state, id, student_id))
}

pub fn History.load(
  state: State,
  reader: ResultReader,
  student_id: Str,
  before: Moment,
) -> History {
  claim succeeds and are_earlier_exams(result.exam_ids, state, reader, student_id, before)
  claim succeeds and result.questions == all_marked(state, result.exam_ids, student_id)

  exam_ids = earlier_exams(state, reader, student_id, before)
  var questions = List<EarlierQuestion>()
  for at, id in exam_ids {
    invariant questions == all_marked(state, exam_ids[..at], student_id)

    questions.append(load_marked(state, id, student_id))
  }

  History { exam_ids, questions }
}
