// Everyone who sat an exam, with their scores. No score is stored, so none can be out of date.
import ./exam { Marks }
import ./exam_rows
import ./scoring { Marking }
import ./standing { Percentile }
import ./state { Sitting, State }

pub data Candidate { id: Text, sitting: Sitting, score: Marks }
pub data Cohort { scheme: List<Marking>, candidates: List<Candidate> }

// How an exam is marked, by what's stored now.
pub spec fn scheme_in_force(state: State, exam_id: Str) -> [Marking] {
  exam = state.exams.row(exam_id) else return []
  scoring.corrected(exam.questions, exam_rows.all(state.corrections, exam_id).map(row => row.1))
}

pub spec fn sittings_of(state: State, exam_id: Str) -> [((Text, Text), Sitting)] {
  exam_rows.all(state.sittings, exam_id)
}

// The score of each of the exam's stored sittings, in hundredths of a mark.
pub spec fn totals(state: State, exam_id: Str, scheme: [Marking]) -> [Int] {
  sittings_of(state, exam_id).map(row => scoring.total_units(scheme, row.1.responses))
}

pub fn current_scheme(state: State, exam_id: Str) -> List<Marking> {
  claim succeeds == state.exams.has(exam_id)
  claim if succeeds { result == scheme_in_force(state, exam_id) }

  scoring.markings(state.exam(exam_id).questions, state.corrections_of(exam_id))
}

// Just the scores. Every student asks for these at once, so it doesn't hold on to their responses.
pub fn load_scores(state: State, exam_id: Str, scheme: [Marking]) -> List<Marks> {
  claim result.map(score => score.units) == totals(state, exam_id, scheme)

  exam_rows.map(state.sittings, exam_id, sitting => scoring.score(scheme, sitting.responses))
}

// Whether it has each of the exam's sittings once and no others, all scored by the keys in force.
pub spec fn Cohort.is_of(self, state: State, exam_id: Str) -> Bool {
  rows = sittings_of(state, exam_id)
  @scheme == scheme_in_force(state, exam_id)
    and @candidates.size == rows.size
    and every index, it in @candidates {
      it.id == rows[index].0.1
        and it.sitting == rows[index].1
        and it.score.units == scoring.total_units(@scheme, it.sitting.responses)
    }
}

pub fn Cohort.load(state: State, exam_id: Str) -> Cohort {
  claim succeeds == state.exams.has(exam_id)
  claim if succeeds { result.is_of(state, exam_id) }

  scheme = current_scheme(state, exam_id)
  var candidates = List<Candidate>()
  for (key, sitting) in take exam_rows.list(state.sittings, exam_id) {
    score = scoring.score(scheme, sitting.responses)
    candidates.push(Candidate { id: key.1, sitting, score })
  }

  Cohort { scheme, candidates }
}

pub fn Cohort.scores(self) -> List<Marks> { @candidates.map(candidate => candidate.score) }

// Whether these are the score, rank and percentile that the stored rows give this student.
pub spec fn is_standing_of(
  state: State,
  exam_id: Str,
  student_id: Str,
  score: Marks,
  rank: Int,
  percentile: Percentile,
) -> Bool {
  sitting = state.sittings.row((exam_id, student_id)) else return false
  scheme = scheme_in_force(state, exam_id)
  score.units == scoring.total_units(scheme, sitting.responses)
    and standing.stands_at(score.units, totals(state, exam_id, scheme), rank, percentile)
}
