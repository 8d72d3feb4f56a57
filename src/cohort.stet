// Everyone who sat an exam, with their scores. No score is stored, so none can be out of date.
import ./exam { Marks }
import ./scoring { Marking }
import ./state { Sitting, State }

pub data Candidate { id: Text, sitting: Sitting, score: Marks }
pub data Cohort { scheme: List<Marking>, candidates: List<Candidate> }

pub fn current_scheme(state: State, exam_id: Str) -> List<Marking> {
  scoring.markings(state.exam(exam_id).questions, state.corrections_of(exam_id))
}

// Just the scores. Every student asks for these at once, so it doesn't hold on to their responses.
pub fn load_scores(state: State, exam_id: Str, scheme: [Marking]) -> List<Marks> {
  var scores = List<Marks>()
  for row in state.sittings.all().under(exam_id) {
    scores.push(scoring.score(scheme, row.value().responses))
  }

  scores
}

pub fn Cohort.load(state: State, exam_id: Str) -> Cohort {
  scheme = current_scheme(state, exam_id)
  var candidates = List<Candidate>()
  for row in state.sittings.all().under(exam_id) {
    sitting = row.value()
    score = scoring.score(scheme, sitting.responses)
    candidates.push(Candidate { id: row.key().1, sitting, score })
  }

  Cohort { scheme, candidates }
}

pub fn Cohort.scores(self) -> List<Marks> { @candidates.map(candidate => candidate.score) }
