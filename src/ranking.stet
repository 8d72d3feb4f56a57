// The teachers' list of students by rank.
import json { Json }
import server/http { Request }
import server/verbs { Verbs }
import ./access { ResultReader, Teacher }
import ./cohort { Candidate, Cohort, is_standing_of, scheme_in_force, sittings_of, totals }
import ./exam { Marks }
import ./names { Handle }
import ./results
import ./scoring
import ./standing { Percentile }
import ./state { database, State }

pub fn add_routes(edit router: http.Router<Text>) { router.read("GET /exams/:exam_id/ranks", list) }

type PageSize = Int where 1 <= it <= 10_000
data Wanted is http.Query { offset: Size = 0, limit: PageSize = 100 }

data Row {
  student: Text,
  name: Text,
  version: Int,
  score: Marks,
  rank: Int,
  percentile: Percentile,
  changed_after_release: Bool,
  mistimed: Int,
  last_changed_at: Moment?,
  reopened: Bool,
  terminals: Int,
}

Row is Json { writes_null = true }

spec fn Row.is_of(self, state: State, exam_id: Str) -> Bool {
  sitting = state.sittings.row((exam_id, @student)) else return false
  account = state.accounts.row(@student) else return false
  @name == account.name
    and @version == sitting.version
    and @changed_after_release == sitting.changed_after_release
    and @mistimed == sitting.mistimed
    and @last_changed_at == sitting.last_changed_at
    and @reopened == sitting.reopened
    and @terminals == sitting.terminals.size
    and is_standing_of(state, exam_id, @student, @score, @rank, @percentile)
}

data Ranking is Json { candidates: Int, max_score: Marks, ranks: List<Row> }

// Whether it's a full page of true rows, with the best first and nobody twice.
spec fn Ranking.is_of(self, state: State, exam_id: Str, wanted: Wanted) -> Bool {
  @candidates == sittings_of(state, exam_id).size
    and @max_score.units == scoring.full_units(scheme_in_force(state, exam_id))
    and @ranks.size == max(0, min(wanted.limit, @candidates - wanted.offset))
    and (every row in @ranks { row.is_of(state, exam_id) })
    and every later, row in @ranks {
      every earlier in 0..later {
        @ranks[earlier].score >= row.score and @ranks[earlier].student != row.student
      }
    }
}

fn Ranking.new(state: State, exam_id: Str, take cohort: Cohort, wanted: Wanted) -> Ranking {
  proved require cohort.is_of(state, exam_id)
  claim result.is_of(state, exam_id, wanted)

  spec by_id = cohort.candidates
  spec everyone = totals(state, exam_id, scheme_in_force(state, exam_id))
  prove by_id.map(it => it.score.units) == everyone
  prove every index, it in by_id { sittings_of(state, exam_id)[index].0 == (exam_id, it.id) }
  prove every it in by_id { state.sittings.row((exam_id, it.id)) == it.sitting }
  prove by_id.all_distinct(it => it.id)

  cohort.candidates.sort_by(candidate => -candidate.score)  // Ties stay in order of id.
  scores = cohort.scores()
  prove cohort.candidates.all_distinct(it => it.id)
  prove every it in cohort.candidates {
    scores.count(other => other > it.score) == everyone.count(other => other > it.score.units)
      and scores.count(other => other <= it.score)
        == everyone.count(other => other <= it.score.units)
  }

  prove every it in cohort.candidates {
    state.sittings.row((exam_id, it.id)) == it.sitting
      and it.score.units == scoring.total_units(cohort.scheme, it.sitting.responses)
  }

  page = cohort.candidates[min(wanted.offset, scores.size)..].first_items(wanted.limit)
  ranks = page.map(candidate => Row {
    student: candidate.id,
    name: state.accounts.get(candidate.id)?.name else panic("an account is never removed"),
    version: candidate.sitting.version,
    score: candidate.score,
    rank: standing.rank(candidate.score, scores),
    percentile: standing.percentile(candidate.score, scores),
    changed_after_release: candidate.sitting.changed_after_release,
    mistimed: candidate.sitting.mistimed,
    last_changed_at: candidate.sitting.last_changed_at,
    reopened: candidate.sitting.reopened,
    terminals: candidate.sitting.terminals.size,
  })

  Ranking { candidates: scores.size, max_score: scoring.max_score(cohort.scheme), ranks }
}

fn Ranking.load(state: State, exam_id: Str, wanted: Wanted) -> Ranking {
  claim succeeds == state.exams.has(exam_id)
  claim if succeeds { result.is_of(state, exam_id, wanted) }

  Ranking(state, exam_id, Cohort.load(state, exam_id), wanted)
}

fn list(_: Teacher, request: Request, exam_id: Handle, wanted: Wanted) -> Ranking {
  database.read(request, state => Ranking.load(state, exam_id, wanted))
}

// A student's own report never contradicts the teachers' ranking. This is proved, and never run.
pub fn agrees_with_report(
  state: State,
  reader: ResultReader,
  exam_id: Str,
  student_id: Str,
  offset: Size,
  limit: Int,
) -> ProofOnly<Bool> {
  claim if succeeds { result }

  page_size = PageSize.of(limit) else return proof_only(true)
  ranking = Ranking.load(state, exam_id, Wanted { offset, limit: page_size })
  report = results.report_for(state, reader, exam_id, student_id)
  proof_only(
    ranking.candidates == report.candidates and every row in ranking.ranks {
      if row.student == student_id {
        row.score == report.score
          and row.rank == report.rank
          and row.percentile == report.percentile
      }
    }
  )
}
