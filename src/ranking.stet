// The teachers' list of students by rank.
import json { Json }
import server/http { Request }
import server/verbs { Verbs }
import ./access { Teacher }
import ./cohort { Cohort }
import ./exam { Marks }
import ./names { Handle }
import ./scoring
import ./standing { Percentile }
import ./state { database }

pub fn add_routes(edit router: http.Router<Text>) { router.read("GET /exams/:exam_id/ranks", list) }

type PageSize = Int where 1 <= it <= 10_000
data Wanted is http.Query { offset: Size = 0, limit: PageSize = 100 }

data Row {
  student: Text,
  name: Text,
  version: Int,
  score: Marks,
  rank: Int,
  percentile: Percentile,
  changed_after_release: Bool,
}

data Ranking is Json { candidates: Int, max_score: Marks, ranks: List<Row> }

fn list(_: Teacher, request: Request, exam_id: Handle, wanted: Wanted) -> Ranking {
  database.read(request, state => {
    var cohort = Cohort.load(state, exam_id)
    cohort.candidates.sort_by(candidate => -candidate.score)  // Ties stay in order of id.
    scores = cohort.scores()
    page = cohort.candidates[min(wanted.offset, scores.size)..].first_items(wanted.limit)
    ranks = page.map(candidate => Row {
      student: candidate.id,
      name: state.accounts.get(candidate.id)?.name else panic("an account is never removed"),
      version: candidate.sitting.version,
      score: candidate.score,
      rank: standing.rank(candidate.score, scores),
      percentile: standing.percentile(candidate.score, scores),
      changed_after_release: candidate.sitting.changed_after_release,
    })

    Ranking { candidates: scores.size, max_score: scoring.max_score(cohort.scheme), ranks }
  })
}
