// How a student did in the exams that they sat before the one that a report is about.
import ./access { ResultReader }
import ./state { State }

const max_exams = 5

// An exam's marks give its keys away, so this leaves out any whose report the reader may not see.
pub fn earlier_exams(
  state: State,
  reader: ResultReader,
  student_id: Str,
  before: Moment,
) -> List<Text> {
  var exams = state.exams.all().to_list()
  exams.sort_by(((_, exam)) => before - exam.starts_at)  // Ties stay in order of id.

  // Sittings are on disk, so it looks for no more of them than it has to.
  var found = List<Text>()
  for (id, exam) in exams {
    if found.size == max_exams { break }
    if exam.starts_at < before
        and reader.can_see(student_id, state.releases.has(id))
        and state.sittings.has((id, student_id)) {
      found.push(id)
    }
  }

  found
}
