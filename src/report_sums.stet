// Proves that a topic's `earlier` is what a student would get by adding up their old reports.
part of report

pub type Figure = score | max_score | correct | partial | wrong | blank

spec fn of_totals(totals: Totals, figure: Figure) -> Int {
  match figure {
    :score => totals.score.units
    :max_score => totals.max_score.units
    :correct => totals.correct
    :partial => totals.partial
    :wrong => totals.wrong
    :blank => totals.blank
  }
}

spec fn of_question(question: Marked, figure: Figure) -> Int {
  match figure {
    :score => question.marks.units
    :max_score => question.max_marks.units
    :correct => Int(question.outcome is :correct)
    :partial => Int(question.outcome is :partial)
    :wrong => Int(question.outcome is :wrong)
    :blank => Int(question.outcome is :blank)
  }
}

proof fn figure_is_sum(totals: Totals, questions: [Marked], figure: Figure) {
  require totals.are_of(questions)
  claim of_totals(totals, figure) == questions.sum(it => of_question(it, figure))
}

// What one question adds to a figure of the `wanted` topic.
spec fn adds_to(wanted: Str, figure: Figure, topic: Str, question: Marked) -> Int {
  if topic == wanted { of_question(question, figure) } else { 0 }
}

spec fn sum_on(topic: Str, questions: [EarlierQuestion], figure: Figure) -> Int {
  questions.sum(it => adds_to(topic, figure, it.topic, it.marked))
}

proof fn totals_are_sums(found: Totals?, topic: Str, questions: [EarlierQuestion], figure: Figure) {
  require history.are_totals_for(found, topic, questions)
  claim sum_on(topic, questions, figure)
    == if found is some(totals) { of_totals(totals, figure) } else { 0 }

  on_topic = questions.filter(it => it.topic == topic).map(it => it.marked)
  prove sum_on(topic, questions, figure) == on_topic.sum(it => of_question(it, figure))
  if found is some(totals) { figure_is_sum(totals, on_topic, figure) }
}

// The figure that a report shows for a topic, or 0 if it doesn't have the topic.
spec fn Report.shown_for(self, topic: Str, figure: Figure) -> Int {
  row = @topics.first_where(it => it.topic == topic) else return 0
  of_totals(row.totals.value, figure)
}

proof fn shows_sum_of_lines(found: Report, topic: Str, figure: Figure) {
  require are_topics_of(found.topics, found.questions)
  claim found.shown_for(topic, figure)
    == found.questions.sum(line => adds_to(topic, figure, line.topic, line.marked.value))

  row = found.topics.first_where(it => it.topic == topic) else return
  on_topic = found.questions.filter(line => line.topic == topic).map(line => line.marked.value)
  figure_is_sum(row.totals.value, on_topic, figure)
}

// A report goes by the student's paper and a history by the teacher's order, but they agree.
proof fn shows_sum_of_marked(
  found: Report,
  state: State,
  exam_id: Str,
  student_id: Str,
  topic: Str,
  figure: Figure,
) {
  require results.is_report_of(found, state, exam_id, student_id)
  claim found.shown_for(topic, figure) == sum_on(topic, marked(state, exam_id, student_id), figure)

  exam = state.exams.row(exam_id) else return
  sitting = state.sittings.row((exam_id, student_id)) else return
  questions = marked(state, exam_id, student_id)
  prove found.questions[0].position == 1 and 1 <= sitting.version <= exam.versions.size
  order = exam.versions[sitting.version - 1].questions
  prove every index, line in found.questions {
    questions.get(order.numbers[index] - 1) is some(it)
      and it.topic == line.topic
      and it.marked == line.marked.value
  }

  amounts = questions.map(it => adds_to(topic, figure, it.topic, it.marked))
  order_keeps_sum(order, index => amounts.get(index) else 0)
  pigeonhole_in_range(order.numbers, number => number - 1, 0, questions.size)
  prove range_list(0, order.numbers.size).map(index => amounts.get(index) else 0) == amounts
  prove found.questions.map(line => adds_to(topic, figure, line.topic, line.marked.value))
    == order.numbers.map(number => amounts.get(number - 1) else 0)
  shows_sum_of_lines(found, topic, figure)
}

spec fn are_reports_of(reports: [Report], state: State, exam_ids: [Text], student_id: Str) -> Bool {
  reports.size == exam_ids.size
    and every index, id in exam_ids { results.is_report_of(reports[index], state, id, student_id) }
}

proof fn reports_add_up(
  reports: [Report],
  state: State,
  exam_ids: [Text],
  student_id: Str,
  topic: Str,
  figure: Figure,
) {
  require are_reports_of(reports, state, exam_ids, student_id)
  claim reports.sum(it => it.shown_for(topic, figure))
    == sum_on(topic, all_marked(state, exam_ids, student_id), figure)

  if exam_ids.size > 0 {
    last = exam_ids.size - 1
    reports_add_up(reports[..last], state, exam_ids[..last], student_id, topic, figure)
    shows_sum_of_marked(reports[last], state, exam_ids[last], student_id, topic, figure)
  }
}

// `results.report_for` claims all that this requires of the reports, in any state.
pub proof fn earlier_is_sum_of_reports(
  found: Report,
  row: Topic,
  old_reports: [Report],
  state: State,
  reader: ResultReader,
  exam_id: Str,
  student_id: Str,
  figure: Figure,
) {
  require results.has_history_of(found, state, reader, exam_id, student_id), found.topics.has(row)
  require are_reports_of(old_reports, state, found.earlier_exams, student_id)

  claim old_reports.sum(it => it.shown_for(row.topic, figure))
    == if row.earlier is some(totals) { of_totals(totals, figure) } else { 0 }

  reports_add_up(old_reports, state, found.earlier_exams, student_id, row.topic, figure)
  totals_are_sums(
    row.earlier,
    row.topic,
    all_marked(state, found.earlier_exams, student_id),
    figure,
  )
}
