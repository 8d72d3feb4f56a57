// One student's results.
import json { Json }
import ./exam { Exam, Key, Marks }
import ./paper
import ./scoring { Marking, Outcome }
import ./shuffle { Order }
import ./standing { Percentile }
import ./state { Sitting }

// `question` is the teacher's number. All else is as the student's own paper had it.
data Line {
  position: Int,
  question: Int,
  topic: Text,
  text: Text,
  options: List<Text>,
  chosen: Int?,
  accepted: List<Int>,
  outcome: Outcome,
  marks: Marks,
  max_marks: Marks,
  time_ms: Int,
}

Line is Json { writes_null = true }

data Topic {
  topic: Text,
  score: Marks,
  max_score: Marks,
  correct: Int,
  wrong: Int,
  blank: Int,
  time_ms: Int,
  unrewarded_ms: Int,
}

// `unrewarded_ms` is the time spent on questions that earned nothing or lost marks.
pub data Report is Json {
  score: Marks,
  max_score: Marks,
  rank: Int,
  percentile: Percentile,
  candidates: Int,
  time_ms: Int,
  unrewarded_ms: Int,
  topics: List<Topic>,
  questions: List<Line>,
}

fn unrewarded_ms(lines: [Line]) -> Int {
  lines.sum(line => if line.marks > 0 { 0 } else { line.time_ms })
}

fn topics(lines: [Line]) -> List<Topic> {
  var found = List<Topic>()
  for topic, group in lines.group_by(line => line.topic) {
    found.push(Topic {
      topic,
      score: group.sum(line => line.marks),
      max_score: group.sum(line => line.max_marks),
      correct: group.count(line => line.outcome is :correct),
      wrong: group.count(line => line.outcome is :wrong),
      blank: group.count(line => line.outcome is :blank),
      time_ms: group.sum(line => line.time_ms),
      unrewarded_ms: unrewarded_ms(group),
    })
  }

  found.sorted_by(it => it.topic[..])
}

fn accepted_positions(key: Key, order: Order) -> List<Int> {
  :accept(options) = key else return []
  options.map(option => order.position_of(option)).sorted()
}

// `spent` has the milliseconds for each question, in the teacher's order. `scores` has everyone's.
pub fn Report.new(
  exam: Exam,
  scheme: [Marking],
  sitting: Sitting,
  spent: [Int],
  scores: [Marks],
) -> Report {
  version = exam.version(sitting.version)
  var lines = List<Line>()
  for index, shown in paper.questions(exam, version) {
    question = version.questions.numbers[index]
    (marking, response) = (scheme[question - 1], sitting.responses[question - 1])
    order = version.options_of(question)
    lines.push(Line {
      position: index + 1,
      question,
      topic: exam.questions[question - 1].topic,
      text: shown.text,
      options: shown.options,
      chosen: response.map(option => order.position_of(option)),
      accepted: accepted_positions(marking.key, order),
      outcome: marking.outcome(response),
      marks: marking.marks_for(response),
      max_marks: marking.best(),
      time_ms: spent[question - 1],
    })
  }

  score = scoring.score(scheme, sitting.responses)
  Report {
    score,
    max_score: scoring.max_score(scheme),
    rank: standing.rank(score, scores),
    percentile: standing.percentile(score, scores),
    candidates: scores.size,
    time_ms: spent.sum(),
    unrewarded_ms: unrewarded_ms(lines),
    topics: topics(lines),
    questions: lines,
  }
}
