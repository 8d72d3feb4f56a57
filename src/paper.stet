// An exam as a student sees it: shuffled, and without its keys.
import json { Json }
import ./exam { Exam, Marks }
import ./shuffle { Version }

pub data ShownQuestion is Json { text: Text, options: List<Text>, marks: Marks, penalty: Marks }

pub fn questions(exam: Exam, version: Version) -> List<ShownQuestion> {
  version.questions.numbers.map(number => {
    question = exam.questions[number - 1]
    ShownQuestion {
      text: question.text,
      options: version.options_of(number).numbers.map(option => Text(question.options[option - 1])),
      marks: question.marks,
      penalty: question.penalty,
    }
  })
}
