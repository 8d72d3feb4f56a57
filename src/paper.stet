// An exam as a student sees it: shuffled, and without its keys.
import json { Json }
import ./exam { Exam, is_version_of, Marks, Partial, Question, QuestionKind }
import ./shuffle { Order, Version }

pub data ShownQuestion is Json {
  text: Text,
  kind: QuestionKind,
  options: List<Text>,
  marks: Marks,
  penalty: Marks,
  partial: Partial?,
}

spec fn shows(shown: ShownQuestion, question: Question, order: Order) -> Bool {
  shown.text == question.text
    and shown.kind == question.kind
    and shown.marks == question.marks
    and shown.penalty == question.penalty
    and shown.partial == question.partial
    and shown.options.size == order.numbers.size
    and every index, option in order.numbers {
      shown.options[index] == question.options[option - 1]
    }
}

pub fn questions(exam: Exam, version: Version) -> List<ShownQuestion> {
  require is_version_of(version, exam.questions)
  claim result.size == version.questions.numbers.size
  claim every index, number in version.questions.numbers {
    shows(result[index], exam.questions[number - 1], version.options_of(number))
  }

  // No shuffle changes what an option such as "Both (1) and (2)" refers to.
  claim every index, number in version.questions.numbers {
    if exam.questions[number - 1].keep_order {
      every place, option in exam.questions[number - 1].options {
        result[index].options[place] == option
      }
    }
  }

  // Nor does one change what "the previous question" refers to.
  claim every index, number in version.questions.numbers {
    if exam.questions[number - 1].follows_previous {
      index > 0
        and number > 1
        and shows(result[index - 1], exam.questions[number - 2], version.options_of(number - 1))
    }
  }

  version.questions.numbers.map(number => {
    question = exam.questions[number - 1]
    ShownQuestion {
      text: question.text,
      kind: question.kind,
      options: version.options_of(number).numbers.map(option => Text(question.options[option - 1])),
      marks: question.marks,
      penalty: question.penalty,
      partial: question.partial,
    }
  })
}
