// Turns final responses into marks. Nothing here knows which version a student sat.
import ./events { Response }
import ./exam { Award, Key, Marks, Penalty, Question }

// How one question is marked.
pub data Marking { key: Key, marks: Award, penalty: Penalty }

pub fn markings(questions: [Question]) -> List<Marking> {
  questions.map(it => Marking { key: it.key, marks: it.marks, penalty: it.penalty })
}

pub type Outcome = correct | wrong | blank | bonus | dropped

pub fn Marking.outcome(self, response: Response) -> Outcome {
  match @key {
    :accept(options) => {
      option = response else return :blank
      if options.has(option) { :correct } else { :wrong }
    }
    :bonus => :bonus
    :dropped => :dropped
  }
}

pub fn Marking.marks_for(self, response: Response) -> Marks {
  claim if @key is :accept(options) and response is some(option) {
    result == if options.has(option) { Marks(@marks) } else { -Marks(@penalty) }
  }

  claim if @key is :accept(_) and response is none { result == 0 }
  claim if @key is :bonus { result == @marks }
  claim if @key is :dropped { result == 0 }

  // Nobody loses marks for a blank, or gets more than the question offers.
  claim if response is none { result >= 0 }
  claim result <= @best()

  match @outcome(response) {
    :correct | :bonus => @marks
    :wrong => -Marks(@penalty)
    :blank | :dropped => 0
  }
}

// The most that the question can earn.
pub fn Marking.best(self) -> Marks {
  if @key is :dropped { 0 } else { @marks }
}

pub fn score(scheme: [Marking], responses: [Response]) -> Marks {
  require scheme.size == responses.size
  claim result.units == range_list(0, scheme.size).sum(i => scheme[i].marks_for(responses[i]).units)

  var total: Marks = 0
  for index, marking in scheme { total += marking.marks_for(responses[index]) }
  total
}

pub fn max_score(scheme: [Marking]) -> Marks { scheme.sum(marking => marking.best()) }
