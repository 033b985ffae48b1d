// One party's visit to a kiosk, from being identified until it accepts a quote.
import ./parties { Party }
import ./questions { Answer, Question }

pub type Visit {
  pub readonly party: Party,
  pub readonly cleared: Set<Question> = Set(),  // Those whose latest answer was the safe one.
}

pub fn Visit.new(take party: Party) -> Visit {
  claim result.party == party and result.cleared.is_empty()

  Visit { party }
}

pub fn Visit.next_question(self) -> Question? {
  claim (result is none) == every question: Question { @cleared.has(question) }

  Question.all.first_where(question => not @cleared.has(question))
}

pub fn Visit.answer(edit self, question: Question, answer: Answer) {
  claim @cleared.has(question) == (answer == question.safe_answer)
  claim every other: Question {
    other == question or @cleared.has(other) == (old @cleared).has(other)
  }

  if answer == question.safe_answer {
    @cleared.add(question)
  } else {
    @cleared.swap_remove(question)
  }
}
