// The ways in which a story can still end.
import ./plot { Pick, Plot, Question }

// An answer to each question, in the questions' order. One that the story never answers gets an
// answer too, and only those that are `:called_off` get none.
pub type Ending = List<Pick>

// This is what "possible" means in the proofs: each question gets one of its answers, a settled
// question gets the one that it was settled with, and no link is broken.
pub spec fn is_possible(plot: Plot, ending: Ending) -> Bool {
  answers_each(plot.questions.filter(question => question.outcome is not :called_off), ending)
    and every link in plot.links {
      any pick in link.picks { not ending.has(pick) }
    }
}

pub spec fn can_be_right(plot: Plot, answer: Pick) -> Bool {
  any ending: Ending { is_possible(plot, ending) and ending.has(answer) }
}

spec fn answers_each(questions: [Question], ending: Ending) -> Bool {
  ending.size == questions.size and every i in 0..questions.size { fits(questions[i], ending[i]) }
}

spec fn fits(question: Question, pick: Pick) -> Bool {
  pick.question == question.id
    and (any answer in question.wording.answers { answer.id == pick.answer })
    and (if question.outcome is :settled(truth) { pick.answer == truth })
}

// No ending has an answer to a question that's `:called_off`, so its links no longer rule any out.
pub fn possible_endings(plot: Plot) -> List<Ending> {
  claim every ending: Ending { result.has(ending) == is_possible(plot, ending) }

  asked = plot.questions.filter(question => question.outcome is not :called_off)
  combinations(asked).filter(ending => {
    not plot.links.any(link => link.picks.all(pick => ending.has(pick)))
  })
}

fn combinations(questions: [Question]) -> List<Ending> {
  claim every ending: Ending { result.has(ending) == answers_each(questions, ending) }
  claim terminates

  last = questions.last() else return [[]]

  // allow(deep-input): it goes one level for each question, and publishing.stet limits those.
  extended(combinations(questions[..questions.size - 1]), choices(last))
}

// Each of the beginnings, followed by each of the picks.
fn extended(beginnings: [Ending], picks: [Pick]) -> List<Ending> {
  claim every ending: Ending {
    result.has(ending)
      == (ending.last() is some(last)
        and picks.has(last)
        and beginnings.has(ending[..ending.size - 1]))
  }

  beginnings.flat_map(beginning => picks.map(pick => beginning + [pick]))
}

fn choices(question: Question) -> List<Pick> {
  claim every pick: Pick { result.has(pick) == fits(question, pick) }

  match question.outcome {
    :settled(truth) => question.picks().filter(pick => pick.answer == truth)
    else => question.picks()
  }
}

// Whether any of these endings has that answer.
pub fn allow(endings: [Ending], pick: Pick) -> Bool { endings.any(ending => ending.has(pick)) }

pub proof fn has_only_offered_answers(plot: Plot, ending: Ending) {
  require is_possible(plot, ending)
  claim every pick in ending { plot.offers(pick) }
}
