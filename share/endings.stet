// The ways in which a story can still end.
import ./plot { Pick, Plot, Question, only_go_unanswered }

// An answer to each question, in the questions' order. One that the story never answers gets an
// answer too, and only those that are `:contradicted` get none.
pub type Ending = List<Pick>

// This is what "possible" means in the proofs: each question gets one of its answers that isn't
// cleared, a settled question gets the one that it was settled with, and no link is broken.
pub spec fn is_possible(plot: Plot, ending: Ending) -> Bool {
  answers_each(plot.questions.filter(question => question.outcome is not :contradicted), ending)
    and every link in plot.links {
      any pick in link.picks { not ending.has(pick) }
    }
}

pub spec fn can_be_right(plot: Plot, answer: Pick) -> Bool {
  any ending: Ending { is_possible(plot, ending) and ending.has(answer) }
}

pub spec fn must_be_right(plot: Plot, answer: Pick) -> Bool {
  can_be_right(plot, answer) and every ending: Ending {
    if is_possible(plot, ending) { ending.has(answer) }
  }
}

spec fn answers_each(questions: [Question], ending: Ending) -> Bool {
  ending.size == questions.size and every i in 0..questions.size { fits(questions[i], ending[i]) }
}

pub spec fn fits(question: Question, pick: Pick) -> Bool {
  pick.question == question.id
    and (any answer in question.wording.answers { answer.id == pick.answer })
    and not question.cleared.has(pick.answer)
    and (if question.outcome is :settled(truth) { pick.answer == truth })
}

// No ending has an answer to a question that's `:contradicted`, so its links and clearings no
// longer rule any out.
pub fn possible_endings(plot: Plot) -> List<Ending> {
  claim every ending: Ending { result.has(ending) == is_possible(plot, ending) }

  asked = plot.questions.filter(question => question.outcome is not :contradicted)
  combinations(asked.map(choices)).filter(ending => {
    not plot.links.any(link => link.picks.all(pick => ending.has(pick)))
  })
}

// Each way of taking one pick from every list.
fn combinations(lists: [List<Pick>]) -> List<Ending> {
  claim every ending: Ending {
    result.has(ending)
      == (ending.size == lists.size and every i in 0..lists.size { lists[i].has(ending[i]) })
  }

  claim terminates

  last = lists.last() else return [[]]

  // allow(deep-input): it goes one level for each question, and publishing.stet limits those.
  extended(combinations(lists[..lists.size - 1]), last)
}

// Each of the beginnings, followed by each of the picks.
fn extended(beginnings: [Ending], picks: [Pick]) -> List<Ending> {
  claim every ending: Ending {
    result.has(ending)
      == (ending.last() is some(last)
        and picks.has(last)
        and beginnings.has(ending[..ending.size - 1]))
  }

  beginnings.flat_map(beginning => picks.map(pick => beginning + [pick]))
}

fn choices(question: Question) -> List<Pick> {
  claim every pick: Pick { result.has(pick) == fits(question, pick) }

  left = question.picks().filter(pick => not question.cleared.has(pick.answer))
  match question.outcome {
    :settled(truth) => left.filter(pick => pick.answer == truth)
    else => left
  }
}

// Whether any of these endings has that answer.
pub fn allow(endings: [Ending], pick: Pick) -> Bool { endings.any(ending => ending.has(pick)) }

pub proof fn has_only_offered_answers(plot: Plot, ending: Ending) {
  require is_possible(plot, ending)
  claim every pick in ending { plot.offers(pick) }
}

// Whether these picks answer every question, perhaps more than once, without breaking a link.
pub spec fn hold_an_ending(plot: Plot, picks: [Pick]) -> Bool {
  (every question in plot.questions {
    question.outcome is :contradicted or any pick in picks { fits(question, pick) }
  })
    and every link in plot.links {
      any pick in link.picks { not picks.has(pick) }
    }
}

// An ending can be made from such picks, and can have whichever one of them is wanted.
pub proof fn choose_an_ending(plot: Plot, picks: [Pick], wanted: Pick) {
  require hold_an_ending(plot, picks)

  spec is_wanted = picks.has(wanted) and any question in plot.questions {
    question.outcome is not :contradicted and fits(question, wanted)
  }

  claim any ending: Ending {
    is_possible(plot, ending)
      and (every pick in ending { picks.has(pick) })
      and if is_wanted { ending.has(wanted) }
  }

  spec asked = plot.questions.filter(question => question.outcome is not :contradicted)
  spec chosen = asked.map(question => choice_for(question, picks, wanted))
  prove is_possible(plot, chosen)
}

spec fn choice_for(question: Question, picks: [Pick], wanted: Pick) -> Pick {
  if picks.has(wanted) and fits(question, wanted) { return wanted }
  picks.first_where(pick => fits(question, pick)) else wanted
}

pub proof fn unanswered_is_like_open(plot: Plot, later: Plot) {
  require plot.only_goes_unanswered(later)
  claim identical(possible_endings(later), possible_endings(plot))

  same_choices(plot.questions, later.questions)
}

proof fn same_choices(questions: [Question], later: [Question]) {
  require only_go_unanswered(questions, later)
  claim identical(
    later.filter(question => question.outcome is not :contradicted).map(choices),
    questions.filter(question => question.outcome is not :contradicted).map(choices),
  )

  if questions.size > 0 {
    same_choices(questions[..questions.size - 1], later[..later.size - 1])
    prove identical(choices(later[later.size - 1]), choices(questions[questions.size - 1]))
  }
}
