// Clearing an answer, as with an alibi, and bringing one back. Its question stays open.
// src/clearings.tests has the scenes.
import ./plot { Pick, Plot, Question }

// What one chapter does.
pub data Clearings { cleared: List<Pick> = [], brought_back: List<Pick> = [] }

pub fn Clearings.picks(self) -> List<Pick> { @cleared + @brought_back }
pub fn Clearings.is_empty(self) -> Bool { @cleared.is_empty() and @brought_back.is_empty() }

pub fn with_clearings(plot: Plot, clearings: Clearings) -> Plot {
  claim result.links == plot.links and result.new_answers == plot.new_answers
  claim result.questions.size == plot.questions.size
  claim every i, question in plot.questions {
    later = result.questions[i]
    if question.outcome is :open {
      later == Question { ..question, cleared: later.cleared } and every answer: Int {
        pick = Pick { question: question.id, answer }
        later.cleared.has(answer)
          == (clearings.cleared.has(pick)
            or (question.cleared.has(answer) and not clearings.brought_back.has(pick)))
      }
    } else {
      later == question
    }
  }

  claim if clearings.is_empty() { result == plot }

  Plot { ..copy plot, questions: plot.questions.map(question => updated(question, clearings)) }
}

fn updated(question: Question, clearings: Clearings) -> Question {
  if question.outcome is not :open { return question }
  still = question.cleared.filter(answer => not clearings.brought_back.has(Pick {
    question: question.id,
    answer,
  }))

  newly = clearings.cleared.filter(pick => pick.question == question.id).map(pick => pick.answer)
  Question { ..question, cleared: still + newly }
}

// Each names a different answer to an open question, which it clears or brings back afresh.
pub spec fn are_fair(plot: Plot, clearings: Clearings) -> Bool {
  (clearings.cleared + clearings.brought_back).all_distinct(pick => pick)
    and (every pick in clearings.cleared { is_open(plot, pick) and not plot.is_cleared(pick) })
    and every pick in clearings.brought_back { is_open(plot, pick) and plot.is_cleared(pick) }
}

spec fn is_open(plot: Plot, pick: Pick) -> Bool {
  plot.offers(pick) and plot.outcome(pick.question) is :open
}

// Says why a chapter can't have these clearings, if it can't. Whether they leave an ending depends
// on its verdicts too, so settling.stet asks that.
pub fn clearing_problem(plot: Plot, clearings: Clearings) -> Text? {
  claim if plot.has_distinct_ids() { (result is none) == are_fair(plot, clearings) }

  if not clearings.picks().all(pick => plot.has_open(pick)) {
    return "Only an open question's answers can be cleared or brought back."
  }

  if clearings.cleared.first_where(pick => plot.is_cleared(pick)) is some(pick) {
    return "{plot.quoted(pick)} has already been cleared."
  }

  if clearings.brought_back.first_where(pick => not plot.is_cleared(pick)) is some(pick) {
    return "{plot.quoted(pick)} isn't cleared, so it can't be brought back."
  }

  if Set.of(clearings.picks()).size != clearings.picks().size {
    return "A chapter can only name an answer once."
  }

  none
}

// ## What's proved

pub proof fn changes_no_outcome(plot: Plot, clearings: Clearings, id: Int) {
  claim with_clearings(plot, clearings).question(id)?.outcome == plot.question(id)?.outcome
}

pub proof fn clears_just_those(plot: Plot, clearings: Clearings, pick: Pick) {
  require plot.has_distinct_ids(), are_fair(plot, clearings)
  claim with_clearings(plot, clearings).is_cleared(pick)
    == (clearings.cleared.has(pick)
      or (plot.is_cleared(pick) and not clearings.brought_back.has(pick)))
}

pub proof fn bringing_back_undoes_clearing(plot: Plot, picks: List<Pick>) {
  require every pick in picks { not plot.is_cleared(pick) }

  spec cleared = with_clearings(plot, Clearings { cleared: picks })
  claim with_clearings(cleared, Clearings { brought_back: picks }) == plot

  prove every question in plot.questions {
    updated(updated(question, Clearings { cleared: picks }), Clearings { brought_back: picks })
      == question
  } by {
    question_is_restored(question, picks)
  }
}

proof fn question_is_restored(question: Question, picks: List<Pick>) {
  require every answer in question.cleared { not picks.has(Pick { question: question.id, answer }) }

  spec cleared = updated(question, Clearings { cleared: picks })
  claim updated(cleared, Clearings { brought_back: picks }) == question

  if question.outcome is :open {
    spec newly = picks.filter(pick => pick.question == question.id).map(pick => pick.answer)
    prove identical(cleared.cleared, question.cleared + newly)
    filter_join(question.cleared, newly, answer => not picks.has(Pick {
      question: question.id,
      answer,
    }))

    filter_all(question.cleared, answer => not picks.has(Pick { question: question.id, answer }))
    filter_none(newly, answer => not picks.has(Pick { question: question.id, answer }))
  }
}
