// Clearing an answer, as with an alibi, and bringing one back. Its question stays open.
import ./plot { Pick, Plot, Question }

// What one chapter does.
pub data Clearings { cleared: List<Pick> = [], brought_back: List<Pick> = [] }

pub fn Clearings.picks(self) -> List<Pick> { @cleared + @brought_back }
pub fn Clearings.is_empty(self) -> Bool { @cleared.is_empty() and @brought_back.is_empty() }

pub fn with_clearings(plot: Plot, clearings: Clearings) -> Plot {
  Plot { ..copy plot, questions: plot.questions.map(question => updated(question, clearings)) }
}

fn updated(question: Question, clearings: Clearings) -> Question {
  if question.outcome is not :open { return question }
  still = question.cleared.filter(answer => not clearings.brought_back.has(Pick {
    question: question.id,
    answer,
  }))

  newly = clearings.cleared.filter(pick => pick.question == question.id).map(pick => pick.answer)
  Question { ..question, cleared: still + newly }
}

// Each names a different answer to an open question, which it clears or brings back afresh.
pub spec fn are_fair(plot: Plot, clearings: Clearings) -> Bool {
  (clearings.cleared + clearings.brought_back).all_distinct(pick => pick)
    and (every pick in clearings.cleared { is_open(plot, pick) and not plot.is_cleared(pick) })
    and every pick in clearings.brought_back { is_open(plot, pick) and plot.is_cleared(pick) }
}

spec fn is_open(plot: Plot, pick: Pick) -> Bool {
  plot.offers(pick) and plot.outcome(pick.question) is :open
}

// Says why a chapter can't have these clearings, if it can't. Whether they leave an ending depends
// on its verdicts too, so settling.stet asks that.
pub fn clearing_problem(plot: Plot, clearings: Clearings) -> Text? {
  claim if plot.has_distinct_ids() { (result is none) == are_fair(plot, clearings) }

  if not clearings.picks().all(pick => plot.has_open(pick)) {
    return "Only an open question's answers can be cleared or brought back."
  }

  if clearings.cleared.first_where(pick => plot.is_cleared(pick)) is some(pick) {
    return "{plot.quoted(pick)} has already been cleared."
  }

  if clearings.brought_back.first_where(pick => not plot.is_cleared(pick)) is some(pick) {
    return "{plot.quoted(pick)} isn't cleared, so it can't be brought back."
  }

  if Set.of(clearings.picks()).size != clearings.picks().size {
    return "A chapter can only name an answer once."
  }

  none
}
