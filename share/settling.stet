// What a chapter decides.
import ./clearing { Clearings, clearing_problem, with_clearings }
import ./endings { Ending, is_possible }
import ./odds { Odds, Promised }
import ./plot { Outcome, Pick, Plot, Question }
import ./strands { can_end }

pub data Verdict { question: Int, outcome: Outcome } where outcome is not :open

// A chapter's clearings come first, so it can bring an answer back and settle a question on it.
pub fn after_chapter(plot: Plot, verdicts: [Verdict], clearings: Clearings) -> Plot {
  claim plot.is_kept_by(result)
  claim result.links == plot.links and result.new_answers == plot.new_answers
  claim result.questions.size == plot.questions.size
  claim every i, question in plot.questions {
    later = result.questions[i]
    later.id == question.id
      and later.wording == question.wording
      and (later.outcome == question.outcome
        or any verdict in verdicts { verdict.question == question.id })
      and (every answer in later.cleared {
        question.cleared.has(answer)
          or clearings.cleared.has(Pick { question: question.id, answer })
      })
      and every answer in question.cleared {
        later.cleared.has(answer)
          or clearings.brought_back.has(Pick { question: question.id, answer })
      }
  }

  with_verdicts(with_clearings(plot, clearings), verdicts)
}

pub spec fn is_fair(plot: Plot, verdicts: [Verdict], clearings: Clearings) -> Bool {
  opaque
  clearing.are_fair(plot, clearings) and are_fair(with_clearings(plot, clearings), verdicts)
}

// Says why this chapter can't be posted, if it can't.
pub fn chapter_problem(plot: Plot, verdicts: [Verdict], clearings: Clearings) -> Text? {
  claim if plot.has_distinct_ids() { (result is none) == is_fair(plot, verdicts, clearings) }
  claim if result is none { can_end(after_chapter(plot, verdicts, clearings)) }

  if clearing_problem(plot, clearings) is some(problem) { return problem }
  verdict_problem(with_clearings(plot, clearings), verdicts)
}

fn with_verdicts(plot: Plot, verdicts: [Verdict]) -> Plot {
  claim plot.is_kept_by(result)
  claim result.links == plot.links and result.questions.size == plot.questions.size

  // An open question that the verdicts name goes as one of them says, and no other changes.
  claim every i, question in plot.questions {
    outcome = result.questions[i].outcome
    if question.outcome is :open and any verdict in verdicts { verdict.question == question.id } {
      any verdict in verdicts {
        verdict.question == question.id and verdict.outcome == outcome
      }
    } else {
      outcome == question.outcome
    }
  }

  Plot { ..copy plot, questions: plot.questions.map(question => decided(question, verdicts)) }
}

fn decided(question: Question, verdicts: [Verdict]) -> Question {
  if question.outcome is :open
      and verdicts.first_where(it => it.question == question.id) is some(verdict) {
    return Question { ..question, outcome: verdict.outcome }
  }

  question
}

// Each verdict is on a different open question, and calls it off or gives it one of its own
// answers. The story can still end after them.
spec fn are_fair(plot: Plot, verdicts: [Verdict]) -> Bool {
  (every i in 0..verdicts.size {
    every j in 0..i { verdicts[i].question != verdicts[j].question }
  })
    and (every verdict in verdicts {
      any question in plot.questions { can_decide(verdict, question) }
    })
    and any ending: Ending { is_possible(with_verdicts(plot, verdicts), ending) }
}

spec fn can_decide(verdict: Verdict, question: Question) -> Bool {
  question.id == verdict.question
    and question.outcome is :open
    and if verdict.outcome is :settled(truth) {
      any answer in question.wording.answers { answer.id == truth }
    }
}

// Says why a chapter can't have these verdicts, if it can't.
fn verdict_problem(plot: Plot, verdicts: [Verdict]) -> Text? {
  claim if plot.has_distinct_ids() { (result is none) == are_fair(plot, verdicts) }
  claim if result is none {
    (every verdict in verdicts { plot.question(verdict.question)?.outcome == Outcome.open })
      and verdicts.all_distinct(verdict => verdict.question)
  }

  if Set.of(verdicts.map(it => it.question)).size != verdicts.size {
    return "A question can only be settled one way."
  }

  if not verdicts.all(verdict => is_offered(plot, verdict)) {
    return "One of those questions isn't open, or doesn't have that answer."
  }

  later = with_verdicts(plot, verdicts)
  if not can_end(later) { return why_no_ending(later) }
  none
}

fn why_no_ending(plot: Plot) -> Text {
  cleared = plot.picks().filter(pick => plot.is_cleared(pick))
  if cleared.first_where(pick => plot.is_known(pick)) is some(pick) {
    return "{plot.quoted(pick)} is cleared, so it can't be the answer unless it's brought back."
  }

  if cleared.any(pick => plot.is_undecided(pick.question)) {
    return "That leaves no possible ending, given what's cleared and what's marked as impossible. If the story has really gone that way, leave fewer answers cleared, or call off a question, and say that the story broke a link."
  }

  "That was marked as impossible. If the story has really gone that way, call off one of the linked questions, and say that the story broke a link."
}

fn is_offered(plot: Plot, verdict: Verdict) -> Bool {
  claim if plot.has_distinct_ids() {
    result == any question in plot.questions { can_decide(verdict, question) }
  }

  question = plot.question(verdict.question) else return false
  if question.outcome is not :open { return false }
  match verdict.outcome {
    :settled(answer) => plot.has(Pick { question: question.id, answer })
    else => true
  }
}

// ## What's proved

proof fn each_verdict_is_followed(plot: Plot, verdicts: [Verdict]) {
  require every verdict in verdicts { plot.question(verdict.question)?.outcome == Outcome.open }
  require verdicts.all_distinct(verdict => verdict.question)
  claim every verdict in verdicts {
    with_verdicts(plot, verdicts).outcome(verdict.question) == verdict.outcome
  }
}

// A chapter gives each question that it names its verdict, and changes no other's outcome.
pub proof fn follows_its_verdicts(plot: Plot, verdicts: [Verdict], clearings: Clearings) {
  require every verdict in verdicts { plot.question(verdict.question)?.outcome == Outcome.open }
  require verdicts.all_distinct(verdict => verdict.question)

  spec later = after_chapter(plot, verdicts, clearings)
  claim every verdict in verdicts { later.outcome(verdict.question) == verdict.outcome }
  claim every id: Int {
    later.outcome(id) == plot.outcome(id) or any verdict in verdicts { verdict.question == id }
  }

  each_verdict_is_followed(with_clearings(plot, clearings), verdicts)
}

// What a chapter that's accepted has done.
pub proof fn does_as_it_says(plot: Plot, verdicts: [Verdict], clearings: Clearings) {
  require chapter_problem(plot, verdicts, clearings) is none

  spec later = after_chapter(plot, verdicts, clearings)
  claim every verdict in verdicts { later.outcome(verdict.question) == verdict.outcome }
  claim every id: Int {
    later.outcome(id) == plot.outcome(id) or any verdict in verdicts { verdict.question == id }
  }

  claim if plot.has_distinct_ids() {
    every pick: Pick {
      later.is_cleared(pick)
        == (clearings.cleared.has(pick)
          or (plot.is_cleared(pick) and not clearings.brought_back.has(pick)))
    }
  }

  claim if clearings.is_empty()
      and (every verdict in verdicts { verdict.outcome is :never_answered }) {
    plot.only_goes_unanswered(later)
  }

  spec between = with_clearings(plot, clearings)
  prove every id: Int { between.question(id)?.outcome == plot.question(id)?.outcome } by {
    clearing.changes_no_outcome(plot, clearings, id)
  }

  follows_its_verdicts(plot, verdicts, clearings)
  prove every pick: Pick { later.is_cleared(pick) == between.is_cleared(pick) }
  if plot.has_distinct_ids() {
    prove every pick: Pick {
      between.is_cleared(pick)
        == (clearings.cleared.has(pick)
          or (plot.is_cleared(pick) and not clearings.brought_back.has(pick)))
    } by {
      clearing.clears_just_those(plot, clearings, pick)
    }
  }
}

// One chapter clears some answers, and the next brings them back.
pub proof fn bringing_back_restores_every_price(
  plot: Plot,
  picks: List<Pick>,
  promised: Promised,
  answer: Pick,
) {
  require every pick in picks { not plot.is_cleared(pick) }

  spec cleared = after_chapter(plot, [], Clearings { cleared: picks })
  spec restored = after_chapter(cleared, [], Clearings { brought_back: picks })
  claim Odds(restored, promised).price(answer) == Odds(plot, promised).price(answer)

  clearing.bringing_back_undoes_clearing(plot, picks)
  prove identical(cleared, with_clearings(plot, Clearings { cleared: picks }))
  prove identical(restored, plot)
}
