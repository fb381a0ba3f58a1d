// What a chapter decides.
import ./endings { possible_endings }
import ./plot { Outcome, Pick, Plot, Question }

pub data Verdict { question: Int, outcome: Outcome } where outcome is not :open

pub fn settled(plot: Plot, verdicts: [Verdict]) -> Plot {
  claim plot.is_kept_by(result)

  Plot { ..copy plot, questions: plot.questions.map(question => decided(question, verdicts)) }
}

fn decided(question: Question, verdicts: [Verdict]) -> Question {
  if question.outcome is :open
      and verdicts.first_where(it => it.question == question.id) is some(verdict) {
    return Question { ..question, outcome: verdict.outcome }
  }

  question
}

// Says why a chapter can't have these verdicts, if it can't.
pub fn verdict_problem(plot: Plot, verdicts: [Verdict]) -> Text? {
  if Set.of(verdicts.map(it => it.question)).size != verdicts.size {
    return "A question can only be settled one way."
  }

  if not verdicts.all(verdict => is_offered(plot, verdict)) {
    return "One of those questions isn't open, or doesn't have that answer."
  }

  if possible_endings(settled(plot, verdicts)).is_empty() {
    return "That was marked as impossible. If the story has really gone that way, call off one of the linked questions."
  }

  none
}

fn is_offered(plot: Plot, verdict: Verdict) -> Bool {
  question = plot.question(verdict.question) else return false
  if question.outcome is not :open { return false }
  match verdict.outcome {
    :settled(answer) => plot.has(Pick { question: question.id, answer })
    else => true
  }
}
