// A serial's questions, and the links that tie their answers together.
import bytes { Bytes }
import json { Json }
import unicode

pub const max_answers = 6

// A form shows the message that follows each `where`.
pub type QuestionText = Text
  where not it.is_blank() and it.char_count() <= 120, "Ask a question of up to 120 characters."

pub type AnswerText = Text
  where not it.is_blank() and it.char_count() <= 60, "Enter an answer of up to 60 characters."

pub type Reason = Text where it.char_count() <= 200, "Keep the reason to 200 characters."

pub data Answer { key id: Int, text: AnswerText }

pub type Answers = List<Answer>
  where 2 <= it.size <= max_answers and are_distinct(it), "Give 2 to 6 answers, all different."

pub fn are_distinct(answers: [Answer]) -> Bool {
  Set.of(answers.map(answer => answer.id)).size == answers.size
    and Set.of(answers.map(answer => unicode.name_key(answer.text))).size == answers.size
}

// Twins differ only in case or spacing, where any run of white space counts as one space. A saved
// question may have some, so `Answers` can't rule them out. This lets off the first `old_count`.
pub fn has_twins(answers: [Answer], old_count: Size = 0) -> Bool {
  any i in old_count..answers.size {
    any j in 0..i { twin_key(answers[i].text) == twin_key(answers[j].text) }
  }
}

fn twin_key(text: Str) -> Text { unicode.words(unicode.name_key(text)).join(" ") }

pub data Wording { text: QuestionText, answers: Answers }

// A question is "called off" if it has either of the last two, and both give its stakes back.
pub type Outcome =
  | open
  | settled(answer: Int)
  // The story broke one of its links, or gave an answer that wasn't offered. Its links are lifted.
  | contradicted
  // Its links still hold, so every ending still gives it an answer, though nobody knows which.
  | never_answered

// The old name has to stay here, since saved serials have it.
pub Outcome is Bytes<bytes.InStore>, Json { contradicted as "called_off" }

pub fn Outcome.is_called_off(self) -> Bool { self is :contradicted | :never_answered }

// Whether an ending may give the question any of its answers.
pub fn Outcome.is_undecided(self) -> Bool { self is :open | :never_answered }

// `cleared` has the ids of the answers that a chapter has cleared, and that none has brought back.
pub data Question {
  key id: Int,
  wording: Wording,
  outcome: Outcome = :open,
  cleared: List<Int> = [],
}

// One answer to one question, by their ids.
pub data Pick { question: Int, answer: Int }

// Answers that can't all be true.
pub data Link { key id: Int, picks: List<Pick>, reason: Reason = "" }

// What's kept of a `publishing.NewAnswer` once it's been published, after `chapter_count` chapters.
// Its endings are weighed as if `head_start` more points were promised on it, which may be fewer
// than none.
pub data PublishedNewAnswer { pick: Pick, head_start: Int, chapter_count: Int }

pub data Plot {
  questions: List<Question> = [],
  links: List<Link> = [],
  new_answers: List<PublishedNewAnswer> = [],
}

// The old name has to stay here, since saved serials have it.
pub Plot is Bytes<bytes.InStore>, Json { new_answers as "late_answers" }

pub fn Question.pick(self, answer: Answer) -> Pick { Pick { question: @id, answer: answer.id } }
pub fn Question.picks(self) -> List<Pick> { @wording.answers.map(answer => @pick(answer)) }

pub fn Plot.question(self, id: Int) -> read Question? {
  @questions.first_where(question => question.id == id)
}

pub fn Plot.open_questions(self) -> List<Question> {
  @questions.filter(question => question.outcome is :open)
}

pub fn Plot.outcome(self, question_id: Int) -> Outcome {
  claim if result is :open {
    (every question in @questions { question.id != question_id })
      or any question in @questions { question.id == question_id and question.outcome is :open }
  } else {
    any question in @questions { question.id == question_id and question.outcome == result }
  }

  @question(question_id)?.outcome else :open
}

pub fn Plot.is_undecided(self, question_id: Int) -> Bool {
  @questions.any(question => question.id == question_id and question.outcome.is_undecided())
}

// Whether the story has given this answer.
pub fn Plot.is_known(self, pick: Pick) -> Bool {
  @questions.any(it => it.id == pick.question and it.outcome == :settled(pick.answer))
}

pub fn Plot.is_cleared(self, pick: Pick) -> Bool {
  @questions.any(it => it.id == pick.question and it.cleared.has(pick.answer))
}

pub fn Plot.has_lifted(self, link: Link) -> Bool {
  link.picks.any(pick => @outcome(pick.question) is :contradicted)
}

pub spec fn Plot.offers(self, pick: Pick) -> Bool {
  any question in @questions {
    question.id == pick.question
      and any answer in question.wording.answers { answer.id == pick.answer }
  }
}

pub fn Plot.has(self, pick: Pick) -> Bool {
  claim if @has_distinct_ids() { result == @offers(pick) }

  @question(pick.question) is some(question) and question.picks().has(pick)
}

pub fn Plot.has_open(self, pick: Pick) -> Bool { @has(pick) and @outcome(pick.question) is :open }

pub fn Plot.question_text(self, pick: Pick) -> Text {
  @question(pick.question)?.wording.text else ""
}

pub fn Plot.answer_text(self, pick: Pick) -> Text {
  question = @question(pick.question) else return ""
  question.wording.answers.first_where(answer => answer.id == pick.answer)?.text else ""
}

pub fn Plot.quoted(self, pick: Pick) -> Text { "“{@question_text(pick)} {@answer_text(pick)}”" }

// Guesses, verdicts and charts name a question by its id.
pub fn Plot.has_distinct_ids(self) -> Bool {
  every i in 0..@questions.size {
    every j in 0..i { @questions[i].id != @questions[j].id }
  }
}

pub fn Plot.is_empty(self) -> Bool { @questions.is_empty() and @links.is_empty() }

pub fn Plot.picks(self) -> List<Pick> {
  claim every pick: Pick { result.has(pick) == @offers(pick) }

  @questions.flat_map(question => question.picks())
}

// Whether `later` has all of this plot's questions and links as they are, except that an open
// question may gain answers, clear them or close.
pub fn Plot.is_kept_by(self, later: Plot) -> Bool {
  @questions.size <= later.questions.size
    and (every i in 0..@questions.size { @questions[i].is_kept_by(later.questions[i]) })
    and @links.size <= later.links.size
    and later.links[..@links.size] == @links
    and @new_answers.size <= later.new_answers.size
    and later.new_answers[..@new_answers.size] == @new_answers
}

fn Question.is_kept_by(self, later: Question) -> Bool {
  if @outcome is not :open { return later == self }
  count = @wording.answers.size
  later.id == @id
    and later.wording.text == @wording.text
    and count <= later.wording.answers.size
    and later.wording.answers[..count] == @wording.answers
}

// Whether none of the answers that `later` adds to this plot is a twin of another.
pub fn Plot.gains_no_twin(self, later: Plot) -> Bool {
  every i in 0..later.questions.size {
    old_count = if i < @questions.size { @questions[i].wording.answers.size } else { 0 }
    not has_twins(later.questions[i].wording.answers, old_count: old_count)
  }
}

// Whether none of the links that `later` adds to this plot mentions a question that's called off.
pub fn Plot.gains_no_called_off_link(self, later: Plot) -> Bool {
  every i in @links.size..later.links.size {
    later.links[i].picks.all(pick => later.outcome(pick.question) is :open | :settled(_))
  }
}

// Whether `later` is this plot, except that the story never answers some of its open questions.
pub spec fn Plot.only_goes_unanswered(self, later: Plot) -> Bool {
  later.links == @links
    and later.new_answers == @new_answers
    and only_go_unanswered(@questions, later.questions)
}

pub spec fn only_go_unanswered(questions: [Question], later: [Question]) -> Bool {
  later.size == questions.size and every i, question in questions {
    later[i] == question
      or (question.outcome is :open
        and later[i] == Question { ..question, outcome: :never_answered })
  }
}
