// What a draft adds to the published plot, and whether it may.
import ./endings { Ending, can_be_right, is_possible }
import ./figures { Figures }
import ./odds { Odds, Promised }
import ./plot {
  Answer, Answers, Link, Pick, Plot, PublishedNewAnswer, Question, has_twins, max_answers,
}
import ./strands { can_end, possible_answers, questions_in_play }

// Pricing goes through every ending of each strand, so these keep it quick. A strand that's no
// longer in play was within the limit while it was, and no link can add to it.
pub const max_endings = 2_000
pub const max_questions = 40
pub const max_links = 80

// One more answer to a question that's already published, while it's in the draft. It then becomes
// a `PublishedNewAnswer`. src/new_answers.tests has its scenes.
pub data NewAnswer { question: Int, answer: Answer }

pub fn NewAnswer.pick(self) -> Pick { Pick { question: @question, answer: @answer.id } }

// What's in a draft.
pub data Additions {
  questions: List<Question> = [],
  links: List<Link> = [],
  new_answer: NewAnswer? = none,
}

pub fn Additions.is_empty(self) -> Bool {
  @questions.is_empty() and @links.is_empty() and @new_answer is none
}

pub spec fn Additions.offers(self, pick: Pick) -> Bool {
  Plot { questions: @questions }.offers(pick) or (@new_answer is some(new) and new.pick() == pick)
}

fn Additions.picks(self) -> List<Pick> {
  claim every pick: Pick { result.has(pick) == @offers(pick) }

  var picks = Plot { questions: @questions }.picks()
  if @new_answer is some(new) { picks.push(new.pick()) }
  picks
}

pub fn combined(published: Plot, draft: Additions) -> Plot {
  Plot {
    questions: with_answer(published.questions, draft.new_answer) + draft.questions,
    links: published.links + draft.links,
    new_answers: published.new_answers,
  }
}

// An answer that doesn't fit is left out, and `answer_problem` says why. One whose question has
// closed is kept, so that the editor can still see its links.
fn with_answer(take questions: List<Question>, new_answer: NewAnswer?) -> List<Question> {
  if new_answer is some(new)
      and questions.find_where(question => question.id == new.question) is some(at)
      and Answers.of(questions[at].wording.answers + [new.answer]) is some(answers) {
    questions[at].wording.answers = answers
  }

  questions
}

// The plot that readers get, if the draft is published now.
pub fn as_published(
  published: Plot,
  draft: Additions,
  promised: Promised,
  chapter_count: Int,
) -> Plot {
  spec joined = combined(published, draft)
  claim result.questions == joined.questions and result.links == joined.links
  claim result.questions.size == published.questions.size + draft.questions.size
  claim result.questions[published.questions.size..] == draft.questions
  claim every i, question in published.questions {
    later = result.questions[i]
    later.id == question.id
      and later.outcome == question.outcome
      and later.cleared == question.cleared
  }

  spec fits = if draft.new_answer is some(new) { can_be_added(published, new) } else { true }
  claim if fits { published.is_kept_by(result) }
  claim if fits and published.has_distinct_ids() { adds_just(published, draft, result) }

  var whole = combined(published, draft)
  if draft.new_answer is some(new) {
    head_start = odds.even_head_start(whole, promised, new.pick())
    whole.new_answers.push(PublishedNewAnswer { pick: new.pick(), head_start, chapter_count })
  }

  whole
}

// An answer's figure before and after a draft is published.
pub data Shift { key pick: Pick, was: Text, now: Text }

// The published answers whose figures would change if the plot became `later`.
pub fn shifts(published: Plot, later: Plot, promised: Promised) -> List<Shift> {
  spec was = Figures(published, Odds(published, promised))
  spec now = Figures(later, Odds(later, promised))
  claim every shift in result {
    published.offers(shift.pick)
      and shift.was == was.of(shift.pick).text()
      and shift.now == now.of(shift.pick).text()
      and shift.was != shift.now
  }

  claim every pick in published.picks() {
    was.of(pick).text() == now.of(pick).text() or any shift in result { shift.pick == pick }
  }

  before = Figures(published, Odds(published, promised))
  after = Figures(later, Odds(later, promised))
  published.picks()
    .map(pick => Shift { pick, was: before.of(pick).text(), now: after.of(pick).text() })
    .filter(shift => shift.was != shift.now)
}

pub spec fn can_be_added(published: Plot, new: NewAnswer) -> Bool {
  published.question(new.question) is some(question)
    and question.outcome is :open
    and question.wording.answers.size < 6
    and plot.are_distinct(question.wording.answers + [new.answer])
    and is_no_twin(new.answer, question.wording.answers)
}

// These two are opaque, or the proofs about publishing would lose their way in Unicode.
spec fn is_no_twin(new: Answer, answers: List<Answer>) -> Bool {
  opaque
  not has_twins(answers + [new], old_count: answers.size)
}

spec fn have_no_twins(questions: [Question]) -> Bool {
  opaque
  every question in questions { not has_twins(question.wording.answers) }
}

// Says why this answer can't be added, if it can't.
pub fn answer_problem(published: Plot, new: NewAnswer) -> Text? {
  claim (result is none) == can_be_added(published, new)

  question = published.question(new.question) else return "Choose a question that's been published."
  if question.outcome is not :open {
    return "“{question.wording.text}” is no longer open, so it can't have a new answer."
  }

  if question.wording.answers.size == max_answers {
    return "A question can have up to {max_answers} answers, counting any that are cleared."
  }

  answers = question.wording.answers + [new.answer]
  if Answers.of(answers) is none or has_twins(answers, old_count: question.wording.answers.size) {
    return "That question already has this answer."
  }

  none
}

// Whether each published question is as it was, but for the new answer at the end of its own.
pub spec fn adds_just(published: Plot, draft: Additions, later: Plot) -> Bool {
  every i, was in published.questions {
    now = later.questions[i]
    if draft.new_answer is some(new) and new.question == was.id {
      now.wording.text == was.wording.text
        and now.wording.answers == was.wording.answers + [new.answer]
        and now == Question { ..was, wording: now.wording }
    } else {
      now == was
    }
  }
}

// Says why this plot is too large to price, if it is.
pub fn size_problem(plot: Plot) -> Text? {
  if plot.questions.size > max_questions {
    return "A serial can have up to {max_questions} questions."
  }

  if plot.links.size > max_links { return "A serial can have up to {max_links} links." }

  var count = 1
  for question in questions_in_play(plot) {
    count = min(count * question.wording.answers.size, max_endings + 1)
  }

  if count <= max_endings { return none }
  "That would make over {max_endings.with_commas()} combinations of answers. Offer fewer, or settle a question first."
}

// Says why these answers can't be linked, if they can't.
pub fn link_problem(plot: Plot, picks: [Pick]) -> Text? {
  if picks.size < 2 or Set.of(picks.map(pick => pick.question)).size != picks.size {
    return "Choose one answer to each of two or more questions."
  }

  if not picks.all(pick => plot.has_open(pick)) {
    return "One of those answers has been removed or settled."
  }

  if plot.links.any(link => link.picks.all(pick => picks.has(pick))) {
    return "That's already marked as impossible."
  }

  none
}

// The answers that were possible, and that `now` rules out.
pub fn lost_answers(was: Plot, now: Plot) -> List<Pick> {
  claim every pick: Pick {
    result.has(pick) == (can_be_right(was, pick) and not can_be_right(now, pick))
  }

  left = possible_answers(now)
  possible_answers(was).filter(pick => not left.has(pick))
}

// Says why this draft can't be published, if it can't.
pub fn draft_problem(published: Plot, draft: Additions) -> Text? {
  spec joined = combined(published, draft)
  claim (result is none)
    == (not draft.is_empty()
      and (if draft.new_answer is some(new) { can_be_added(published, new) })
      and have_no_twins(draft.questions)
      and avoid_called_off(joined, draft.links)
      and (any ending: Ending { is_possible(joined, ending) })
      and every pick: Pick {
        if can_be_right(published, pick) or draft.offers(pick) { can_be_right(joined, pick) }
      })

  if draft.is_empty() { return "There's nothing in the draft to publish." }

  if draft.new_answer is some(new) and answer_problem(published, new) is some(problem) {
    return "{problem} Remove “{new.answer.text}” from the draft."
  }

  // A saved draft may have twins, although no more can be drafted.
  if draft.questions.first_where(it => has_twins(it.wording.answers)) is some(twinned) {
    return "“{twinned.wording.text}” has the same answer twice. Reword or remove one of them."
  }

  whole = combined(published, draft)
  if called_off_problem(whole, draft.links) is some(problem) { return problem }
  if not can_end(whole) {
    return "These links leave no possible ending. Remove one of them."
  }

  if lost_answers(published, whole).first() is some(lost) {
    return "These links would rule out {whole.quoted(lost)}, which readers may have backed. Remove one of them."
  }

  possible = possible_answers(whole)
  if draft.picks().first_where(pick => not possible.has(pick)) is some(hopeless) {
    return "{whole.quoted(hopeless)} could never be right. Remove that answer, or one of its links."
  }

  none
}

spec fn avoid_called_off(plot: Plot, links: [Link]) -> Bool {
  every link in links {
    every pick in link.picks { plot.outcome(pick.question) is :open | :settled(_) }
  }
}

// No new link may mention a question that's been called off, for either reason. One may have been
// drafted while its question was still open. If there are several, one that's never answered is
// named first.
fn called_off_problem(plot: Plot, links: [Link]) -> Text? {
  claim (result is none) == avoid_called_off(plot, links)

  barred =
    links.flat_map(link => link.picks).filter(pick => plot.outcome(pick.question).is_called_off())
  first = try barred.first()
  advice = "so no new link can mention it. Remove any that do."
  if barred.first_where(pick => plot.outcome(pick.question) is :never_answered) is some(pick) {
    return "The story never answers “{plot.question_text(pick)}”, {advice}"
  }

  "“{plot.question_text(first)}” has been called off, {advice}"
}

// `later` is the plot as published.
pub proof fn adds_no_twin(published: Plot, draft: Additions, later: Plot) {
  require if draft.new_answer is some(new) { can_be_added(published, new) }
  require have_no_twins(draft.questions)
  require later.questions == combined(published, draft).questions
  claim published.gains_no_twin(later)

  prove every i in published.questions.size..later.questions.size {
    not has_twins(later.questions[i].wording.answers)
  }

  prove every i, was in published.questions {
    not has_twins(later.questions[i].wording.answers, old_count: was.wording.answers.size)
  }
}
