// A draft is a Plot too. It has the questions and links that will be added to the published ones.
import ./endings { Ending, can_be_right, is_possible }
import ./plot { Pick, Plot }
import ./strands { can_end, possible_answers, questions_in_play }

// Pricing goes through every ending of each strand, so these keep it quick. A strand that's no
// longer in play was within the limit while it was, and no link can add to it.
pub const max_endings = 2_000
pub const max_questions = 40
pub const max_links = 80

pub fn combined(take published: Plot, draft: Plot) -> Plot {
  Plot { questions: published.questions + draft.questions, links: published.links + draft.links }
}

// Says why this plot is too large to price, if it is.
pub fn size_problem(plot: Plot) -> Text? {
  if plot.questions.size > max_questions {
    return "A serial can have up to {max_questions} questions."
  }

  if plot.links.size > max_links { return "A serial can have up to {max_links} links." }

  var count = 1
  for question in questions_in_play(plot) {
    count = min(count * question.wording.answers.size, max_endings + 1)
  }

  if count <= max_endings { return none }
  "That would make over {max_endings.with_commas()} combinations of answers. Offer fewer, or settle a question first."
}

// Says why these answers can't be linked, if they can't.
pub fn link_problem(plot: Plot, picks: [Pick]) -> Text? {
  if picks.size < 2 or Set.of(picks.map(pick => pick.question)).size != picks.size {
    return "Choose one answer to each of two or more questions."
  }

  if not picks.all(pick => plot.has_open(pick)) {
    return "One of those answers has been removed or settled."
  }

  if plot.links.any(link => link.picks.all(pick => picks.has(pick))) {
    return "That's already marked as impossible."
  }

  none
}

// The answers that were possible, and that `now` rules out.
pub fn lost_answers(was: Plot, now: Plot) -> List<Pick> {
  claim every pick: Pick {
    result.has(pick) == (can_be_right(was, pick) and not can_be_right(now, pick))
  }

  left = possible_answers(now)
  possible_answers(was).filter(pick => not left.has(pick))
}

// Says why this draft can't be published, if it can't.
pub fn draft_problem(published: Plot, draft: Plot) -> Text? {
  spec joined = combined(published, draft)
  claim (result is none)
    == (not draft.is_empty()
      and (every link in draft.links {
        every pick in link.picks { published.outcome(pick.question) is not :never_answered }
      })
      and (any ending: Ending { is_possible(joined, ending) })
      and every pick: Pick {
        if can_be_right(published, pick) or draft.offers(pick) { can_be_right(joined, pick) }
      })

  if draft.is_empty() { return "There's nothing in the draft to publish." }

  // A link may have been drafted while its question was still open.
  linked = draft.links.flat_map(link => link.picks)
  if linked.first_where(pick => published.outcome(pick.question) is :never_answered) is some(late) {
    return "The story never answers “{published.question_text(late)}”, so no new link can mention it. Remove any that do."
  }

  whole = combined(published, draft)
  if not can_end(whole) {
    return "These links leave no possible ending. Remove one of them."
  }

  if lost_answers(published, whole).first() is some(lost) {
    return "These links would rule out {whole.quoted(lost)}, which readers may have backed. Remove one of them."
  }

  possible = possible_answers(whole)
  if draft.picks().first_where(pick => not possible.has(pick)) is some(hopeless) {
    return "{whole.quoted(hopeless)} could never be right. Remove that answer, or one of its links."
  }

  none
}
