// A draft is a Plot too. It has the questions and links that will be added to the published ones.
import ./plot { Pick, Plot }

// Pricing goes through every ending, so these keep it quick.
pub const max_endings = 2_000
pub const max_questions = 40
pub const max_links = 80

pub fn combined(published: Plot, draft: Plot) -> Plot {
  Plot { questions: published.questions + draft.questions, links: published.links + draft.links }
}

// Says why this plot is too large to price, if it is.
pub fn size_problem(plot: Plot) -> Text? {
  if plot.questions.size > max_questions {
    return "A serial can have up to {max_questions} questions."
  }

  if plot.links.size > max_links { return "A serial can have up to {max_links} links." }

  var count = 1
  for question in plot.open_questions() {
    count = min(count * question.wording.answers.size, max_endings + 1)
  }

  if count <= max_endings { return none }
  "That would make over {max_endings.with_commas()} combinations of answers. Offer fewer, or settle a question first."
}

// Says why these answers can't be linked, if they can't.
pub fn link_problem(plot: Plot, picks: [Pick]) -> Text? {
  if picks.size < 2 or Set.of(picks.map(pick => pick.question)).size != picks.size {
    return "Choose one answer to each of two or more questions."
  }

  if not picks.all(pick => plot.has(pick) and plot.outcome(pick.question) is :open) {
    return "One of those answers has been removed or settled."
  }

  if plot.links.any(link => link.picks.all(pick => picks.has(pick))) {
    return "That's already marked as impossible."
  }

  none
}
