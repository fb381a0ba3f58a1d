// Splits a plot into strands, which are the groups of questions that links tie together.
//
// Each strand ends in its own way, whatever the others do, so it can be worked out by itself. That
// keeps the work small when a serial has many questions that the story never answers.
part strand_proofs

import ./endings {
  Ending, allow, can_be_right, fits, hold_an_ending, is_possible, must_be_right, possible_endings,
}
import ./plot { Link, Pick, Plot, Question, only_go_unanswered }

// The ids of a strand's questions.
pub type Group = List<Int>

// Its endings answer its own questions, and the settled ones.
pub data Strand { questions: Group, endings: List<Ending> }

pub fn strands_of(plot: Plot) -> List<Strand> {
  claim are_strands(plot, result)

  groups(plot)
    .map(group => Strand { questions: group, endings: possible_endings(part(plot, group)) })
}

pub fn can_end(plot: Plot) -> Bool {
  claim result == any ending: Ending { is_possible(plot, ending) }

  strands = strands_of(plot)
  proof ends_if_each_does(plot, strands)
  all_end(strands)
}

pub fn all_end(strands: [Strand]) -> Bool { strands.all(strand => not strand.endings.is_empty()) }

// The answers that haven't been ruled out, in the questions' order.
pub fn possible_answers(plot: Plot) -> List<Pick> {
  claim every pick: Pick { result.has(pick) == can_be_right(plot, pick) }

  strands = strands_of(plot)
  proof ends_if_each_does(plot, strands)
  if not all_end(strands) { return [] }
  prove every strand in strands {
    every pick: Pick {
      if strand.questions.has(pick.question) {
        allow(strand.endings, pick) == can_be_right(plot, pick)
      }
    }
  } by {
    decides_its_own_answers(plot, strands, strand, pick)
  }

  plot.picks().filter(pick => {
    strands.any(strand => strand.questions.has(pick.question) and allow(strand.endings, pick))
  })
}

// The answers that every ending has, in the questions' order.
pub fn certain_answers(plot: Plot) -> List<Pick> {
  claim every pick: Pick { result.has(pick) == must_be_right(plot, pick) }

  strands = strands_of(plot)
  proof ends_if_each_does(plot, strands)
  if not all_end(strands) { return [] }
  prove every strand in strands {
    every pick: Pick {
      if strand.questions.has(pick.question) {
        strand.endings.all(ending => ending.has(pick)) == must_be_right(plot, pick)
      }
    }
  } by {
    decides_its_own_answers(plot, strands, strand, pick)
  }

  plot.picks().filter(pick => {
    strands.any(
      strand => strand.questions.has(pick.question)
        and strand.endings.all(ending => ending.has(pick))
    )
  })
}

// The open questions, and those that are never answered but that links tie to an open one, directly
// or through others like them.
pub fn questions_in_play(plot: Plot) -> List<Question> {
  open = plot.open_questions().map(question => question.id)
  ids = groups(plot).filter(group => overlaps(group, open)).flat_map(group => group)
  plot.questions.filter(question => ids.has(question.id))
}

// The links that could still be broken, and that bear on an open question.
pub fn links_in_play(plot: Plot) -> List<Link> {
  ids = questions_in_play(plot).map(question => question.id)
  plot.links.filter(link => overlaps(tied_by(plot, link), ids))
}

// A link may mention a settled question, so every part has those.
fn part(plot: Plot, group: Group) -> Plot {
  Plot {
    questions: plot.questions.filter(it => it.outcome is :settled(_) or group.has(it.id)),
    links: plot.links,
  }
}

fn groups(plot: Plot) -> List<Group> {
  claim not result.is_empty() and cover(result, plot) and are_apart(result)
  claim every link in plot.links { keep_whole(result, plot, link) }

  tied_up(untied(plot), plot.links.map(link => tied_by(plot, link)))
}

// Each undecided question starts in a group of its own. No link ties the rest, which share one.
fn untied(plot: Plot) -> List<Group> {
  claim not result.is_empty() and cover(result, plot) and are_apart(result)

  ids = plot.questions.map(question => question.id)
  decided = ids.filter(id => not plot.is_undecided(id))
  [decided] + ids.filter(id => plot.is_undecided(id)).map(id => [id])
}

// The questions whose answers would decide whether this link is broken, or none if it can't be.
fn tied_by(plot: Plot, link: Link) -> List<Int> {
  unknown = link.picks.filter(pick => not plot.is_known(pick)).map(pick => pick.question)
  if unknown.all(id => plot.is_undecided(id)) { unknown } else { [] }
}

fn tied_up(start: [Group], ties: [List<Int>]) -> List<Group> {
  claim regroups(start, result)
  claim every tied in ties { keep_together(result, tied) }

  var found: List<Group> = start
  for tied in ties { found = merged(found, tied) }
  found
}

// Makes one group of all those that have any of these questions.
fn merged(apart: [Group], tied: [Int]) -> List<Group> {
  claim regroups(apart, result) and keep_together(result, tied)
  claim every one: Int, other: Int {
    if are_together(apart, one, other) { are_together(result, one, other) }
  }

  touched = apart.filter(group => overlaps(group, tied))
  if touched.is_empty() { return apart }
  joined = touched.flat_map(group => group)
  rest = apart.filter(group => not overlaps(group, tied))
  proof merging_regroups(apart, tied, rest, joined)
  rest + [joined]
}

fn overlaps(group: Group, ids: [Int]) -> Bool { group.any(id => ids.has(id)) }
