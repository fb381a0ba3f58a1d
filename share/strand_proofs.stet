// Proves that working out each strand by itself gives the same answers as the whole plot would.
part of strands

// ## What makes them strands

pub spec fn are_strands(plot: Plot, strands: [Strand]) -> Bool {
  not strands.is_empty()
    and (every question in plot.questions {
      any strand in strands { strand.questions.has(question.id) }
    })
    and (every strand in strands {
      every other in strands {
        if overlaps(strand.questions, other.questions) { strand == other }
      }
    })
    and every strand in strands { is_strand(plot, strand) }
}

// No link reaches out of it, and its endings are just those that its part of the plot allows.
pub spec fn is_strand(plot: Plot, strand: Strand) -> Bool {
  (every link in plot.links { keep_whole([strand.questions], plot, link) })
    and every ending: Ending {
      strand.endings.has(ending) == is_possible(part(plot, strand.questions), ending)
    }
}

spec fn is_in(found: [Group], id: Int) -> Bool {
  any group in found { group.has(id) }
}

spec fn cover(found: [Group], plot: Plot) -> Bool {
  every question in plot.questions { is_in(found, question.id) }
}

spec fn are_apart(found: [Group]) -> Bool {
  every group in found {
    every other in found {
      if overlaps(group, other) { group == other }
    }
  }
}

spec fn are_together(found: [Group], one: Int, other: Int) -> Bool {
  every group in found { group.has(one) == group.has(other) }
}

spec fn keep_together(found: [Group], tied: [Int]) -> Bool {
  every one in tied {
    every other in tied {
      if is_in(found, one) and is_in(found, other) { are_together(found, one, other) }
    }
  }
}

spec fn regroups(before: [Group], after: [Group]) -> Bool {
  (if not before.is_empty() { not after.is_empty() })
    and (if are_apart(before) { are_apart(after) })
    and every id: Int { is_in(after, id) == is_in(before, id) }
}

// If the link can still be broken, no group has only some of the questions that would break it.
spec fn keep_whole(found: [Group], plot: Plot, link: Link) -> Bool {
  if every pick in link.picks { plot.is_known(pick) or plot.is_undecided(pick.question) } {
    every one in link.picks {
      every other in link.picks {
        plot.is_known(one)
          or plot.is_known(other)
          or are_together(found, one.question, other.question)
      }
    }
  }
}

proof fn merging_regroups(apart: [Group], tied: [Int], rest: [Group], joined: Group) {
  require every group: Group {
    rest.has(group) == (apart.has(group) and not overlaps(group, tied))
  }

  require every id: Int {
    joined.has(id) == any group in apart { overlaps(group, tied) and group.has(id) }
  }

  spec all = rest + [joined]
  claim regroups(apart, all) and keep_together(all, tied)
  claim every one: Int, other: Int {
    if are_together(apart, one, other) { are_together(all, one, other) }
  }

  prove all.has(joined) and every group in rest {
    all.has(group) and apart.has(group) and not overlaps(group, tied)
  }
}

// ## From the whole to a strand, and back

// What any ending of the plot, or of a part of it, says about each answer.
proof fn follows_the_story(plot: Plot, ending: Ending) {
  require is_possible(plot, ending)
  claim hold_an_ending(plot, ending)
  claim every pick: Pick {
    if plot.is_known(pick) { ending.has(pick) }
  }

  claim every pick in ending { plot.is_known(pick) or plot.is_undecided(pick.question) }
  claim every pick in ending {
    any question in plot.questions {
      question.outcome is not :contradicted and fits(question, pick)
    }
  }
}

proof fn keeps_to_its_strand(plot: Plot, strand: Strand, own: Ending) {
  require is_strand(plot, strand), strand.endings.has(own)
  claim every pick: Pick {
    if plot.is_known(pick) { own.has(pick) }
  }

  claim every pick in own {
    plot.is_known(pick)
      or (plot.is_undecided(pick.question) and strand.questions.has(pick.question))
  }

  claim every pick in own {
    any question in plot.questions {
      question.outcome is not :contradicted and fits(question, pick)
    }
  }

  claim every question in plot.questions {
    if strand.questions.has(question.id) and question.outcome is not :contradicted {
      any pick in own { fits(question, pick) }
    }
  }

  claim every link in plot.links {
    any pick in link.picks { not own.has(pick) }
  }

  follows_the_story(part(plot, strand.questions), own)
}

// Any ending of the whole has one of the strand's in it.
pub proof fn narrow(plot: Plot, strand: Strand, whole: Ending, wanted: Pick) {
  require is_strand(plot, strand), is_possible(plot, whole)
  claim any own in strand.endings {
    (every pick in own { whole.has(pick) })
      and if whole.has(wanted) and strand.questions.has(wanted.question) { own.has(wanted) }
  }

  follows_the_story(plot, whole)
  endings.choose_an_ending(part(plot, strand.questions), whole, wanted)
}

// In any ending of the whole, a strand can end in another of its ways, and the rest can stay.
pub proof fn swap(plot: Plot, strand: Strand, own: Ending, whole: Ending, wanted: Pick) {
  require is_strand(plot, strand), strand.endings.has(own), is_possible(plot, whole)
  claim any swapped: Ending {
    is_possible(plot, swapped)
      and (if own.has(wanted) { swapped.has(wanted) })
      and every pick in swapped {
        if strand.questions.has(pick.question) { own.has(pick) } else { whole.has(pick) }
      }
  }

  follows_the_story(plot, whole)
  keeps_to_its_strand(plot, strand, own)
  spec picks = own + whole.filter(pick => not strand.questions.has(pick.question))
  prove every pick: Pick {
    picks.has(pick)
      == (own.has(pick) or (whole.has(pick) and not strand.questions.has(pick.question)))
  }

  prove every link in plot.links {
    any pick in link.picks { not picks.has(pick) }
  }

  prove hold_an_ending(plot, picks)
  endings.choose_an_ending(plot, picks, wanted)
}

pub proof fn ends_if_each_does(plot: Plot, strands: [Strand]) {
  require are_strands(plot, strands)
  claim all_end(strands) == any ending: Ending { is_possible(plot, ending) }

  spec unused = Pick { question: 0, answer: 0 }
  prove every strand in strands {
    every ending: Ending {
      if is_possible(plot, ending) { not strand.endings.is_empty() }
    }
  } by {
    narrow(plot, strand, ending, unused)
  }

  if all_end(strands) {
    first_endings_agree(plot, strands)
    endings.choose_an_ending(plot, strands.flat_map(strand => strand.endings[0]), unused)
  }
}

proof fn first_endings_agree(plot: Plot, strands: [Strand]) {
  require are_strands(plot, strands), all_end(strands)

  spec picks = strands.flat_map(strand => strand.endings[0])
  claim hold_an_ending(plot, picks)

  prove every question in plot.questions {
    question.outcome is :contradicted or any pick in picks { fits(question, pick) }
  } by {
    if strands.first_where(it => it.questions.has(question.id)) is some(strand) {
      keeps_to_its_strand(plot, strand, strand.endings[0])
    }
  }

  prove every link in plot.links {
    any pick in link.picks { not picks.has(pick) }
  } by {
    no_link_spans_strands(plot, strands, link)
  }
}

proof fn in_one_strand(plot: Plot, strands: [Strand], one: Strand, other: Strand, id: Int) {
  require are_strands(plot, strands), strands.has(one), strands.has(other)
  claim if one.questions.has(id) and other.questions.has(id) { one == other }
}

proof fn no_link_spans_strands(plot: Plot, strands: [Strand], link: Link) {
  require are_strands(plot, strands), all_end(strands), plot.links.has(link)
  claim any pick in link.picks {
    every strand in strands { not strand.endings[0].has(pick) }
  }

  prove every strand in strands {
    (every pick: Pick {
      if plot.is_known(pick) { strand.endings[0].has(pick) }
    })
      and (every pick in strand.endings[0] {
        plot.is_known(pick)
          or (plot.is_undecided(pick.question) and strand.questions.has(pick.question))
      })
      and any pick in link.picks { not strand.endings[0].has(pick) }
  } by {
    keeps_to_its_strand(plot, strand, strand.endings[0])
  }

  // If the strands broke it between them, the one that has any unknown answer would have them all.
  if every pick in link.picks {
    any strand in strands { strand.endings[0].has(pick) }
  } {
    prove every pick in link.picks { plot.is_known(pick) or plot.is_undecided(pick.question) }
    prove any pick in link.picks { not strands[0].endings[0].has(pick) }
    if link.picks.first_where(pick => not plot.is_known(pick)) is some(unknown)
        and strands.first_where(it => it.endings[0].has(unknown)) is some(home) {
      prove keep_whole([home.questions], plot, link)
      prove every pick in link.picks { plot.is_known(pick) or home.questions.has(pick.question) }
      prove every pick in link.picks {
        every strand in strands {
          if strand.endings[0].has(pick) and not plot.is_known(pick) { strand == home }
        }
      } by {
        in_one_strand(plot, strands, strand, home, pick.question)
      }

      prove every pick in link.picks { home.endings[0].has(pick) }
    }
  }
}

pub proof fn decides_its_own_answers(plot: Plot, strands: [Strand], strand: Strand, answer: Pick) {
  require are_strands(plot, strands), all_end(strands)
  require strands.has(strand), strand.questions.has(answer.question)
  claim allow(strand.endings, answer) == can_be_right(plot, answer)
  claim (every own in strand.endings { own.has(answer) }) == every whole: Ending {
    if is_possible(plot, whole) { whole.has(answer) }
  }

  ends_if_each_does(plot, strands)
  prove every whole: Ending {
    if is_possible(plot, whole) {
      (any own in strand.endings { own.has(answer) == whole.has(answer) })
    }
  } by {
    narrow(plot, strand, whole, answer)
  }

  prove every own in strand.endings {
    every whole: Ending {
      if is_possible(plot, whole) {
        any swapped: Ending {
          is_possible(plot, swapped) and swapped.has(answer) == own.has(answer)
        }
      }
    }
  } by {
    swap(plot, strand, own, whole, answer)
  }
}

// An answer that's possible only requires one in another strand if that one is certain anyway.
pub proof fn requirements_stay_in_a_strand(
  plot: Plot,
  strand: Strand,
  answer: Pick,
  required: Pick,
) {
  require is_strand(plot, strand), can_be_right(plot, answer), allow(strand.endings, answer)
  require every whole: Ending {
    if is_possible(plot, whole) and whole.has(answer) { whole.has(required) }
  }

  claim if strand.questions.has(required.question) {
    every own in strand.endings {
      if own.has(answer) { own.has(required) }
    }
  } else {
    every whole: Ending {
      if is_possible(plot, whole) { whole.has(required) }
    }
  }

  prove every own in strand.endings {
    every whole: Ending {
      if is_possible(plot, whole) and own.has(answer) {
        if strand.questions.has(required.question) {
          own.has(required)
        } else {
          whole.has(required)
        }
      }
    }
  } by {
    swap(plot, strand, own, whole, answer)
  }
}

// ## A question that's never answered

pub proof fn unanswered_is_like_open(plot: Plot, later: Plot) {
  require plot.only_goes_unanswered(later)
  claim identical(strands_of(later), strands_of(plot))

  prove every id: Int { later.is_undecided(id) == plot.is_undecided(id) }
  prove every pick: Pick { later.is_known(pick) == plot.is_known(pick) }
  prove identical(untied(later), untied(plot))
  prove every link in plot.links { identical(tied_by(later, link), tied_by(plot, link)) } by {
    prove identical(
      link.picks.filter(pick => not later.is_known(pick)),
      link.picks.filter(pick => not plot.is_known(pick)),
    )
  }

  prove identical(
    later.links.map(link => tied_by(later, link)),
    plot.links.map(link => tied_by(plot, link)),
  )
  prove identical(groups(later), groups(plot))
  prove every group in groups(plot) {
    identical(possible_endings(part(later, group)), possible_endings(part(plot, group)))
  } by {
    same_part(plot.questions, later.questions, group)
    endings.unanswered_is_like_open(part(plot, group), part(later, group))
  }
}

proof fn same_part(questions: [Question], later: [Question], group: Group) {
  require only_go_unanswered(questions, later)
  claim only_go_unanswered(
    questions.filter(it => it.outcome is :settled(_) or group.has(it.id)),
    later.filter(it => it.outcome is :settled(_) or group.has(it.id)),
  )

  if questions.size > 0 {
    same_part(questions[..questions.size - 1], later[..later.size - 1], group)
  }
}
