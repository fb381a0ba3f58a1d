// Proves that the prices keep to the plot's logic, however the readers bet.
part of odds

// One answer requires another if the story can't end with the first and without the second.
pub spec fn requires(plot: Plot, answer: Pick, required: Pick) -> Bool {
  every ending: Ending {
    if is_possible(plot, ending) and ending.has(answer) { ending.has(required) }
  }
}

// figures.stet proves the same of what's shown.
pub proof fn prices_keep_order(plot: Plot, promised: Promised, answer: Pick, required: Pick) {
  require requires(plot, answer, required)
  claim Odds(plot, promised).price(answer) <= Odds(plot, promised).price(required)

  only_logic_gives_certainty(plot, promised, answer)
  only_logic_gives_certainty(plot, promised, required)
  spec found = strands_of(plot)
  if can_be_right(plot, answer)
      and found.first_where(it => it.questions.has(answer.question)) is some(strand) {
    strands.ends_if_each_does(plot, found)
    strands.decides_its_own_answers(plot, found, strand, answer)
    strands.requirements_stay_in_a_strand(plot, strand, answer, required)
    if strand.questions.has(required.question) {
      priced_by_its_strand(plot, promised, strand, answer)
      priced_by_its_strand(plot, promised, strand, required)
      market_keeps_order(market_of(plot, promised, strand), answer, required)
    }
  }
}

// `required_by` misses no requirement that rounding could break.
pub proof fn requirements_are_found(plot: Plot, promised: Promised, answer: Pick, required: Pick) {
  require requires(plot, answer, required)

  spec odds = Odds(plot, promised)
  claim if odds.price(answer) > 0 and odds.price(required) < certain {
    odds.required_by(answer).has(required) and every group in odds.groups() {
      group.has(answer.question) == group.has(required.question)
    }
  }

  only_logic_gives_certainty(plot, promised, answer)
  only_logic_gives_certainty(plot, promised, required)
  spec found = strands_of(plot)
  if can_be_right(plot, answer)
      and found.first_where(it => it.questions.has(answer.question)) is some(strand) {
    strands.ends_if_each_does(plot, found)
    strands.decides_its_own_answers(plot, found, strand, answer)
    strands.requirements_stay_in_a_strand(plot, strand, answer, required)
    spec market = market_of(plot, promised, strand)
    prove odds.market_for(answer) == market
    prove every ending: Ending {
      strand.endings.has(ending) == any it in market.endings { it.ending == ending }
    }

    if strand.questions.has(required.question) {
      prove any it in market.endings { it.ending.has(answer) }
      prove market.required_by(answer).has(required)
    }
  }
}

proof fn market_keeps_order(market: Market, answer: Pick, required: Pick) {
  require every it in market.endings {
    if it.ending.has(answer) { it.ending.has(required) }
  }

  claim market.price(answer) <= market.price(required)

  // Every ending that adds to the answer's weight adds to the other's too.
  prove market.weight_of(answer) <= market.weight_of(required)

  share_keeps_order(market.weight_of(answer), market.weight_of(required), market.total_weight())
}

spec fn market_of(plot: Plot, promised: Promised, strand: Strand) -> Market {
  Market(strand, with_head_starts(promised, plot.new_answers))
}

proof fn priced_by_its_strand(plot: Plot, promised: Promised, strand: Strand, answer: Pick) {
  require all_end(strands_of(plot)),
    strands_of(plot).has(strand),
    strand.questions.has(answer.question)
  claim Odds(plot, promised).price(answer) == market_of(plot, promised, strand).price(answer)
}

// That includes the prices of its own answers, which its chart goes on following.
pub proof fn going_unanswered_moves_no_price(
  plot: Plot,
  later: Plot,
  promised: Promised,
  answer: Pick,
) {
  require plot.only_goes_unanswered(later)
  claim Odds(later, promised).price(answer) == Odds(plot, promised).price(answer)

  strands.unanswered_is_like_open(plot, later)
}

proof fn share_keeps_order(less: Int, more: Int, whole: Int) {
  require less <= more
  claim share(less, whole) <= share(more, whole)
}

// However the readers bet, a possible answer is never priced as impossible, or a doubtful one as
// certain.
pub proof fn only_logic_gives_certainty(plot: Plot, promised: Promised, answer: Pick) {
  spec price = Odds(plot, promised).price(answer)
  spec can_be_wrong = any ending: Ending { is_possible(plot, ending) and not ending.has(answer) }
  claim (price > 0) == can_be_right(plot, answer)
  claim (price == certain) == (can_be_right(plot, answer) and not can_be_wrong)

  spec found = strands_of(plot)
  strands.ends_if_each_does(plot, found)
  if all_end(found) and found.first_where(it => it.questions.has(answer.question)) is some(strand) {
    // Every possible ending has some weight, and no other has any.
    spec market = market_of(plot, promised, strand)
    prove every ending: Ending {
      strand.endings.has(ending) == any it in market.endings { it.ending == ending }
    }

    priced_by_its_strand(plot, promised, strand, answer)
    weight_is_all_or_nothing(market, answer)
    strands.decides_its_own_answers(plot, found, strand, answer)
  } else {
    prove every ending: Ending {
      if is_possible(plot, ending) { not ending.has(answer) }
    } by {
      endings.has_only_offered_answers(plot, ending)
    }
  }
}

pub proof fn settling_gives_certainty(
  plot: Plot,
  promised: Promised,
  question: Question,
  truth: Int,
  answer: Int,
) {
  require plot.has_distinct_ids(), can_end(plot)
  require plot.questions.has(question), question.outcome == :settled(truth)

  spec pick = Pick { question: question.id, answer }
  claim Odds(plot, promised).price(pick) == if answer == truth { certain } else { 0 }

  prove every ending: Ending {
    if is_possible(plot, ending) { ending.has(pick) == (answer == truth) }
  }

  proof only_logic_gives_certainty(plot, promised, pick)
}

// `guessing.place` takes no guess at that price.
pub proof fn a_cleared_answer_is_priced_at_nothing(plot: Plot, promised: Promised, answer: Pick) {
  require plot.has_distinct_ids(), plot.is_cleared(answer)
  claim Odds(plot, promised).price(answer) == 0

  only_logic_gives_certainty(plot, promised, answer)
}

proof fn weight_is_all_or_nothing(market: Market, answer: Pick) {
  claim (market.weight_of(answer) > 0) == any it in market.endings { it.ending.has(answer) }
  claim (market.weight_of(answer) >= market.total_weight())
    == every it in market.endings { it.ending.has(answer) }
}
