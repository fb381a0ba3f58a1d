// Gives every answer in a plot its figure, with rounding.stet to make them add up. Nothing is
// priced from these.
import ./endings { Ending }
import ./odds { Odds, Price, Promised, requires }
import ./percentage { Figure, as_read, percent, point }
import ./plot { Pick, Plot, Question }
import ./rounding { Moved, Priced, PricedQuestion, Requirement }
import ./strands { Group }

// One strand's answers, and which of them have moved.
data Rounded { questions: Group, answers: List<Priced>, moved: Moved }

// Every answer's figure at one moment.
pub type Figures { strands: List<Rounded> }

// `odds` are this plot's. No requirement that matters reaches out of a strand, so each is rounded
// by itself.
pub fn Figures.new(plot: Plot, odds: Odds) -> Figures {
  Figures { strands: odds.groups().map(group => Rounded(plot, odds, group)) }
}

fn Rounded.new(plot: Plot, odds: Odds, group: Group) -> Rounded {
  claim result.questions == group
  claim every it in result.answers { it.price == odds.price(it.pick) }
  claim every pick: Pick {
    if plot.offers(pick) and group.has(pick.question) {
      any it in result.answers { it.pick == pick }
    }
  }

  claim every answer in result.answers {
    every other in result.answers {
      if odds.required_by(answer.pick).has(other.pick) and answer.price <= other.price {
        answer.percent(result.moved) <= other.percent(result.moved)
      }
    }
  }

  questions = plot.questions.filter(it => group.has(it.id)).map(it => priced(it, odds))
  answers = questions.flat_map(question => question.answers)
  moved = rounding.best_moves(questions, requirements_among(answers, odds))
  Rounded { questions: group, answers, moved }
}

fn priced(question: Question, odds: Odds) -> PricedQuestion {
  PricedQuestion {
    answers: question.picks().map(pick => Priced { pick, price: odds.price(pick) }),
    is_open: question.outcome is :open,
  }
}

fn requirements_among(answers: [Priced], odds: Odds) -> List<Requirement> {
  claim every answer in answers {
    every required in answers {
      if odds.required_by(answer.pick).has(required.pick) {
        result.has(Requirement { answer, required })
      }
    }
  }

  answers.flat_map(answer => {
    picks = odds.required_by(answer.pick)
    answers.filter(it => picks.has(it.pick)).map(required => Requirement { answer, required })
  })
}

fn Figures.strand_for(self, pick: Pick) -> read Rounded? {
  @strands.first_where(it => it.questions.has(pick.question))
}

// An answer that the plot doesn't offer is impossible.
pub fn Figures.of(self, pick: Pick) -> Figure {
  if @strand_for(pick) is some(strand)
      and strand.answers.first_where(it => it.pick == pick) is some(answer) {
    return answer.figure(strand.moved)
  }

  Figure { price: 0 }
}

// An ending requires each of its answers, so it isn't shown above any of them. One that's as likely
// as one of its answers is the same outcome, so it's raised with them too.
pub fn Figures.of_ending(self, ending: Ending, chance: Price) -> Figure {
  claim result.price == chance
  claim every pick in ending {
    if chance <= @of(pick).price { result.percent() <= @of(pick).percent() }
  }

  (answers, nearest) = (ending.map(pick => @of(pick)), percent(chance))
  is_moved = if nearest * point > chance {
    answers.any(it => it.percent() < nearest)
  } else {
    answers.any(it => it.price == chance) and answers.all(it => it.percent() > nearest)
  }

  Figure { price: chance, is_moved }
}

// ## What's proved

spec fn is_shown_no_likelier(figure: Figure, other: Figure) -> Bool {
  figure.percent() <= other.percent()
    and as_read(figure.text()) is some(chance)
    and as_read(other.text()) is some(limit)
    and chance <= limit
}

// That covers the charts' lines, which round each price by itself.
pub proof fn never_likelier_than_what_it_requires(
  plot: Plot,
  promised: Promised,
  answer: Pick,
  required: Pick,
) {
  require requires(plot, answer, required)

  spec prices = Odds(plot, promised)
  claim prices.price(answer) <= prices.price(required)
  claim percent(prices.price(answer)) <= percent(prices.price(required))

  odds.prices_keep_order(plot, promised, answer, required)
}

// So `Figure.text` is within a point of the answer's own price, whichever answers have moved.
pub proof fn each_figure_has_its_price(plot: Plot, promised: Promised, answer: Pick) {
  spec prices = Odds(plot, promised)
  claim Figures(plot, prices).of(answer).price == prices.price(answer)

  odds.only_logic_gives_certainty(plot, promised, answer)
  prove every ending: Ending {
    if endings.is_possible(plot, ending) and ending.has(answer) { plot.offers(answer) }
  } by {
    if endings.is_possible(plot, ending) { endings.has_only_offered_answers(plot, ending) }
  }
}

// That goes for its price, its bar and its words.
pub proof fn never_shown_above_what_it_requires(
  plot: Plot,
  promised: Promised,
  answer: Pick,
  required: Pick,
) {
  require requires(plot, answer, required)

  spec prices = Odds(plot, promised)
  spec figures = Figures(plot, prices)
  spec (less, more) = (figures.of(answer), figures.of(required))
  claim prices.price(answer) <= prices.price(required) and is_shown_no_likelier(less, more)

  odds.prices_keep_order(plot, promised, answer, required)
  odds.requirements_are_found(plot, promised, answer, required)
  each_figure_has_its_price(plot, promised, answer)
  each_figure_has_its_price(plot, promised, required)
  a_strand_keeps_order(plot, prices, answer, required)
  words_keep_order(less, more)
}

proof fn a_strand_keeps_order(plot: Plot, prices: Odds, answer: Pick, required: Pick) {
  spec figures = Figures(plot, prices)
  spec (less, more) = (figures.of(answer), figures.of(required))
  spec are_together = every group in prices.groups() {
    group.has(answer.question) == group.has(required.question)
  }

  claim if are_together and less.price <= more.price and prices.required_by(answer).has(required) {
    less.percent() <= more.percent()
  }

  if are_together {
    prove figures.strand_for(answer) == figures.strand_for(required)
  }
}

pub proof fn the_likeliest_ending_is_never_shown_above_its_answers(
  plot: Plot,
  promised: Promised,
  answer: Pick,
) {
  spec prices = Odds(plot, promised)
  spec figures = Figures(plot, prices)
  claim if prices.likeliest_ending() is some((ending, chance)) and ending.has(answer) {
    chance <= prices.price(answer)
      and is_shown_no_likelier(figures.of_ending(ending, chance), figures.of(answer))
  }

  if prices.likeliest_ending() is some((ending, chance)) and ending.has(answer) {
    each_figure_has_its_price(plot, promised, answer)
    words_keep_order(figures.of_ending(ending, chance), figures.of(answer))
  }
}

proof fn words_keep_order(less: Figure, more: Figure) {
  claim if less.price <= more.price and less.percent() <= more.percent() {
    is_shown_no_likelier(less, more)
  }
}
