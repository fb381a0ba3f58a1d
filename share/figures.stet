// The whole percentages that the screens show for today's prices. Nothing is priced from them.
import ./endings { Ending }
import ./odds { Odds, Price }
import ./plot { Pick, Plot, Question }
import ./rounding { Priced, PricedQuestion, Requirement, rounded }

// `is_moved` says that the price is rounded away from its nearest whole percent.
pub data Figure { price: Price, is_moved: Bool = false }

pub fn Figure.percent(self) -> Int { rounded(@price, @is_moved) }

pub fn Figure.text(self) -> Text { odds.written(@price, @percent()) }

// Every answer's figure at one moment.
pub type Figures { by_pick: Map<Pick, Figure> }

// `odds` are this plot's. No requirement that matters reaches out of a strand, so each is rounded
// by itself.
pub fn Figures.new(plot: Plot, odds: Odds) -> Figures {
  var by_pick = Map<Pick, Figure>()
  for group in odds.groups() {
    questions = plot.questions.filter(it => group.has(it.id)).map(it => priced(it, odds))
    answers = questions.flat_map(question => question.answers)
    moved = rounding.best_moves(questions, requirements_among(answers, odds))
    for answer in answers {
      by_pick[answer.pick] = Figure { price: answer.price, is_moved: moved.has(answer.pick) }
    }
  }

  Figures { by_pick }
}

fn priced(question: Question, odds: Odds) -> PricedQuestion {
  PricedQuestion {
    answers: question.picks().map(pick => Priced { pick, price: odds.price(pick) }),
    is_open: question.outcome is :open,
  }
}

fn requirements_among(answers: [Priced], odds: Odds) -> List<Requirement> {
  answers.flat_map(answer => {
    picks = odds.required_by(answer.pick)
    answers.filter(it => picks.has(it.pick)).map(required => Requirement { answer, required })
  })
}

// An answer that the plot doesn't offer is impossible.
pub fn Figures.of(self, pick: Pick) -> Figure { @by_pick.get(pick) else Figure { price: 0 } }

// An ending requires each of its answers, so it isn't shown above any of them. One that's as likely
// as one of its answers is the same outcome, so it's raised with them too.
pub fn Figures.of_ending(self, ending: Ending, chance: Price) -> Figure {
  (answers, nearest) = (ending.map(pick => @of(pick)), odds.percent(chance))
  is_lowered = answers.any(it => it.percent() < nearest)
  is_raised = answers.any(it => it.price == chance) and answers.all(it => it.percent() > nearest)
  Figure { price: chance, is_moved: is_lowered or is_raised }
}
