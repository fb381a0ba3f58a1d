// Chooses which prices to round the other way, so that each question's figures add up to 100.
//
// The questions of a strand can't be rounded one at a time. That could show an answer as likelier
// than one that it requires, and two answers that require each other can only move together.
import ./odds { Price }
import ./percentage { Figure, point }
import ./plot { Pick }

pub data Priced { pick: Pick, price: Price }
pub data PricedQuestion { answers: List<Priced>, is_open: Bool }

// `answer` can't be right unless `required` is.
pub data Requirement { answer: Priced, required: Priced }

// The answers that are rounded away from their nearest whole percent.
pub type Moved = List<Pick>

pub fn Priced.figure(self, moved: [Pick]) -> Figure {
  Figure { price: @price, is_moved: moved.has(@pick) }
}

pub fn Priced.percent(self, moved: [Pick]) -> Int { @figure(moved).percent() }

pub fn Requirement.is_broken(self, moved: [Pick]) -> Bool {
  @answer.percent(moved) > @required.percent(moved)
}

fn PricedQuestion.adds_up(self, moved: [Pick]) -> Bool {
  @answers.sum(answer => answer.percent(moved)) == 100
}

// The rounding with the least of these is the best, and the first field counts most. Each is added
// up or joined over the questions, so the best way for each question gives the best for them all.
data Faults {
  open_not_adding_up: Int,
  others_not_adding_up: Int,
  moves: Int,
  distance_from_prices: Int,
  figures_negated: List<Int>,
}

Faults is Ordered

fn faults(questions: [PricedQuestion], moved: [Pick]) -> Faults {
  answers = questions.flat_map(question => question.answers)
  Faults {
    open_not_adding_up: questions.count(it => it.is_open and not it.adds_up(moved)),
    others_not_adding_up: questions.count(it => not it.is_open and not it.adds_up(moved)),
    moves: moved.size,
    distance_from_prices: answers.sum(it => (it.percent(moved) * point - it.price).abs()),
    figures_negated: answers.map(it => -it.percent(moved)),
  }
}

// Every way that this question may be rounded, with the best first. One that isn't open has no
// figures on the board, so it may move for the sake of one that has.
fn PricedQuestion.ways(self) -> List<Moved> {
  var ways: List<Moved> = [[]]
  if @is_open and @adds_up([]) { return ways }
  for answer in @answers {
    if answer.price % point != 0 { ways += ways.map(moved => moved + [answer.pick]) }
  }

  alone = [self]
  ways.sorted_by(moved => faults(alone, moved))
}

// One branch of the search has settled whether this answer moves.
data Pin { pick: Pick, is_moved: Bool }

// The best rounding of one strand's questions that breaks none of these requirements.
//
// Each question takes its best way. If that breaks a requirement, then one of its two answers has
// to be rounded differently, and both are tried. It falls back on moving nothing, which is safe.
pub fn best_moves(questions: [PricedQuestion], requirements: [Requirement]) -> Moved {
  claim every it in requirements {
    if it.answer.price <= it.required.price {
      it.answer.percent(result) <= it.required.percent(result)
    }
  }

  ways = questions.map(question => question.ways())
  var best = Moved(), branches: List<List<Pin>> = [[]]
  while branches.pop() is some(pins) {
    moved = best_within(questions, ways, pins) else continue
    if faults(questions, moved) >= faults(questions, best) { continue }
    if requirements.first_where(it => it.is_broken(moved)) is some(broken) {
      (high, low) = (pinned(broken.answer, moved), pinned(broken.required, moved))
      branches.push(pins + [high, low.opposite()])
      branches.push(pins + [high.opposite()])
    } else {
      best = moved
    }
  }

  best
}

fn pinned(answer: Priced, moved: [Pick]) -> Pin {
  Pin { pick: answer.pick, is_moved: moved.has(answer.pick) }
}

fn Pin.opposite(self) -> Pin { Pin { pick: @pick, is_moved: not @is_moved } }

// Each question's best way that fits these pins, or none if a question has no such way.
fn best_within(questions: [PricedQuestion], ways: [List<Moved>], pins: [Pin]) -> Moved? {
  var moved = Moved()
  for i, question in questions {
    own = pins.filter(pin => question.answers.any(answer => answer.pick == pin.pick))
    moved += try ways[i].first_where(way => own.all(pin => way.has(pin.pick) == pin.is_moved))
  }

  moved
}
