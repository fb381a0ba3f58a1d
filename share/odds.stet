// Prices every answer from one set of weighted endings.
//
// This is Hanson's logarithmic market maker. Each ending is weighted by how much would be paid out
// if it came true, and an answer's price is its endings' share of all the weight. So backing an
// answer lifts whatever goes with it, and leaves an unrelated question alone.
//
// Each strand of linked questions is weighed by itself. The shares are the same as over whole
// endings, and no other strand can move them even by their rounding.
part odds_proofs

import ./endings { Ending, can_be_right, is_possible }
import ./plot { Pick, Plot, PublishedNewAnswer, Question }
import ./strands { Group, Strand, all_end, can_end, strands_of }

// An answer's odds double for each 500 points that are promised to its backers.
pub const points_to_double = 500.0

// A price is a chance, in millionths.
pub const certain = 1_000_000
pub type Price = Int where 0 <= it <= certain

// The points that the backers of each answer will be paid if it's right.
pub type Promised = Map<Pick, Int>

// No possible ending weighs nothing, however unpopular it is.
const heaviest = 1 << 40
type Weight = Int where 1 <= it <= heaviest

data Weighted { ending: Ending, weight: Weight }

// One strand's endings, with their weights.
data Market { questions: Group, endings: List<Weighted> }

// `open` has the ids of the open questions.
pub type Odds { markets: List<Market>, open: List<Int> }
  // No question has two markets.
  claim every market in @markets {
    every other in @markets {
      if market.questions.any(id => other.questions.has(id)) { market == other }
    }
  }

// ## Weighing the endings

// A question that the story never answers is weighed just as it was while it was open. Its stakes
// have been given back, but what was promised on it still counts, or the other prices would move.
pub fn Odds.new(plot: Plot, promised: Promised) -> Odds {
  claim if can_end(plot) {
    result.markets.size == strands_of(plot).size and every i, strand in strands_of(plot) {
      result.markets[i].endings.map(it => it.ending) == strand.endings
    }
  }

  found = strands_of(plot)
  backing = with_head_starts(promised, plot.new_answers)
  Odds {
    markets: if all_end(found) { found.map(strand => Market(strand, backing)) } else { [] },
    open: plot.open_questions().map(question => question.id),
  }
}

fn with_head_starts(take promised: Promised, new_answers: [PublishedNewAnswer]) -> Promised {
  for new in new_answers { promised.get_or_insert(new.pick, 0) += new.head_start }
  promised
}

fn Market.new(strand: Strand, promised: Promised) -> Market {
  claim result.questions == strand.questions
  claim result.endings.map(it => it.ending) == strand.endings

  most = strand.endings.map(ending => cost(ending, promised)).max() else 0
  Market {
    questions: strand.questions,
    endings: strand.endings.map(ending => Weighted {
      ending,
      weight: weigh(most - cost(ending, promised)),
    }),
  }
}

fn cost(ending: Ending, promised: Promised) -> Int { ending.sum(pick => promised.get(pick) else 0) }

// Weights are measured down from the likeliest ending's, so they can't overflow.
fn weigh(points_behind: Int) -> Weight {
  (F64(heaviest) * (-F64(points_behind) / points_to_double).exp2()).to_int_clamped(1, heaviest)
}

// ## Pricing an answer

fn Odds.market_for(self, pick: Pick) -> read Market? {
  @markets.first_where(market => market.questions.has(pick.question))
}

pub fn Odds.price(self, pick: Pick) -> Price {
  market = @market_for(pick) else return 0
  market.price(pick)
}

fn Market.price(self, pick: Pick) -> Price { share(@weight_of(pick), @total_weight()) }

fn Market.weight_of(self, pick: Pick) -> Int {
  @endings.sum(it => if it.ending.has(pick) { it.weight } else { 0 })
}

fn Market.total_weight(self) -> Int { @endings.sum(it => it.weight) }

// This rounds up, so that nobody can profit from the rounding. Only what's impossible costs
// nothing, and only what's certain costs everything.
fn share(part: Int, whole: Int) -> Price {
  if part <= 0 { return 0 }
  if part >= whole { return certain }
  Int(min((i128(part) * certain + whole - 1) / whole, certain - 1))
}

// ## A new answer's head start

// The head start that would give this answer an even share among its question's possible answers.
// It's in whole points, which can leave the share out by a fiftieth of a percentage point.
pub fn even_head_start(plot: Plot, promised: Promised, pick: Pick) -> Int {
  strand = strands_of(plot).first_where(it => it.questions.has(pick.question))
    else panic("each question is in a strand")
  own = strand.endings.filter(ending => ending.has(pick))
  others = strand.endings.filter(ending => not ending.has(pick))

  // No weight can move the price of what's impossible or certain.
  if own.is_empty() or others.is_empty() { return 0 }

  rivals = Set.of(others.flat_map(ending => ending.filter(it => it.question == pick.question))).size
  backing = with_head_starts(promised, plot.new_answers)

  // Each side is weighed from its own likeliest ending, or one that's far behind would be lost in
  // rounding.
  (own_most, own_weight) = weighed_alone(own, backing)
  (most, weight) = weighed_alone(others, backing)
  rest = points_to_double * (F64(weight) / F64(own_weight * rivals)).log2()
  most - own_most + (rest.round().to_int() else panic("every ending weighs something"))
}

// What's promised on the likeliest of these endings, and their weight as measured from it.
fn weighed_alone(endings: [Ending], promised: Promised) -> (Int, Int) {
  costs = endings.map(ending => cost(ending, promised))
  most = costs.max() else panic("there are some endings")
  (most, costs.sum(points => weigh(most - points)))
}

// ## What an answer requires

// Whether every ending that has `pick` has `other` too.
pub fn Odds.forces(self, pick: Pick, other: Pick) -> Bool {
  market = @market_for(pick) else return true
  market.forces(pick, other) or @price(other) == certain
}

// The ids of each strand's questions.
pub fn Odds.groups(self) -> List<Group> { @markets.map(market => market.questions) }

// The answers in its own strand that a possible answer requires, including itself.
pub fn Odds.required_by(self, pick: Pick) -> List<Pick> {
  market = @market_for(pick) else return []
  market.required_by(pick)
}

fn Market.forces(self, pick: Pick, other: Pick) -> Bool {
  @endings.all(it => not it.ending.has(pick) or it.ending.has(other))
}

fn Market.required_by(self, pick: Pick) -> List<Pick> {
  claim every other: Pick {
    result.has(other)
      == (@questions.has(other.question)
        and (any it in @endings { it.ending.has(pick) })
        and every it in @endings {
          if it.ending.has(pick) { it.ending.has(other) }
        })
  }

  first = @endings.first_where(it => it.ending.has(pick)) else return []
  first.ending.filter(other => @questions.has(other.question) and @forces(pick, other))
}

// ## The endings on the board

fn Odds.is_in_play(self, market: Market) -> Bool { market.questions.any(id => @open.has(id)) }

// This and `likeliest_ending` leave out a strand once it has no open question.
pub fn Odds.ending_count(self) -> Int {
  var count = 1
  for market in @markets {
    if @is_in_play(market) { count *= market.endings.size }
  }

  count
}

// The likeliest ending and its chance, or none if there's a tie.
pub fn Odds.likeliest_ending(self) -> (Ending, Price)? {
  // An ending requires each of its answers.
  claim if result is some((ending, chance)) {
    every pick in ending { chance <= @price(pick) }
  }

  var picks = Ending(), chance: Price = certain
  for market in @markets {
    invariant every pick in picks { chance <= @price(pick) }

    if not @is_in_play(market) { continue }
    (best, price) = try market.likeliest_ending()
    picks.extend(best.filter(pick => market.questions.has(pick.question)))
    chance = chance_of_both(chance, price)
  }

  (picks, chance)
}

// This rounds up, as `share` does.
fn chance_of_both(one: Price, other: Price) -> Price {
  claim result <= one and result <= other

  (one * other + certain - 1) / certain
}

fn Market.likeliest_ending(self) -> (Ending, Price)? {
  claim if result is some((ending, chance)) {
    every pick in ending { chance <= @price(pick) }
  }

  best = try @endings.max_by(it => it.weight)
  if @endings.count(it => it.weight == best.weight) > 1 { return none }
  (best.ending, share(best.weight, @total_weight()))
}
