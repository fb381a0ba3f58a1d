// Prices every answer from one set of weighted endings.
//
// This is Hanson's logarithmic market maker. Each ending is weighted by how much would be paid out
// if it came true, and an answer's price is its endings' share of all the weight. So backing an
// answer lifts whatever goes with it, and leaves an unrelated question alone.
//
// Each strand of linked questions is weighed by itself. The shares are the same as over whole
// endings, and no other strand can move them even by their rounding.
import ./endings { Ending, can_be_right, is_possible }
import ./plot { LateAnswer, Pick, Plot, Question }
import ./strands { Group, Strand, all_end, can_end, strands_of }

// An answer's odds double for each 500 points that are promised to its backers.
pub const points_to_double = 500.0

// A price is a chance, in millionths.
pub const certain = 1_000_000
pub type Price = Int where 0 <= it <= certain

// The points that the backers of each answer will be paid if it's right.
pub type Promised = Map<Pick, Int>

// No possible ending weighs nothing, however unpopular it is.
const heaviest = 1 << 40
type Weight = Int where 1 <= it <= heaviest

data Weighted { ending: Ending, weight: Weight }

// One strand's endings, with their weights.
data Market { questions: Group, endings: List<Weighted> }

// `open` has the ids of the open questions.
pub type Odds { markets: List<Market>, open: List<Int> }
  // No question has two markets.
  claim every market in @markets {
    every other in @markets {
      if market.questions.any(id => other.questions.has(id)) { market == other }
    }
  }

// A question that the story never answers is weighed just as it was while it was open. Its stakes
// have been given back, but what was promised on it still counts, or the other prices would move.
pub fn Odds.new(plot: Plot, promised: Promised) -> Odds {
  claim if can_end(plot) {
    result.markets.size == strands_of(plot).size and every i, strand in strands_of(plot) {
      result.markets[i].endings.map(it => it.ending) == strand.endings
    }
  }

  found = strands_of(plot)
  backing = with_head_starts(promised, plot.late_answers)
  Odds {
    markets: if all_end(found) { found.map(strand => Market(strand, backing)) } else { [] },
    open: plot.open_questions().map(question => question.id),
  }
}

fn with_head_starts(take promised: Promised, late_answers: [LateAnswer]) -> Promised {
  for late in late_answers { promised.get_or_insert(late.pick, 0) += late.head_start }
  promised
}

// The head start that would give this answer an even share among its question's possible answers.
// It's in whole points, which can leave the share out by a fiftieth of a percentage point.
pub fn even_head_start(plot: Plot, promised: Promised, pick: Pick) -> Int {
  strand = strands_of(plot).first_where(it => it.questions.has(pick.question))
    else panic("each question is in a strand")
  own = strand.endings.filter(ending => ending.has(pick))
  others = strand.endings.filter(ending => not ending.has(pick))

  // No weight can move the price of what's impossible or certain.
  if own.is_empty() or others.is_empty() { return 0 }

  rivals = Set.of(others.flat_map(ending => ending.filter(it => it.question == pick.question))).size
  backing = with_head_starts(promised, plot.late_answers)

  // Each side is weighed from its own favorite, or one that's far behind would be lost in rounding.
  (own_most, own_weight) = weighed_alone(own, backing)
  (most, weight) = weighed_alone(others, backing)
  rest = points_to_double * (F64(weight) / F64(own_weight * rivals)).log2()
  most - own_most + (rest.round().to_int() else panic("every ending weighs something"))
}

// What's promised on the favorite of these endings, and their weight as measured from it.
fn weighed_alone(endings: [Ending], promised: Promised) -> (Int, Int) {
  costs = endings.map(ending => cost(ending, promised))
  most = costs.max() else panic("there are some endings")
  (most, costs.sum(points => weigh(most - points)))
}

fn Market.new(strand: Strand, promised: Promised) -> Market {
  claim result.questions == strand.questions
  claim result.endings.map(it => it.ending) == strand.endings

  most = strand.endings.map(ending => cost(ending, promised)).max() else 0
  Market {
    questions: strand.questions,
    endings: strand.endings.map(ending => Weighted {
      ending,
      weight: weigh(most - cost(ending, promised)),
    }),
  }
}

fn cost(ending: Ending, promised: Promised) -> Int { ending.sum(pick => promised.get(pick) else 0) }

// Weights are measured down from the favorite's, so they can't overflow.
fn weigh(points_behind: Int) -> Weight {
  (F64(heaviest) * (-F64(points_behind) / points_to_double).exp2()).to_int_clamped(1, heaviest)
}

fn Odds.market_for(self, pick: Pick) -> read Market? {
  @markets.first_where(market => market.questions.has(pick.question))
}

pub fn Odds.price(self, pick: Pick) -> Price {
  market = @market_for(pick) else return 0
  market.price(pick)
}

// Whether every ending that has `pick` has `other` too.
pub fn Odds.forces(self, pick: Pick, other: Pick) -> Bool {
  market = @market_for(pick) else return true
  market.forces(pick, other) or @price(other) == certain
}

// The ids of each strand's questions.
pub fn Odds.groups(self) -> List<Group> { @markets.map(market => market.questions) }

// The answers in its own strand that a possible answer requires, including itself.
pub fn Odds.required_by(self, pick: Pick) -> List<Pick> {
  market = @market_for(pick) else return []
  market.required_by(pick)
}

fn Odds.is_in_play(self, market: Market) -> Bool { market.questions.any(id => @open.has(id)) }

// This and the favorite leave out a strand once it has no open question.
pub fn Odds.ending_count(self) -> Int {
  var count = 1
  for market in @markets {
    if @is_in_play(market) { count *= market.endings.size }
  }

  count
}

// The likeliest ending and its chance, or none if there's a tie.
pub fn Odds.favorite(self) -> (Ending, Price)? {
  // An ending requires each of its answers.
  claim if result is some((ending, chance)) {
    every pick in ending { chance <= @price(pick) }
  }

  var picks = Ending(), chance: Price = certain
  for market in @markets {
    invariant every pick in picks { chance <= @price(pick) }

    if not @is_in_play(market) { continue }
    (best, price) = try market.favorite()
    picks.extend(best.filter(pick => market.questions.has(pick.question)))
    chance = chance_of_both(chance, price)
  }

  (picks, chance)
}

// This rounds up, as `share` does.
fn chance_of_both(one: Price, other: Price) -> Price {
  claim result <= one and result <= other

  (one * other + certain - 1) / certain
}

fn Market.price(self, pick: Pick) -> Price { share(@weight_of(pick), @total_weight()) }

fn Market.forces(self, pick: Pick, other: Pick) -> Bool {
  @endings.all(it => not it.ending.has(pick) or it.ending.has(other))
}

fn Market.required_by(self, pick: Pick) -> List<Pick> {
  claim every other: Pick {
    result.has(other)
      == (@questions.has(other.question)
        and (any it in @endings { it.ending.has(pick) })
        and every it in @endings {
          if it.ending.has(pick) { it.ending.has(other) }
        })
  }

  first = @endings.first_where(it => it.ending.has(pick)) else return []
  first.ending.filter(other => @questions.has(other.question) and @forces(pick, other))
}

fn Market.favorite(self) -> (Ending, Price)? {
  claim if result is some((ending, chance)) {
    every pick in ending { chance <= @price(pick) }
  }

  best = try @endings.max_by(it => it.weight)
  if @endings.count(it => it.weight == best.weight) > 1 { return none }
  (best.ending, share(best.weight, @total_weight()))
}

fn Market.weight_of(self, pick: Pick) -> Int {
  @endings.sum(it => if it.ending.has(pick) { it.weight } else { 0 })
}

fn Market.total_weight(self) -> Int { @endings.sum(it => it.weight) }

// This rounds up, so that nobody can profit from the rounding. Only what's impossible costs
// nothing, and only what's certain costs everything.
fn share(part: Int, whole: Int) -> Price {
  if part <= 0 { return 0 }
  if part >= whole { return certain }
  Int(min((i128(part) * certain + whole - 1) / whole, certain - 1))
}

// ## What's proved

// One answer requires another if the story can't end with the first and without the second.
pub spec fn requires(plot: Plot, answer: Pick, required: Pick) -> Bool {
  every ending: Ending {
    if is_possible(plot, ending) and ending.has(answer) { ending.has(required) }
  }
}

// figures.stet proves the same of what's shown.
pub proof fn prices_keep_order(plot: Plot, promised: Promised, answer: Pick, required: Pick) {
  require requires(plot, answer, required)
  claim Odds(plot, promised).price(answer) <= Odds(plot, promised).price(required)

  only_logic_gives_certainty(plot, promised, answer)
  only_logic_gives_certainty(plot, promised, required)
  spec found = strands_of(plot)
  if can_be_right(plot, answer)
      and found.first_where(it => it.questions.has(answer.question)) is some(strand) {
    strands.ends_if_each_does(plot, found)
    strands.decides_its_own_answers(plot, found, strand, answer)
    strands.requirements_stay_in_a_strand(plot, strand, answer, required)
    if strand.questions.has(required.question) {
      priced_by_its_strand(plot, promised, strand, answer)
      priced_by_its_strand(plot, promised, strand, required)
      market_keeps_order(market_of(plot, promised, strand), answer, required)
    }
  }
}

// `required_by` misses no requirement that rounding could break.
pub proof fn requirements_are_found(plot: Plot, promised: Promised, answer: Pick, required: Pick) {
  require requires(plot, answer, required)

  spec odds = Odds(plot, promised)
  claim if odds.price(answer) > 0 and odds.price(required) < certain {
    odds.required_by(answer).has(required) and every group in odds.groups() {
      group.has(answer.question) == group.has(required.question)
    }
  }

  only_logic_gives_certainty(plot, promised, answer)
  only_logic_gives_certainty(plot, promised, required)
  spec found = strands_of(plot)
  if can_be_right(plot, answer)
      and found.first_where(it => it.questions.has(answer.question)) is some(strand) {
    strands.ends_if_each_does(plot, found)
    strands.decides_its_own_answers(plot, found, strand, answer)
    strands.requirements_stay_in_a_strand(plot, strand, answer, required)
    spec market = market_of(plot, promised, strand)
    prove odds.market_for(answer) == market
    prove every ending: Ending {
      strand.endings.has(ending) == any it in market.endings { it.ending == ending }
    }

    if strand.questions.has(required.question) {
      prove any it in market.endings { it.ending.has(answer) }
      prove market.required_by(answer).has(required)
    }
  }
}

proof fn market_keeps_order(market: Market, answer: Pick, required: Pick) {
  require every it in market.endings {
    if it.ending.has(answer) { it.ending.has(required) }
  }

  claim market.price(answer) <= market.price(required)

  // Every ending that adds to the answer's weight adds to the other's too.
  prove market.weight_of(answer) <= market.weight_of(required)

  share_keeps_order(market.weight_of(answer), market.weight_of(required), market.total_weight())
}

spec fn market_of(plot: Plot, promised: Promised, strand: Strand) -> Market {
  Market(strand, with_head_starts(promised, plot.late_answers))
}

proof fn priced_by_its_strand(plot: Plot, promised: Promised, strand: Strand, answer: Pick) {
  require all_end(strands_of(plot)),
    strands_of(plot).has(strand),
    strand.questions.has(answer.question)
  claim Odds(plot, promised).price(answer) == market_of(plot, promised, strand).price(answer)
}

// That includes the prices of its own answers, which its chart goes on following.
pub proof fn going_unanswered_moves_no_price(
  plot: Plot,
  later: Plot,
  promised: Promised,
  answer: Pick,
) {
  require plot.only_goes_unanswered(later)
  claim Odds(later, promised).price(answer) == Odds(plot, promised).price(answer)

  strands.unanswered_is_like_open(plot, later)
}

proof fn share_keeps_order(less: Int, more: Int, whole: Int) {
  require less <= more
  claim share(less, whole) <= share(more, whole)
}

// However the readers bet, a possible answer is never priced as impossible, or a doubtful one as
// certain.
pub proof fn only_logic_gives_certainty(plot: Plot, promised: Promised, answer: Pick) {
  spec price = Odds(plot, promised).price(answer)
  spec can_be_wrong = any ending: Ending { is_possible(plot, ending) and not ending.has(answer) }
  claim (price > 0) == can_be_right(plot, answer)
  claim (price == certain) == (can_be_right(plot, answer) and not can_be_wrong)

  spec found = strands_of(plot)
  strands.ends_if_each_does(plot, found)
  if all_end(found) and found.first_where(it => it.questions.has(answer.question)) is some(strand) {
    // Every possible ending has some weight, and no other has any.
    spec market = market_of(plot, promised, strand)
    prove every ending: Ending {
      strand.endings.has(ending) == any it in market.endings { it.ending == ending }
    }

    priced_by_its_strand(plot, promised, strand, answer)
    weight_is_all_or_nothing(market, answer)
    strands.decides_its_own_answers(plot, found, strand, answer)
  } else {
    prove every ending: Ending {
      if is_possible(plot, ending) { not ending.has(answer) }
    } by {
      endings.has_only_offered_answers(plot, ending)
    }
  }
}

pub proof fn settling_gives_certainty(
  plot: Plot,
  promised: Promised,
  question: Question,
  truth: Int,
  answer: Int,
) {
  require plot.has_distinct_ids(), can_end(plot)
  require plot.questions.has(question), question.outcome == :settled(truth)

  spec pick = Pick { question: question.id, answer }
  claim Odds(plot, promised).price(pick) == if answer == truth { certain } else { 0 }

  prove every ending: Ending {
    if is_possible(plot, ending) { ending.has(pick) == (answer == truth) }
  }

  proof only_logic_gives_certainty(plot, promised, pick)
}

// `guessing.place` takes no guess at that price.
pub proof fn a_cleared_answer_is_priced_at_nothing(plot: Plot, promised: Promised, answer: Pick) {
  require plot.has_distinct_ids(), plot.is_cleared(answer)
  claim Odds(plot, promised).price(answer) == 0

  only_logic_gives_certainty(plot, promised, answer)
}

proof fn weight_is_all_or_nothing(market: Market, answer: Pick) {
  claim (market.weight_of(answer) > 0) == any it in market.endings { it.ending.has(answer) }
  claim (market.weight_of(answer) >= market.total_weight())
    == every it in market.endings { it.ending.has(answer) }
}
