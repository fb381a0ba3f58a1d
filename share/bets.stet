// What a guess costs, what it pays, and what that leaves a reader with.
import ./odds { Price, certain, points_to_double }
import ./plot { Outcome, Pick, Plot }

// Every reader gets the same points in a serial, however late they come to it.
pub const starting_points = 1_000
pub const points_per_chapter = 100

pub const min_stake = 10
pub type Stake = Int where it >= min_stake, "Stake at least 10 points."

// `payout` is all that comes back if the answer is right, including the stake.
pub data Bet { pick: Pick, stake: Stake, price: Price, payout: Size }

// The price rises as a stake is spent, so a large one is paid at a lower rate than a small one. The
// page and the server both call this, so what a reader is shown is what they get.
pub fn payout(price: Price, stake: Stake) -> Size {
  if price == 0 { return 0 }
  chance = F64(price) / F64(certain)
  doubt_left = (1.0 - chance) * (-F64(stake) / points_to_double).exp2()
  gain = points_to_double * ((1.0 - doubt_left) / chance).log2()
  (F64(stake) + gain).floor().to_int_clamped(0, 1 << 56)
}

pub type Fate = waiting | won | lost | refunded

pub fn Bet.fate(self, plot: Plot) -> Fate {
  match plot.outcome(@pick.question) {
    :open => :waiting
    :contradicted | :never_answered => :refunded
    :settled(answer) => if answer == @pick.answer { :won } else { :lost }
  }
}

// The points that have come back from this bet. Nothing is paid out when a question is settled:
// points are always worked out from the bets, so none can be missed or paid twice.
pub fn Bet.returned(self, plot: Plot) -> Int {
  spec outcome = plot.outcome(@pick.question)
  claim if outcome == Outcome.settled(@pick.answer) {
    result == @payout
  } else if outcome is :contradicted | :never_answered {
    result == @stake
  } else {
    result == 0
  }

  match @fate(plot) {
    :won => @payout
    :refunded => @stake
    :waiting | :lost => 0
  }
}

// The gain or loss, which is nothing until the question is settled.
pub fn Bet.winnings(self, plot: Plot) -> Int {
  claim result == if plot.outcome(@pick.question) is :open { 0 } else { owed(self, plot) - @stake }

  if @fate(plot) is :waiting { 0 } else { @returned(plot) - @stake }
}

pub fn free_points(chapter_count: Size) -> Int {
  starting_points + points_per_chapter * chapter_count
}

// What NOTES.md says that a reader has. It shares no figure or sum with the code that it checks.
pub spec fn balance(bets: [Bet], plot: Plot, chapter_count: Int) -> Int {
  1_000 + 100 * chapter_count + bets.sum(bet => owed(bet, plot) - bet.stake)
}

pub spec fn owed(bet: Bet, plot: Plot) -> Int {
  match plot.outcome(bet.pick.question) {
    :settled(answer) if answer == bet.pick.answer => bet.payout
    :contradicted | :never_answered => bet.stake
    else => 0
  }
}

pub fn points_to_spend(bets: [Bet], plot: Plot, chapter_count: Size) -> Int {
  claim result == balance(bets, plot, chapter_count)

  free_points(chapter_count) + bets.sum(bet => bet.returned(plot) - bet.stake)
}

// The three totals on a reader's own screen come to the points that they have.
pub proof fn points_add_up(bets: [Bet], plot: Plot, chapters: Size) {
  spec staked = bets.sum(bet => if bet.fate(plot) is :waiting { bet.stake } else { 0 })
  claim points_to_spend(bets, plot, chapters)
    == free_points(chapters) + bets.sum(bet => bet.winnings(plot)) - staked
}

// Whatever the editor settles next, it never takes points from a reader, who so can't end up owing.
pub proof fn a_chapter_never_costs_points(
  bets: [Bet],
  before: Plot,
  after: Plot,
  chapters: Size,
  later: Size,
) {
  require chapters <= later
  require before.is_kept_by(after)

  claim points_to_spend(bets, before, chapters) <= points_to_spend(bets, after, later)
}
