import ./endings { possible_endings }
import ./odds { Odds, Promised }
import ./plot { pick, plot_of }

test "a small stake is paid at nearly the price, and a large one at less" {
  expect payout(250_000, 10) == 39
  expect payout(500_000, 500) == 792      // 500 × log2(3)
  expect payout(250_000, 1_000) == 1_850  // 500 × log2(13)
}

test "what's certain only gives the stake back, and the longest shot pays a limited amount" {
  expect payout(certain, 100) == 100
  expect payout(1, 1_000) == 10_758  // 500 × log2(3,000,001)
}

test "a right guess never pays less than its stake, or more than its price implies" (
  price: Price,
  extra: u16,
) {
  if price == 0 { return }
  stake = min_stake + Int(extra)
  expect stake <= payout(price, stake) <= stake * certain / price
}

fn bet_on(chosen: Pick, stake: Stake, promised: Size) -> Bet {
  Bet { pick: chosen, stake, price: 500_000, payout: promised }
}

test "points count what was won, lost, refunded and still staked" {
  var plot = plot_of([2, 2, 2])
  plot.questions[0].outcome = :settled(2)
  plot.questions[1].outcome = :called_off
  bets = [
    bet_on(pick(1, 2), 100, 180),
    bet_on(pick(1, 1), 30, 70),
    bet_on(pick(2, 1), 40, 90),
    bet_on(pick(3, 1), 25, 60),
  ]

  expect bets.map(bet => bet.fate(plot)) == [Fate.won, :lost, :refunded, :waiting]
  expect bets.map(bet => bet.winnings(plot)) == [80, -30, 0, 0]
  expect points_to_spend(bets, plot, 2) == 1_000 + 200 + 80 - 30 - 25
}

// If it could, the standings would reward arithmetic and not reading.
test "no run of guesses makes a profit however the story ends" (moves: List<(u8, u8)>) {
  plot = plot_of([3, 2, 2], [[pick(1, 1), pick(2, 2)], [pick(1, 2), pick(2, 1), pick(3, 1)]])
  picks = plot.questions.flat_map(question => question.picks())
  var promised = Promised(), spent = 0
  for (choice, size) in moves {
    (chosen, stake) = (picks[choice % picks.size], min_stake + Int(size) * size / 16)
    pays = payout(Odds(plot, promised).price(chosen), stake)
    promised.get_or_insert(chosen, 0) += pays
    spent += stake
  }

  expect possible_endings(plot).any(ending => ending.sum(it => promised.get(it) else 0) <= spent)
}
