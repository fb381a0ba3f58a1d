import ./endings { allow, possible_endings }
import ./odds { Odds, Promised }
import ./plot { pick, plot_of }

test "a small stake is paid at nearly the price, and a large one at less" {
  expect payout(250_000, 10) == 39
  expect payout(500_000, 500) == 792      // 500 × log2(3)
  expect payout(250_000, 1_000) == 1_850  // 500 × log2(13)
}

test "what's certain only gives the stake back, and the longest shot pays a limited amount" {
  expect payout(certain, 100) == 100
  expect payout(1, 1_000) == 10_758  // 500 × log2(3,000,001)
}

test "a right guess never pays less than its stake, or more than its price implies" (
  price: Price,
  extra: u16,
) {
  if price == 0 { return }
  stake = min_stake + Int(extra)
  expect stake <= payout(price, stake) <= stake * certain / price
}

fn bet_on(chosen: Pick, stake: Stake, promised: Size) -> Bet {
  Bet { pick: chosen, stake, price: 500_000, payout: promised }
}

test "points count what was won, lost, refunded and still staked" {
  var plot = plot_of([2, 2, 2])
  plot.questions[0].outcome = :settled(2)
  plot.questions[1].outcome = each(Outcome.contradicted, :never_answered)
  bets = [
    bet_on(pick(1, 2), 100, 180),
    bet_on(pick(1, 1), 30, 70),
    bet_on(pick(2, 1), 40, 90),
    bet_on(pick(3, 1), 25, 60),
  ]

  expect bets.map(bet => bet.fate(plot)) == [Fate.won, :lost, :refunded, :waiting]
  expect bets.map(bet => bet.winnings(plot)) == [80, -30, 0, 0]
  expect points_to_spend(bets, plot, 2) == 1_000 + 200 + 80 - 30 - 25
}

// ## Sure profits

// If it could, the standings would reward arithmetic and not reading.
test "in a plot that stays as it is, no run of guesses makes a profit however the story ends" (
  moves: List<(u8, u8)>,
) {
  plot = plot_of([3, 2, 2], [[pick(1, 1), pick(2, 2)], [pick(1, 2), pick(2, 1), pick(3, 1)]])
  picks = plot.questions.flat_map(question => question.picks())
  var promised = Promised(), spent = 0
  for (choice, size) in moves {
    (chosen, stake) = (picks[choice % picks.size], min_stake + Int(size) * size / 16)
    pays = payout(Odds(plot, promised).price(chosen), stake)
    promised.get_or_insert(chosen, 0) += pays
    spent += stake
  }

  expect possible_endings(plot).any(ending => ending.sum(it => promised.get(it) else 0) <= spent)
}

// The guesses of one reader, in a serial that others may be playing too.
data Game { plot: Plot, promised: Promised = Map(), bets: List<Bet> = [] }

fn Game.offer(self, chosen: Pick, stake: Stake) -> Bet {
  price = Odds(@plot, @promised).price(chosen)
  Bet { pick: chosen, stake, price, payout: payout(price, stake) }
}

fn Game.back(edit self, chosen: Pick, stake: Stake) {
  bet = @offer(chosen, stake)
  @promised.get_or_insert(chosen, 0) += bet.payout
  @bets.push(bet)
}

// What the reader would gain or lose in all, for each ending that's still possible.
fn Game.gains(self) -> List<Int> {
  possible_endings(@plot).map(ending => {
    var ended = copy @plot
    for it in ending {
      edit question = ended.questions[it.question - 1]
      if question.outcome is :open { question.outcome = :settled(it.answer) }
    }

    @bets.sum(bet => bet.winnings(ended))
  })
}

type Move = guess(choice: u8, size: u8) | settle(choice: u8) | ask_unlinked

// The reader's gain if each settlement, and then the ending, goes as badly for them as it can.
fn worst_gain(take game: Game, moves: [Move]) -> Int {
  for done, move in moves {
    open = game.plot.open_questions()
    if open.is_empty() { break }
    match move {
      :guess(choice, size) => {
        picks = open.flat_map(question => question.picks())
        game.back(picks[choice % picks.size], min_stake + Int(size) * size / 16)
      }
      :ask_unlinked => if game.plot.questions.size < 5 {
        game.plot.questions.push(plot_of([2, 2, 2, 2, 3]).questions[game.plot.questions.size])
      }
      :settle(choice) => {
        endings = possible_endings(game.plot)
        truths = open[choice % open.size].picks().filter(it => allow(endings, it))
        gains = truths.map(truth => {
          var later = copy game
          later.plot.questions[truth.question - 1].outcome = :settled(truth.answer)
          worst_gain(later, moves[done + 1..])
        })

        return gains.min() else panic("some ending is always possible")
      }
    }
  }

  game.gains().min() else panic("some ending is always possible")
}

test "settling questions, or asking unlinked ones, gives a lone reader no sure profit" (
  moves: List<Move>,
) {
  plot = plot_of([3, 2, 2], [[pick(1, 1), pick(2, 2)], [pick(1, 2), pick(2, 1), pick(3, 1)]])
  expect worst_gain(Game { plot }, moves) <= 0
}

// The next five are where that stops, as README.md says. In each, the odds move the reader's way
// at no cost to them, and they then back the other side.
test "publishing links can give a reader a sure profit" {
  var game = Game { plot: plot_of([2]) }
  game.back(pick(1, 1), 100)
  game.plot = plot_of([2, 6], List.filled_by(5, i => [pick(1, 2), pick(2, i + 2)]))
  game.back(pick(1, 2), 30)
  expect game.gains() == List.filled(6, 187 - 130) + [228 - 130]
}

test "so can bringing back answers that links tie to another question" {
  var game = Game { plot: plot_of([2, 6], List.filled_by(5, i => [pick(1, 2), pick(2, i + 2)])) }
  game.plot.questions[1].cleared = [2, 3, 4, 5, 6]
  game.back(pick(1, 1), 100)
  game.plot.questions[1].cleared = []
  game.back(pick(1, 2), 30)
  expect game.gains() == List.filled(6, 187 - 130) + [228 - 130]
}

test "calling a linked question off can give a reader a sure profit" {
  var game = Game { plot: plot_of([2, 2], [[pick(1, 1), pick(2, 2)], [pick(1, 2), pick(2, 1)]]) }
  game.back(pick(1, 1), 500)
  game.back(pick(2, 2), 50)
  game.plot.questions[0].outcome = :contradicted
  game.back(pick(2, 1), 50)
  expect game.gains() == [109 - 100, 181 - 100]
}

test "so can the refund of a guess on one that's never answered" {
  var game = Game { plot: plot_of([2, 2], [[pick(1, 1), pick(2, 2)], [pick(1, 2), pick(2, 1)]]) }
  game.back(pick(2, 1), 100)
  game.back(pick(1, 1), 500)
  game.plot.questions[0].outcome = :never_answered
  game.back(pick(2, 2), 50)
  expect game.gains() == [187 - 150, 205 - 150]
}

test "another reader's guess can give a reader a sure profit" {
  var game = Game { plot: plot_of([2]) }
  game.back(pick(1, 1), 100)
  game.promised.get_or_insert(pick(1, 1), 0) += game.offer(pick(1, 1), 500).payout
  game.back(pick(1, 2), 50)
  expect game.gains() == [187 - 150, 205 - 150]
}
