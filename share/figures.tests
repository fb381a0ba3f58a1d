import random
import ./endings { possible_endings }
import ./odds { Promised }
import ./plot { Sketch, pick, plot_of }

fn texts(plot: Plot, promised: Promised = Map()) -> List<List<Text>> {
  figures = Figures(plot, Odds(plot, promised))
  plot.questions.map(question => question.picks().map(it => figures.of(it).text()))
}

test "a settled question, a contradicted one and a plot with no ending have nothing to move" {
  var plot = plot_of([3, 3, 3])
  plot.questions[0].outcome = :settled(2)
  plot.questions[1].outcome = :contradicted
  expect texts(plot) == [["0%", "100%", "0%"], ["0%", "0%", "0%"], ["34%", "33%", "33%"]]
  plot.questions[2].cleared = [1, 2, 3]
  expect texts(plot) == List.filled(3, List.filled(3, "0%"))
  expect texts(Plot {}).is_empty()
}

// The links that make each of two answers require the other. `sizes` are as for `plot_of`.
fn equating(sizes: [Int], one: Pick, other: Pick) -> List<List<Pick>> {
  plot_of(sizes).picks().filter_map(it => {
    if it.question == one.question and it != one { return some([it, other]) }
    if it.question == other.question and it != other { return some([one, it]) }
    none
  })
}

test "a requirement holds through a question that's never answered" {
  // Each question's first answer is right just when the next one's is.
  sizes = [3, 2, 2]
  var plot = plot_of(sizes, [1, 2].flat_map(n => equating(sizes, pick(n, 1), pick(n + 1, 1))))
  plot.questions[1].outcome = each(plot.questions[1].outcome, :never_answered)
  expect texts(plot) == [["33%", "34%", "33%"], ["33%", "67%"], ["33%", "67%"]]
  plot.questions[1].outcome = :contradicted
  expect texts(plot)[0] == ["34%", "33%", "33%"]
}

test "an ending is lowered with any of its answers, but only raised if it's as likely as one" {
  // The first answer is at 34.69% and shows 34%. The second question's first is at 99.9%.
  promised = Map.of([(pick(1, 4), 336), (pick(2, 1), 5_000)], it => it)
  plot = plot_of([4, 2, 3])
  (odds, ending) = (Odds(plot, promised), [pick(1, 4), pick(2, 1)])
  figures = Figures(plot, odds)
  expect [346_500, 334_000].map(chance => figures.of_ending(ending, chance).text())
    == ["34%", "33%"]

  // This one is at 33.33%, and shows 34%.
  expect [333_334, 333_000].map(chance => figures.of_ending([pick(3, 1)], chance).text())
    == ["34%", "33%"]
}

// ## A plain model

// Tries every rounding of the whole plot, as NOTES.md describes it. It shares only the prices and
// the endings with the code.
fn modeled(plot: Plot, odds: Odds) -> List<Int> {
  (picks, endings) = (plot.picks(), possible_endings(plot))
  prices = picks.map(it => odds.price(it))
  nearest = prices.map(price => price / 10_000 + if price % 10_000 >= 5_000 { 1 } else { 0 })
  all = List.filled_by(picks.size, i => i)
  places = plot.questions.map(question => all.filter(i => picks[i].question == question.id))

  var roundings: List<List<Int>> = [[]]
  for q, question in plot.questions {
    stays = question.outcome is :open and places[q].sum(i => nearest[i]) == 100
    for i in places[q] {
      choices = [nearest[i] - 1, nearest[i], nearest[i] + 1].filter(
        it => (it * 10_000 - prices[i]).abs() < 10_000 and (it == nearest[i] or not stays)
      )
      roundings = roundings.flat_map(start => choices.map(it => start + [it]))
    }
  }

  for i, answer in picks {
    for j, required in picks {
      if endings.all(ending => ending.has(required) or not ending.has(answer)) {
        roundings.retain(figures => figures[i] <= figures[j])
      }
    }
  }

  numbers = List.filled_by(places.size, q => q)
  roundings.max_by(figures => {
    adding_up = numbers.filter(q => places[q].sum(i => figures[i]) == 100)
    (
      adding_up.count(q => plot.questions[q].outcome is :open),
      adding_up.size,
      all.count(i => figures[i] == nearest[i]),
      -all.sum(i => (figures[i] * 10_000 - prices[i]).abs()),
      figures,
    )
  }) else panic("the nearest percents keep every requirement")
}

fn expect_as_modeled(plot: Plot, promised: Promised) {
  odds = Odds(plot, promised)
  figures = Figures(plot, odds)
  expect plot.picks().map(it => figures.of(it).percent()) == modeled(plot, odds)
  expect plot.picks().all(it => figures.of(it).price == odds.price(it))
}

test "the figures are the best of all the roundings" (sketch: Sketch) {
  expect_as_modeled(sketch.plot(), sketch.promised())
}

// A Sketch seldom has an answer within a point of one that it requires, so these are made to.
test "that holds where answers require each other" {
  set_time_limit(2m)
  var rng = random.new(17), short_of_100 = 0
  for _ in 0..1_000 {
    sizes = [3 + rng.below(4) * rng.below(2), 2 + rng.below(3), 2 + rng.below(2), 2]
    picks = plot_of(sizes).picks()
    var links = List<List<Pick>>(), promised = Promised()
    for n in 1..=3 {
      one = if rng.below(4) > 0 { pick(1, n) } else { picks[rng.below(picks.size)] }
      other = if rng.below(4) > 0 { pick(n + 1, 1) } else { picks[rng.below(picks.size)] }
      if one.question != other.question { links += equating(sizes, one, other) }
    }

    for _ in 0..rng.below(4) { promised[picks[rng.below(picks.size)]] = 250 * rng.below(16) }
    var plot = plot_of(sizes, links)
    if rng.below(3) == 0 { plot.questions[rng.below(4)].outcome = :never_answered }
    expect_as_modeled(plot, promised)
    figures = Figures(plot, Odds(plot, promised))
    if plot.questions[0].picks().sum(it => figures.of(it).percent()) == 99 { short_of_100 += 1 }
  }

  // Some of them have to be hard enough that a question can't add up.
  expect short_of_100 >= 10
}

test "a question that nothing is linked to always adds up" (amounts: [u16; 6]) {
  plot = plot_of([each(2..=6)])
  promised = Map.of(plot.picks(), it => (it, Int(amounts[it.answer - 1]) % 6_000))
  figures = Figures(plot, Odds(plot, promised))
  expect plot.picks().sum(it => figures.of(it).percent()) == 100
}
