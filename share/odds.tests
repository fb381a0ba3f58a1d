import ./endings { possible_endings }
import ./percentage { percent }
import ./plot { Sketch, pick, plot_of }

fn percents(plot: Plot, promised: Promised) -> List<List<Int>> {
  odds = Odds(plot, promised)
  plot.questions.map(question => question.picks().map(it => percent(odds.price(it))))
}

fn promising(amounts: [(Pick, Int)]) -> Promised { Map.of(amounts, it => it) }

// The endings are 11, 21 and 22, with either answer to the third question, which isn't linked.
fn linked() -> Plot { plot_of([2, 2, 2], [[pick(1, 1), pick(2, 2)]]) }

test "before any guess, every possible ending is as likely as the next" {
  expect percents(linked(), Map()) == [[33, 67], [67, 33], [50, 50]]
}

test "500 points double an answer's odds, move what's linked, and leave the rest" {
  // The endings now weigh 2, 1 and 1.
  expect percents(linked(), promising([(pick(1, 1), 500)])) == [[50, 50], [75, 25], [50, 50]]
}

test "a settled question's guesses stop counting, however large they were" {
  var plot = linked()
  plot.questions[0].outcome = :settled(2)
  promised = promising([(pick(1, 1), 1_000_000), (pick(2, 2), 1_000)])
  expect percents(plot, promised) == [[0, 100], [20, 80], [50, 50]]
}

test "a chain of links holds through a question that's never answered, but not a broken one" {
  // Each question's first answer requires the next one's.
  var plot = plot_of([2, 2, 2], [[pick(1, 1), pick(2, 2)], [pick(2, 1), pick(3, 2)]])
  promised = promising([(pick(1, 1), 1_160)])
  expect percents(plot, promised) == [[62, 38], [75, 25], [87, 13]]
  plot.questions[1].outcome = :never_answered
  expect percents(plot, promised) == [[62, 38], [75, 25], [87, 13]]
  plot.questions[1].outcome = :contradicted
  expect percents(plot, promised) == [[83, 17], [0, 0], [50, 50]]
}

test "no other price moves by a millionth when the story never answers a question" (
  sketch: Sketch,
) {
  plot = sketch.plot()
  before = Odds(plot, sketch.promised())
  for i, question in plot.questions {
    if question.outcome is not :open { continue }
    var later = copy plot
    later.questions[i].outcome = :never_answered
    after = Odds(later, sketch.promised())
    for other in plot.picks().filter(it => it.question != question.id) {
      expect after.price(other) == before.price(other)
    }
  }
}

test "the prices match a plain calculation over every ending" (amounts: [u8; 7]) {
  plot = plot_of([3, 2, 2], [[pick(1, 1), pick(2, 2)], [pick(1, 2), pick(2, 1), pick(3, 1)]])
  picks = plot.questions.flat_map(question => question.picks())
  odds = Odds(plot, promising(List.filled_by(7, i => (picks[i], Int(amounts[i]) * 10))))
  var weights = List.filled(7, 0.0), total = 0.0
  for a in 0..3 {
    for b in 3..5 {
      for c in 5..7 {
        if (a, b) == (0, 4) or (a, b, c) == (1, 3, 5) { continue }
        weight = F64(2).pow(F64(Int(amounts[a]) + amounts[b] + amounts[c]) / 50.0)
        for i in [a, b, c] { weights[i] += weight }
        total += weight
      }
    }
  }

  for i in 0..7 {
    expect (F64(odds.price(picks[i])) - weights[i] / total * 1e6).abs() < 1.01
  }
}

fn weight_of_all(endings: [Ending], promised: Promised) -> F64 {
  endings.sum(ending => F64(2).pow(F64(ending.sum(it => promised.get(it) else 0)) / 500.0))
}

test "pricing each strand by itself matches weighing the whole plot's endings" (sketch: Sketch) {
  (plot, promised) = (sketch.plot(), sketch.promised())
  (odds, endings) = (Odds(plot, promised), possible_endings(plot))
  for answer in plot.picks() {
    own = endings.filter(ending => ending.has(answer))
    if own.is_empty() {
      expect odds.price(answer) == 0
      continue
    }

    chance = weight_of_all(own, promised) / weight_of_all(endings, promised)
    expect (F64(odds.price(answer)) - chance * 1e6).abs() < 1.01
    for other in plot.picks() {
      expect odds.forces(answer, other) == own.all(ending => ending.has(other))
    }
  }
}

test "the likeliest ending and the count of endings span the strands that have an open question" {
  var plot = linked()
  promised = promising([(pick(1, 1), 500), (pick(3, 2), 1_000)])
  expect Odds(plot, promised).ending_count() == 6
  expect Odds(plot, promised).likeliest_ending() is some((ending, 400_000))  // 50% of 80%
    and ending.sorted_by(it => it.question) == [pick(1, 1), pick(2, 1), pick(3, 2)]
  expect Odds(plot, promising([(pick(1, 1), 500)])).likeliest_ending() is none

  for i in [1, 2] { plot.questions[i].outcome = :never_answered }
  expect Odds(plot, promised).ending_count() == 3
  expect Odds(plot, promised).likeliest_ending() == some(([pick(1, 1), pick(2, 1)], 500_000))
}

test "a guess on one strand doesn't move another's price by a millionth" (amount: u16) {
  promised = promising([(pick(1, 1), 1_000), (pick(2, 1), Int(amount))])
  expect Odds(plot_of([2, 2]), promised).price(pick(1, 1)) == 800_000
}

// ## Head starts

fn evened(take plot: Plot, promised: Promised, new: Pick) -> Plot {
  head_start = even_head_start(plot, promised, new)
  plot.new_answers.push(PublishedNewAnswer { pick: new, head_start, chapter_count: 0 })
  plot
}

test "a head start gives an even share, and later guesses move it like any other" {
  var promised = promising([(pick(1, 1), 999), (pick(1, 2), 1_403)])
  plot = evened(plot_of([4]), promised, pick(1, 4))
  expect percents(plot, promised) == [[25, 44, 6, 25]]
  promised[pick(1, 4)] = 500
  expect percents(plot, promised) == [[20, 35, 5, 40]]
}

test "an answer that has most of the endings starts behind" {
  plot = evened(linked(), Map(), pick(1, 2))
  expect plot.new_answers[0].head_start == -500
  expect percents(plot, Map()) == [[50, 50], [75, 25], [50, 50]]
}

test "the share is even to a fiftieth of a point, however much has been staked" (sketch: Sketch) {
  scale = each(0, 1, 37, 1_000_000_000_000)
  promised = Map.of(sketch.promised().keys(), it => (it, sketch.promised()[it] * scale))

  // Each answer in turn is the new one, so each also meets the head starts of those before it.
  var plot = sketch.plot()
  possible = strands.possible_answers(plot)
  for new in possible {
    plot = evened(plot, promised, new)
    even = certain / possible.count(it => it.question == new.question)
    expect (Odds(plot, promised).price(new) - even).abs() <= 200
  }
}
