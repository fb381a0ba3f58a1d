import ./odds { Odds }
import ./percentage { percent }
import ./plot { Outcome, Sketch, pick, plot_of }

fn clearing(plot: Plot, picks: List<Pick>) -> Plot {
  with_clearings(plot, Clearings { cleared: picks })
}

fn percents(plot: Plot, promised: Map<Pick, Int> = Map()) -> List<Int> {
  plot.picks().map(it => percent(Odds(plot, promised).price(it)))
}

test "the endings that are left keep their weights" {
  promised = Map.of([(pick(1, 1), 500), (pick(1, 2), 1_000_000)], it => it)
  expect percents(clearing(plot_of([3]), [pick(1, 2)]), promised) == [67, 0, 33]
}

test "links carry a clearing, until its question is contradicted and they're lifted" {
  var plot = clearing(plot_of([2, 2], [[pick(1, 1), pick(2, 2)]]), [pick(1, 2)])
  expect percents(plot) == [100, 0, 100, 0]
  plot.questions[0].outcome = :never_answered
  expect percents(plot) == [100, 0, 100, 0]
  plot.questions[0].outcome = :contradicted
  expect percents(plot)[2..] == [50, 50]
}

test "clearing an answer and bringing it back restores every price" (sketch: Sketch) {
  plot = sketch.plot()
  before = Odds(plot, sketch.promised())
  for chosen in plot.picks().filter(it => plot.has_open(it) and not plot.is_cleared(it)) {
    cleared = clearing(plot, [chosen])
    expect Odds(cleared, sketch.promised()).price(chosen) == 0
    after = Odds(with_clearings(cleared, Clearings { brought_back: [chosen] }), sketch.promised())
    expect plot.picks().all(it => after.price(it) == before.price(it))
  }
}

test "a chapter names open questions' answers, once each, and only to change them" {
  var plot = clearing(plot_of([3, 2]), [pick(1, 1), pick(2, 1)])
  plot.questions[1].outcome = each(Outcome.settled(2), :contradicted, :never_answered)
  expect clearing_problem(plot, Clearings { cleared: [pick(1, 2)], brought_back: [pick(1, 1)] })
    is none
  refused = [
    Clearings { cleared: [pick(1, 1)] },
    Clearings { brought_back: [pick(1, 2)] },
    Clearings { cleared: [pick(1, 2), pick(1, 2)] },
    Clearings { brought_back: [pick(1, 1), pick(1, 1)] },
    Clearings { cleared: [pick(1, 1)], brought_back: [pick(1, 1)] },
    Clearings { cleared: [pick(1, 2)], brought_back: [pick(1, 2)] },
    Clearings { cleared: [pick(1, 4)] },
    Clearings { cleared: [pick(3, 1)] },
    Clearings { cleared: [pick(2, 2)] },
    Clearings { brought_back: [pick(2, 1)] },
  ]

  for clearings in refused { expect clearing_problem(plot, clearings) is not none }
}
