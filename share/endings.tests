import ./plot { pick, plot_of }

// Writes each ending as its answers' ids, such as "12".
fn written(plot: Plot) -> List<Text> {
  possible_endings(plot).map(ending => ending.map(it => "{it.answer}").join(""))
}

test "without links, every combination is possible, once" {
  expect written(plot_of([2, 3])) == ["11", "12", "13", "21", "22", "23"]
}

test "a link rules out just the endings that have all of its answers" {
  expect written(plot_of([2, 2], [[pick(1, 1), pick(2, 2)]])) == ["11", "21", "22"]
  expect written(plot_of([2, 2, 2], [[pick(1, 2), pick(2, 1), pick(3, 2)]]))
    == ["111", "112", "121", "122", "211", "221", "222"]
}

test "settling a question leaves the endings that agree, and contradicting it lifts its links" {
  var plot = plot_of([2, 2], [[pick(1, 1), pick(2, 2)]])
  plot.questions[0].outcome = :settled(1)
  expect written(plot) == ["11"]
  plot.questions[0].outcome = :contradicted
  expect written(plot) == ["1", "2"]
}
