import ./plot { Outcome, pick, plot_of }

test "only the open questions count toward the limit on endings" {
  expect size_problem(plot_of([5, 5, 5, 4, 4])) is none
  var plot = plot_of([5, 5, 5, 4, 4, 2])
  expect size_problem(plot) is not none
  plot.questions[5].outcome = each(Outcome.settled(1), :called_off)
  expect size_problem(plot) is none
  expect size_problem(plot_of(List.filled(each(40, 41), 6))) is not none
}

test "a link joins answers to different open questions, and says something new" {
  var plot = plot_of([2, 2, 2, 2], [[pick(1, 1), pick(2, 1)]])
  plot.questions[3].outcome = :settled(1)
  expect link_problem(plot, [pick(1, 1), pick(2, 2)]) is none
  refused: List<List<Pick>> = [
    [],
    [pick(1, 1)],
    [pick(1, 1), pick(1, 2)],
    [pick(1, 1), pick(2, 3)],
    [pick(1, 1), pick(5, 1)],
    [pick(1, 1), pick(4, 1)],
    [pick(2, 1), pick(1, 1)],
    [pick(1, 1), pick(2, 1), pick(3, 1)],
  ]

  for picks in refused { expect link_problem(plot, picks) is not none }
}
