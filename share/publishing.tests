import ./plot { Outcome, plot_of }

test "only the open questions count toward the limit on endings" {
  expect size_problem(plot_of([5, 5, 5, 4, 4])) is none
  var plot = plot_of([5, 5, 5, 4, 4, 2])
  expect size_problem(plot) is not none
  plot.questions[5].outcome = each(Outcome.settled(1), :called_off)
  expect size_problem(plot) is none
  expect size_problem(plot_of(List.filled(each(40, 41), 6))) is not none
}
