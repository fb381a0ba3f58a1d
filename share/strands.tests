import ./plot { Sketch, pick, plot_of }

fn sorted_groups(plot: Plot) -> List<Group> {
  groups(plot).filter(group => not group.is_empty()).map(group => group.sorted()).sorted()
}

test "links tie questions together through one that's never answered, but no other that's over" {
  var plot = plot_of([2, 2, 2, 2], [[pick(1, 1), pick(2, 2)], [pick(2, 2), pick(3, 2)]])
  expect sorted_groups(plot) == [[1, 2, 3], [4]]
  plot.questions[1].outcome = :never_answered
  expect sorted_groups(plot) == [[1, 2, 3], [4]]
  plot.questions[1].outcome = each(:settled(1), :settled(2), :called_off)
  expect sorted_groups(plot) == [[1], [2], [3], [4]]
}

test "the strands allow just what the whole plot's endings do" (sketch: Sketch) {
  plot = sketch.plot()
  endings = possible_endings(plot)
  expect can_end(plot) == not endings.is_empty()
  expect possible_answers(plot) == plot.picks().filter(it => allow(endings, it))
}

test "links are kept even when none of their questions is open" {
  var plot = plot_of([2, 2, 2], [[pick(1, 1), pick(2, 2)], [pick(2, 1), pick(3, 2)]])
  plot.questions[0].outcome = :settled(1)
  plot.questions[1].outcome = :never_answered
  plot.questions[2].outcome = :settled(2)
  expect not can_end(plot)
}
