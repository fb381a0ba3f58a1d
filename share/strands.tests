import ./plot { Sketch, pick, plot_of }

fn sorted_groups(plot: Plot) -> List<Group> {
  groups(plot).filter(group => not group.is_empty()).map(group => group.sorted()).sorted()
}

test "links tie questions together through one that's never answered, but no other that's over" {
  var plot = plot_of([2, 2, 2, 2], [[pick(1, 1), pick(2, 2)], [pick(2, 2), pick(3, 2)]])
  expect sorted_groups(plot) == [[1, 2, 3], [4]]
  plot.questions[1].outcome = :never_answered
  expect sorted_groups(plot) == [[1, 2, 3], [4]]
  plot.questions[1].outcome = each(:settled(1), :settled(2), :contradicted)
  expect sorted_groups(plot) == [[1], [2], [3], [4]]
}

test "the strands allow just what the whole plot's endings do" (sketch: Sketch) {
  plot = sketch.plot()
  endings = possible_endings(plot)
  expect can_end(plot) == not endings.is_empty()
  expect possible_answers(plot) == plot.picks().filter(it => allow(endings, it))
}

test "links are kept even when none of their questions is open" {
  var plot = plot_of([2, 2, 2], [[pick(1, 1), pick(2, 2)], [pick(2, 1), pick(3, 2)]])
  plot.questions[0].outcome = :settled(1)
  plot.questions[1].outcome = :never_answered
  plot.questions[2].outcome = :settled(2)
  expect not can_end(plot)
}

test "a chain of unanswered questions is in play only while it reaches an open one" {
  var plot = plot_of([2, 2, 2, 2, 2], List.filled_by(3, i => [pick(i + 1, 1), pick(i + 2, 2)]))
  plot.questions[0].outcome = :settled(1)
  for i in [1, 2] { plot.questions[i].outcome = :never_answered }
  expect questions_in_play(plot).map(it => it.id) == [2, 3, 4, 5]
  expect links_in_play(plot) == plot.links
  plot.questions[3].outcome = each(:settled(1), :settled(2), :contradicted, :never_answered)
  expect questions_in_play(plot).map(it => it.id) == [5] and links_in_play(plot).is_empty()
}

test "what's in play matches a plain search from the open questions" (sketch: Sketch) {
  plot = sketch.plot()
  standing = plot.links.filter(link => link.picks.all(it => match plot.outcome(it.question) {
    :open | :never_answered => true
    :settled(answer) => answer == it.answer
    :contradicted => false
  }))

  var reached = Set.of(plot.open_questions().map(it => it.id))
  for _ in plot.questions {
    for link in standing {
      if not link.picks.any(it => reached.has(it.question)) { continue }
      for it in link.picks {
        if plot.outcome(it.question) is :never_answered { _ = reached.add(it.question) }
      }
    }
  }

  expect questions_in_play(plot) == plot.questions.filter(it => reached.has(it.id))
  expect links_in_play(plot)
    == standing.filter(link => link.picks.any(it => reached.has(it.question)))
}
