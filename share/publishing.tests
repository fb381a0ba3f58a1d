import ./plot { Outcome, Wording, pick, plot_of }

test "an unlinked question only counts toward the limit on endings while it's open" {
  expect size_problem(plot_of([5, 5, 5, 4, 4])) is none
  var plot = plot_of([5, 5, 5, 4, 4, 2])
  expect size_problem(plot) is not none
  plot.questions[5].outcome = each(Outcome.settled(1), :contradicted, :never_answered)
  expect size_problem(plot) is none
  expect size_problem(plot_of(List.filled(each(40, 41), 6))) is not none
}

test "a serial can have 40 questions and 80 links, and no more" {
  (questions, links) = each((40, 80), (41, 80), (40, 81))
  var plot = plot_of(List.filled(questions, 2), List.filled(links, [pick(1, 1), pick(2, 2)]))
  for edit question in plot.questions { question.outcome = :settled(1) }
  expect (size_problem(plot) is none) == ((questions, links) == (40, 80))
}

test "a link joins answers to different open questions, and says something new" {
  var plot = plot_of([2, 2, 2, 2], [[pick(1, 1), pick(2, 1)]])
  plot.questions[3].outcome = :settled(1)
  expect link_problem(plot, [pick(1, 1), pick(2, 2)]) is none
  refused: List<List<Pick>> = [
    [],
    [pick(1, 1)],
    [pick(1, 1), pick(1, 2)],
    [pick(1, 1), pick(2, 3)],
    [pick(1, 1), pick(5, 1)],
    [pick(1, 1), pick(4, 1)],
    [pick(2, 1), pick(1, 1)],
    [pick(1, 1), pick(2, 1), pick(3, 1)],
  ]

  for picks in refused { expect link_problem(plot, picks) is not none }
}

// The first question is published, and the second is drafted.
fn problem_with(links: [List<Pick>]) -> Text {
  whole = plot_of([2, 2], links)
  published = Plot { questions: whole.questions[..1] }
  draft_problem(published, Additions { questions: whole.questions[1..], links: whole.links })
    else "none"
}

test "a draft can't rule out a published answer, or offer a hopeless one" {
  expect problem_with([[pick(1, 1), pick(2, 1)], [pick(1, 2), pick(2, 2)]]) == "none"
  expect problem_with([[pick(1, 2), pick(2, 1)], [pick(1, 2), pick(2, 2)]])
    .contains("would rule out “Question 1? Answer 2”")
  expect problem_with([[pick(1, 1), pick(2, 2)], [pick(1, 2), pick(2, 2)]])
    .contains("“Question 2? Answer 2” could never be right")
}

test "an answer that a settlement has already ruled out doesn't hold up a draft" {
  var published = plot_of([2, 2], [[pick(1, 1), pick(2, 1)]])
  published.questions[0].outcome = :settled(1)
  expect draft_problem(published, Additions { questions: plot_of([2, 2, 2]).questions[2..] })
    is none
}

// ## Twins

// The last is the first two run together, which is a different answer from them.
table Word | small: Str | capital: Str {
  mc       | "mc"       | "MC"
  coy      | "çoy"      | "Çoy"
  mccoy    | "mcçoy"    | "McÇoy"
}

table Space   | text: Str {
  plain       | " "
  tab         | "\t"
  line_feed   | "\n"
  no_break    | "\u{a0}"
  narrow      | "\u{202f}"
  em          | "\u{2003}"
  ideographic | "\u{3000}"
}

// One way of typing up to three words. Each gap has a space, and the ends have only the extra ones.
data Typing { is_capital: [Bool; 3], gaps: [Space; 3], extra: [[Space?; 2]; 4] }
type Words = List<Word> where 1 <= it.size <= 3

fn Typing.answer(self, id: Int, words: Words) -> Answer {
  extra = @extra.map(spaces => spaces.map(space => space?.text else "").join(""))
  var text = copy extra[0]
  for i, word in words {
    if i > 0 { text.add(@gaps[i].text) }
    text.add(if @is_capital[i] { word.capital } else { word.small })
    text.add(extra[i + 1])
  }

  Answer { id, text }
}

test "two answers can be published together just if their words differ, however they're typed" (
  words: Words,
  other_words: Words,
  typing: Typing,
  other_typing: Typing,
) {
  compared = each(words, other_words)
  (first, second) = (typing.answer(1, words), other_typing.answer(3, compared))
  var published = plot_of([2])
  published.questions[0].wording.answers[0] = first
  added = Additions { new_answer: NewAnswer { question: 1, answer: second } }
  expect (draft_problem(published, added) is none) == (compared != words)

  is_accepted = Answers.of([first, second]) is some(answers)
    and draft_problem(
      Plot {},
      Additions { questions: [Question { id: 1, wording: Wording { text: "Who?", answers } }] },
    ) is none
  expect is_accepted == (compared != words)
}
