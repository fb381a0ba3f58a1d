// Small plots for the tests. Questions and answers are numbered from 1.

pub fn pick(question: Int, answer: Int) -> Pick { Pick { question, answer } }

// `sizes` has the number of answers to each question.
pub fn plot_of(sizes: [Int], links: [List<Pick>] = []) -> Plot {
  var plot = Plot {}
  for i, size in sizes {
    answers = List.filled_by(size, n => Answer { id: n + 1, text: "Answer {n + 1}" })
    plot.questions.push(Question {
      id: i + 1,
      wording: Wording { text: "Question {i + 1}?", answers },
    })
  }

  for i, picks in links { plot.links.push(Link { id: i + 1, picks }) }
  plot
}

// What a generated plot is made from. A link has two or three answers.
pub type Sketch { questions: [SketchedQuestion; 5], links: List<(u8, u8, u8?)> }
  where links.size <= 6

data SketchedQuestion { has_third_answer: Bool, turn: Turn, cleared: Cleared, amounts: [u8; 3] }
type Cleared = nobody | still_nobody | first | third
type Turn = open | still_open | first | second | never_answered | contradicted

pub fn Sketch.plot(self) -> Plot {
  var plot = plot_of(@questions.map(it => if it.has_third_answer { 3 } else { 2 }))
  picks = plot.picks()
  for i, (first, second, third) in @links {
    chosen = [some(first), some(second), third].filter_map(n => some(picks[(try n) % picks.size]))
    if Set.of(chosen.map(it => it.question)).size == chosen.size {
      plot.links.push(Link { id: i + 1, picks: chosen })
    }
  }

  for i, question in @questions {
    plot.questions[i].outcome = match question.turn {
      :open | :still_open => :open
      :first => :settled(1)
      :second => :settled(2)
      :never_answered => :never_answered
      :contradicted => :contradicted
    }

    if question.cleared is :first { plot.questions[i].cleared = [1] }
    if question.cleared is :third and question.has_third_answer { plot.questions[i].cleared = [3] }
  }

  plot
}

// Many of these are multiples of 500, which put a price where any change in its rounding shows.
pub fn Sketch.promised(self) -> Map<Pick, Int> {
  Map.of(@plot().picks(), it => {
    amount = Int(@questions[it.question - 1].amounts[it.answer - 1])
    (it, if amount % 4 == 3 { amount * 7 } else { amount % 4 * 500 })
  })
}

test "a question has 2 to 6 answers, which differ by more than their case" {
  (vicar, cook) = (Answer { id: 1, text: "The vicar" }, Answer { id: 2, text: "The cook" })
  expect Answers.of([vicar, cook]) is not none
  expect Answers.of([vicar]) is none
  expect Answers.of(List.filled_by(7, n => Answer { id: n, text: "{n}" })) is none
  expect Answers.of([vicar, Answer { id: 2, text: " the VICAR" }]) is none
  expect Answers.of([vicar, Answer { ..cook, id: 1 }]) is none
}
