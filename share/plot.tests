// Small plots for the tests. Questions and answers are numbered from 1.

pub fn pick(question: Int, answer: Int) -> Pick { Pick { question, answer } }

// `sizes` has the number of answers to each question.
pub fn plot_of(sizes: [Int], links: [List<Pick>] = []) -> Plot {
  var plot = Plot {}
  for i, size in sizes {
    answers = List.filled_by(size, n => Answer { id: n + 1, text: "Answer {n + 1}" })
    plot.questions.push(Question {
      id: i + 1,
      wording: Wording { text: "Question {i + 1}?", answers },
    })
  }

  for i, picks in links { plot.links.push(Link { id: i + 1, picks }) }
  plot
}

test "a question has 2 to 6 answers, which differ by more than their case" {
  (vicar, cook) = (Answer { id: 1, text: "The vicar" }, Answer { id: 2, text: "The cook" })
  expect Answers.of([vicar, cook]) is not none
  expect Answers.of([vicar]) is none
  expect Answers.of(List.filled_by(7, n => Answer { id: n, text: "{n}" })) is none
  expect Answers.of([vicar, Answer { id: 2, text: " the VICAR" }]) is none
  expect Answers.of([vicar, Answer { ..cook, id: 1 }]) is none
}
