import ./plot { pick }

fn priced(prices: [List<Price>]) -> List<PricedQuestion> {
  List.filled_by(prices.size, q => PricedQuestion {
    answers: List.filled_by(prices[q].size, a => Priced {
      pick: pick(q + 1, a + 1),
      price: prices[q][a],
    }),
    is_open: true,
  })
}

// In each pair of `needs`, the first answer requires the second.
fn figures(questions: [PricedQuestion], needs: [(Pick, Pick)] = []) -> List<List<Int>> {
  moved = best_moves(questions, needs.map(((answer, required)) => Requirement {
    answer: questions[answer.question - 1].answers[answer.answer - 1],
    required: questions[required.question - 1].answers[required.answer - 1],
  }))

  questions.map(question => question.answers.map(answer => answer.percent(moved)))
}

fn alone(prices: List<Price>) -> List<Int> { figures(priced([prices]))[0] }

const thirds: List<Price> = [333_334, 333_334, 333_334]
const one_third: List<Price> = [333_334, 666_667]

test "figures that add up stay as they are" {
  expect alone([334_000, 336_000, 330_000]) == [33, 34, 33]
  expect alone([0, 1_000_000]) == [0, 100]
}

test "the price that was nearest to rounding the other way moves" {
  expect alone([332_000, 334_000, 333_000, 1_000]) == [33, 34, 33, 0]
  expect alone([207_000, 305_500, 487_500]) == [21, 30, 49]
  expect alone([3_000, 994_000, 3_000]) == [0, 100, 0]
}

test "between equals, the first gets the higher figure" {
  expect alone(thirds) == [34, 33, 33]
  expect alone(List.filled(6, 166_667)) == [17, 17, 17, 17, 16, 16]
  expect alone([125_000, 875_000]) == [13, 87]
  expect alone([875_000, 125_000]) == [88, 12]
  expect alone([0] + thirds) == [0, 34, 33, 33]
}

test "an answer isn't raised above one that it requires, or lowered below one that requires it" {
  expect figures(priced([thirds, one_third]), [(pick(1, 1), pick(2, 1))])
    == [[33, 34, 33], [33, 67]]
  sixths = priced([List.filled(6, 166_667), [166_667, 833_334]])
  expect figures(sixths, [(pick(2, 1), pick(1, 6))]) == [[17, 17, 17, 16, 16, 17], [17, 83]]
}

test "answers that require each other move together" {
  needs = [(pick(1, 1), pick(2, 2)), (pick(1, 2), pick(2, 3)), (pick(1, 3), pick(2, 1))]
  expect figures(priced([thirds, thirds]), needs + needs.map(((one, other)) => (other, one)))
    == [[34, 33, 33], [33, 34, 33]]
}

test "a question doesn't add up if every move is barred, unless a hidden one can give way" {
  var questions = priced([thirds, one_third, one_third, one_third])
  needs = List.filled_by(3, n => (pick(1, n + 1), pick(n + 2, 1)))
  expect figures(questions, needs) == [[33, 33, 33], [33, 67], [33, 67], [33, 67]]
  questions[2].is_open = false
  expect figures(questions, needs) == [[33, 34, 33], [33, 67], [34, 66], [33, 67]]
}

test "a question makes more moves than it would alone, if the others can't add up without them" {
  // The first two can each only raise their first answer, and those need two of the third's raised.
  questions = priced([thirds, thirds, thirds, one_third])
  var needs: List<(Pick, Pick)> = [(pick(1, 1), pick(3, 1)), (pick(2, 1), pick(3, 2))]
  for barred in [pick(1, 2), pick(1, 3), pick(2, 2), pick(2, 3)] {
    needs.push((barred, pick(4, 1)))
  }

  expect figures(questions, needs) == [[34, 33, 33], [33, 33, 33], [34, 33, 33], [33, 67]]

  roomier = priced([thirds, thirds, [333_334, 333_334, 166_667, 83_334, 83_334], one_third])
  expect figures(roomier, needs) == [[34, 33, 33], [34, 33, 33], [34, 34, 16, 8, 8], [33, 67]]
}
