// A ready-made draft, for an editor who wants to try the game before writing their own.
import ../share/plot { Answer, Link, Pick, Question, Wording }
import ../share/publishing { Additions }
import ./state { Cover, Draft }

pub const cover = Cover {
  title: "The Letter at Harrow End",
  blurb: "On the night that old Sir Giles dies, an unsigned letter warns the household not to read his will. His heir, Edmund, has been lost at sea for three years.",
}

pub fn draft() -> Draft {
  questions = [
    ask(1, "Who sent the letter?", [
      "Miss Vane, the governess",
      "Dr. Pell",
      "Edmund",
      "Lady Harrow",
    ]),
    ask(2, "Did Edmund survive the wreck?", ["He survived", "He drowned"]),
    ask(3, "Who inherits Harrow End?", ["Edmund", "Cousin Julian", "Clara, the ward"]),
    ask(4, "How did Sir Giles die?", ["In his sleep", "By poison", "By his own hand"]),
  ]

  links = [
    link(5, (1, 3), (2, 2), "The dead don't write letters."),
    link(6, (2, 2), (3, 1), "Nor do they inherit."),
    link(7, (2, 1), (3, 2), "Julian only stands next in line if Edmund is gone."),
    link(8, (1, 2), (4, 1), "The doctor would have had nothing to warn them of."),
  ]

  Draft { additions: Additions { questions, links }, last_id: 8 }
}

fn ask(id: Int, text: Str, answers: [Str]) -> Question {
  numbered = List.filled_by(answers.size, i => Answer { id: i + 1, text: answers[i] })
  Question { id, wording: Wording { text, answers: numbered } }
}

// Each pair is a question's number and an answer's.
fn link(id: Int, first: (Int, Int), second: (Int, Int), reason: Str) -> Link {
  Link { id, picks: [first, second].map(((question, answer)) => Pick { question, answer }), reason }
}
