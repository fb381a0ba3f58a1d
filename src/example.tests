// The example, for other tests to start from.
import server/scenarios { TestClient }
import ./chapters { post_chapter, revealing }
import ./drafting { new_serial, publish_draft }
import ./serials

// The ids of some answers in the example.
pub const pell = Pick { question: 1, answer: 2 }
const edmund_sent_it = Pick { question: 1, answer: 3 }
pub const survived = Pick { question: 2, answer: 1 }
pub const drowned = Pick { question: 2, answer: 2 }
pub const edmund_inherits = Pick { question: 3, answer: 1 }
pub const julian = Pick { question: 3, answer: 2 }
pub const clara = Pick { question: 3, answer: 3 }
pub const poison = Pick { question: 4, answer: 2 }

pub fn published_example() -> (TestClient, Text) {
  (eve, _) = new_serial()
  id = eve.send(Server.serials.start_example())
  publish_draft(eve, id)
  (eve, id)
}

// The example, once Edmund has been settled as the sender.
pub fn unmasked() -> (TestClient, Text) {
  (eve, id) = published_example()
  post_chapter(eve, id, [revealing(edmund_sent_it)])
  (eve, id)
}
