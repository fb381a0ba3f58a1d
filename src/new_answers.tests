// A new answer to a published question: a `NewAnswer` in the draft, and then a
// `PublishedNewAnswer`.
import calls { Edit }
import tasks
import test_tabs { css }
import server/scenarios { TestClient, becomes_true, kill, start, wait }
import ../share/plot { AnswerText, Pick }
import ./drafting
import ./guessing
import ./helpers {
  alive, back, backing, bring_back, contradicting, chances, clear, cook, dead, draft_answer, joined,
  julian, never_answering, points, post_chapter, price_of, publish_answer, publish_draft,
  published_serial, published_with, publishing_draft, remove_drafted_answer, revealing, survived,
  unmasked, warnings, worded,
}
import ./main { play }
import ./standings

with scenarios

const first = Pick { question: 1, answer: 1 }
const second = Pick { question: 1, answer: 2 }

// One question, whose answers show 33%, 58% and 9%. Returns the editor, Ann, Bo and its serial's
// id.
fn busy_serial() -> (TestClient, TestClient, TestClient, Text) {
  ((eve, id), ann, bo) =
    (published_with([worded("Who?", ["A", "B", "C"])]), joined("ann"), joined("bo"))
  expect ann.send(backing(ann, id, first, 500)).payout == 999
  expect bo.send(backing(bo, id, second, 500)).payout == 1_403
  (eve, ann, bo, id)
}

test "a new answer opens at an even share, and the guesses before it lose if it's right"
    with test_tabs {
  play(() => {
    ((eve, ann, bo, id), cy) = (busy_serial(), joined("cy"))
    (stale, guesses) = (backing(cy, id, first, 100), ann.send(Server.guessing.mine(id)))
    fourth = draft_answer(eve, id, 1, "D")
    expect chances(ann, id) == ["33%", "58%", "9%"]
    publish_draft(eve, id)
    expect chances(ann, id) == ["25%", "44%", "6%", "25%"]
    expect points(ann, id) == 500 and ann.send(Server.guessing.mine(id)) == guesses
    expect cy.send(stale) fails e and e.message.contains("The price has changed")
    back(cy, id, fourth, 100)
    expect chances(ann, id)[3] == "35%"

    before = [first, second, fourth].map(pick => price_of(ann, id, pick))
    kill()
    start([])
    expect [first, second, fourth].map(pick => price_of(ann, id, pick)) == before
    post_chapter(eve, id, [revealing(fourth)])
    expect bo.send(Server.standings.list(id))[1..].map(row => (row.name, row.winnings))
      == [("ann", -500), ("bo", -500)]
  })
}

test "a cleared answer has no share, but counts toward the six" with test_tabs {
  play(() => {
    (eve, id) = published_with([worded("Who?", ["A", "B", "C", "D"])])
    clear(eve, id, [first])
    _ = publish_answer(eve, id, 1, "E")
    expect chances(eve, id) == ["0%", "25%", "25%", "25%", "25%"]
    bring_back(eve, id, [first])
    expect chances(eve, id) == List.filled(5, "20%")
    _ = publish_answer(eve, id, 1, "F")
    if each(false, true) { clear(eve, id, [first, second]) }
    expect draft_answer(eve, id, 1, "G") fails e and e.message.contains("up to 6 answers")
  })
}

test "the share allows for links that are published with it" with test_tabs {
  play(() => {
    (eve, id) = unmasked()
    never_aboard = draft_answer(eve, id, survived.question, "He was never aboard")
    expect eve.open_tab("/serials/{id}/desk").texts(css(".shifts strong, .shifts .number")) == [
      "He survived", "100% → 50%", "Edmund", "50% → 42%", "Cousin Julian", "0% → 17%",
      "Clara, the ward", "50% → 41%",
    ]

    eve.send(Server.drafting.add_link(id, [never_aboard, julian], ""))
    expect eve.open_tab("/serials/{id}/desk").texts(css(".shifts strong")) == ["He survived"]
    publish_draft(eve, id)
    expect chances(eve, id)[..6] == ["50%", "0%", "50%", "50%", "0%", "50%"]
  })
}

test "a draft has one new answer, which counts toward the combinations" {
  play(() => {
    (eve, id) = published_with(List.filled(5, worded("Who?", ["A", "B", "C", "D"])))
    clear(eve, id, [first])
    for question_id in 1..=3 {
      _ = draft_answer(eve, id, question_id, "E")
      expect draft_answer(eve, id, 5, "E") fails e and e.message.contains("one new answer")
      publish_draft(eve, id)
    }

    expect draft_answer(eve, id, 4, "E") fails e and e.message.contains("over 2,000 combinations")
  })
}

test "it's for a published, open question, and differs from the other answers" {
  play(() => {
    (eve, id) = published_serial()
    post_chapter(eve, id, [revealing(alive)])
    clear(eve, id, [cook])
    eve.send(Server.drafting.add_question(id, worded("Why?", ["Love", "Money"])))
    expect draft_answer(eve, id, 5, "Spite") fails e and e.message.contains("that's been published")
    expect draft_answer(eve, id, 2, "Missing") fails e and e.message.contains("no longer open")
    expect draft_answer(eve, id, 1, " COOK") fails e and e.message.contains("already has")
    niece = draft_answer(eve, id, 1, "Niece")
    expect eve.send(
      Server.drafting.reword_answer(id, niece.answer, Edit<AnswerText>.of("Niece", "vicar"))
    ) fails e and e.message.contains("already has")
  })
}

test "it has to be able to be right, and its links go when it does" {
  play(() => {
    (eve, id) = published_serial()
    niece = draft_answer(eve, id, 1, "Niece")
    for fate in [alive, dead] { eve.send(Server.drafting.add_link(id, [niece, fate], "")) }
    expect publish_draft(eve, id) fails e
      and e.message.contains("“Who sent it? Niece” could never be right")
    remove_drafted_answer(eve, id)
    expect eve.send(Server.drafting.draft(id)).is_empty()

    // A stale screen can't reword the next one.
    _ = draft_answer(eve, id, 1, "Niece")
    expect eve.send(
      Server.drafting.reword_answer(id, niece.answer, Edit<AnswerText>.of("Niece", "Aunt"))
    ) fails e and e.message == "That answer has been published or removed."
  })
}

test "it holds up the draft if its question closes first" {
  play(() => {
    (eve, id) = published_serial()
    _ = draft_answer(eve, id, 1, "Niece")
    post_chapter(eve, id, [each(revealing(cook), contradicting(cook), never_answering(cook))])
    eve.send(Server.drafting.add_question(id, worded("Why?", ["Love", "Money"])))
    expect publish_draft(eve, id) fails e and e.message.ends_with("Remove “Niece” from the draft.")
    remove_drafted_answer(eve, id)
    publish_draft(eve, id)
  })
}

// ## Through the page

test "an editor drafts an answer, rewords it, links it and removes it" with test_tabs {
  play(() => {
    (eve, id) = published_serial()
    desk = eve.open_tab("/serials/{id}/desk")
    desk.click("Add a new answer")
    desk.type("Question", "Does he live?")
    desk.type("Answer", "dead")
    desk.click("Add to the draft")
    expect desk.has_text(css("dialog"), "That question already has this answer.")
    desk.type("Answer", "Missing")
    desk.click("Add to the draft")
    expect desk.texts(css(".new-answer h3, .new-answer .chance-bar"))
      == ["Does he live?", "Missing New answer 33%"]
    expect desk.is_disabled("Add a new answer")

    desk.click("Add a link")
    desk.click("Does he live? Missing")
    desk.click("How does it end? Wedding")
    desk.click("Mark as impossible")
    desk.click("Edit Missing")
    desk.type("Answer", "Lost")
    desk.click("Save")
    expect desk.texts(css(".links strong")) == ["Lost", "Wedding"]

    post_chapter(eve, id, [revealing(alive)])
    expect becomes_true(15s, () => desk.is_disabled("Publish the draft"))
    expect desk.has_text(css(".alert"), "“Does he live?” is no longer open")
    desk.click("Remove Lost")
    desk.click("Remove")
    expect eve.send(Server.drafting.draft(id)).is_empty()
  })
}

test "the board marks it as new until the next chapter" with test_tabs {
  play(() => {
    (eve, ann, _, id) = busy_serial()
    post_chapter(eve, id, [])
    _ = publish_answer(eve, id, 1, "D")
    tab = ann.open_tab("/serials/{id}")
    expect tab.texts(css(".chance-bar")) == ["A 25%", "B 44%", "C 6%", "D New 25%"]
    post_chapter(eve, id, [])
    expect becomes_true(15s, () => tab.texts(css(".chance-bar"))[3] == "D 25%")
  })
}

test "the board doesn't credit readers with the ending that a head start makes likeliest"
    with test_tabs {
  play(() => {
    (eve, id) = published_with([worded("Who?", ["A", "B"]), worded("Why?", ["X", "Y"])])
    ann = joined("ann")
    (x, y) = (Pick { question: 2, answer: 1 }, Pick { question: 2, answer: 2 })
    eve.send(Server.drafting.add_link(id, [draft_answer(eve, id, 1, "C"), y], ""))
    publish_draft(eve, id)
    shown = css(".endings h2, .endings p, .endings strong")
    expect ann.open_tab("/serials/{id}").texts(shown)
      == ["5 possible endings", "The likeliest ending, at 33%:", "C", "X"]

    expect ann.send(backing(ann, id, x, 100)).payout == 145
    expect ann.open_tab("/serials/{id}").texts(shown)
      == ["5 possible endings", "The likeliest ending, at 36%:", "C", "X"]
  })
}

test "the editor is shown how the odds will move, and is stopped if a guess changes that"
    with test_tabs {
  play(() => {
    (eve, ann, _, id) = busy_serial()
    _ = draft_answer(eve, id, 1, "D")
    desk = eve.open_tab("/serials/{id}/desk")
    expect desk.texts(css(".shifts li"))
      == ["Who? A 33% → 25%", "Who? B 58% → 44%", "Who? C 9% → 6%"]
    desk.click("Publish the draft")
    expect warnings(desk)[1..]
      == ["“Who? A” from 33% to 25%", "“Who? B” from 58% to 44%", "“Who? C” from 9% to 6%"]

    back(ann, id, first, 500)
    wait(each(0s, 15s))
    desk.click("Publish")
    expect desk.has_text(css("body"), "The odds have moved since you were shown")
    expect chances(ann, id).size == 3

    desk.click("Publish the draft")
    expect warnings(desk)[1] == "“Who? A” from 67% to 50%"
    desk.click("Publish")
    expect chances(ann, id) == ["50%", "22%", "3%", "25%"]
  })
}

test "of a guess and a new answer that race, only the first is taken" {
  play(() => {
    (eve, ann, _, id) = busy_serial()
    _ = draft_answer(eve, id, 1, "D")
    (guess, publication) = (backing(ann, id, first, 500), publishing_draft(eve, id))
    simulate(only: [], () => {
      replies = tasks.map_index(2, i => if i == 0 {
        ann.post_call(guess)
      } else {
        eve.post_call(publication)
      })

      expect replies.count(reply => reply.status() == 200) == 1
      expect points(ann, id) == (if replies[0].status() == 200 { 0 } else { 500 })
    })
  })
}
