// Twins are answers to one question that differ only in case or spacing.
import calls { Edit }
import test_tabs { css }
import server/scenarios
import ../share/plot { AnswerText }
import ./drafting
import ./helpers { draft_answer, new_serial, publish_draft, published_example, survived, worded }
import ./main { play }

with scenarios

const wreck = survived.question

test "a new answer can't be a twin of one that's published, nor be reworded to one" {
  play(() => {
    (eve, id) = published_example()
    for twin in ["He  survived", " he  SURVIVED ", "He\tsurvived", "He\u{a0}survived"] {
      expect draft_answer(eve, id, wreck, twin) fails e
        and e.message == "That question already has this answer."
    }

    added = draft_answer(eve, id, wreck, "He survived, but changed")
    change = Edit<AnswerText>.of("He survived, but changed", "He  drowned")
    expect eve.send(Server.drafting.reword_answer(id, added.answer, change)) fails e
      and e.message == "That question already has this answer."
    publish_draft(eve, id)
  })
}

test "a question can't be drafted with twins, nor be reworded to have them" with test_tabs {
  play(() => {
    (eve, id) = new_serial()
    desk = eve.open_tab("/serials/{id}/desk")
    desk.click("Add a question")
    desk.type("Question", "Who?")
    desk.type("Answer 1", "The butler")
    desk.type("Answer 2", "The  butler")
    desk.click("Add to the draft")
    expect desk.is_visible("Give 2 to 6 answers, all different.")
    desk.type("Answer 1", "Mc Coy")
    desk.type("Answer 2", "McCoy")
    desk.click("Add to the draft")
    expect desk.texts(css(".answer-text")) == ["Mc Coy", "McCoy"]

    desk.click("Edit Who?")
    desk.type("Answer 2", "Mc  Coy")
    desk.click("Save")
    expect desk.is_visible("Give 2 to 6 answers, all different.")
    expect eve.send(Server.drafting.draft(id)).questions.map(it => it.wording)
      == [worded("Who?", ["Mc Coy", "McCoy"])]
    publish_draft(eve, id)
  })
}
