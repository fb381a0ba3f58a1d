import test_tabs { BrowserTab, css }
import server/scenarios { TestClient }
import ../share/plot { Answer }
import ./account { joined }
import ./main { play }
import ./people { invited }
import ./serials { Cover }

with scenarios

// The answers' ids count from 1.
pub fn worded(text: Str, answers: [Str]) -> Wording {
  Wording {
    text,
    answers: List.filled_by(answers.size, i => Answer { id: i + 1, text: answers[i] }),
  }
}

// Returns Eve, and the id of a serial that she has just started.
pub fn new_serial() -> (TestClient, Text) {
  (eve, _) = invited("eve", :editor)
  id = eve.send(Server.serials.start(Cover { title: "The Letter", blurb: "" }))
  (eve, id)
}

fn ask_by_form(tab: BrowserTab, text: Str, answers: [Str]) {
  tab.click("Add a question")
  tab.type("Question", text)
  for i, answer in answers {
    if i >= 2 { tab.click("Add an answer") }
    tab.type("Answer {i + 1}", answer)
  }

  tab.click("Add to the draft")
}

test "an editor drafts a question, rewords it and removes it" with test_tabs {
  play(() => {
    (eve, id) = new_serial()
    tab = eve.open_tab("/serials/{id}/desk")
    ask_by_form(tab, "Who sent it?", ["Vicar", "Cook", "Niece"])
    expect tab.texts(css(".answers li")) == ["Vicar", "Cook", "Niece"]

    tab.click("Edit Who sent it?")
    tab.type("Question", "Who wrote it?")
    tab.click("Remove answer 2")
    tab.click("Save")
    expect tab.texts(css(".answers li")) == ["Vicar", "Niece"]

    tab.click("Remove Who wrote it?")
    tab.click("Remove")
    expect tab.count(css(".question")) == 0
  })
}

test "two answers that are the same are refused, and the typing stays" with test_tabs {
  play(() => {
    (eve, id) = new_serial()
    tab = eve.open_tab("/serials/{id}/desk")
    ask_by_form(tab, "Who sent it?", ["Vicar", "vicar"])
    expect tab.is_visible("Give 2 to 6 answers, all different.")
    expect tab.value("Question") == "Who sent it?"
  })
}

test "a draft can't grow too large to price" {
  play(() => {
    (eve, id) = new_serial()
    asking = Server.drafting.add_question(id, worded("Which?", ["A", "B", "C", "D", "E", "F"]))
    for _ in 0..4 { eve.send(asking) }
    expect eve.send(asking) fails e and e.message.contains("over 2,000 combinations")
  })
}

test "neither a reader nor another editor can read or change a draft" {
  play(() => {
    (_, id) = new_serial()
    for outsider in [joined("ann"), invited("fay", :editor).0] {
      expect outsider.send(Server.drafting.draft(id)) fails _
      expect outsider.send(Server.drafting.add_question(id, worded("Who?", ["A", "B"]))) fails _
    }
  })
}

test "a link stays with its answers through a rewording, and goes when one does" with test_tabs {
  play(() => {
    (eve, id) = new_serial()
    tab = eve.open_tab("/serials/{id}/desk")
    ask_by_form(tab, "Who sent it?", ["Vicar", "Cook", "Niece"])
    expect tab.is_disabled("Add a link")
    ask_by_form(tab, "Who inherits?", ["Son", "Ward"])
    tab.click("Add a link")
    tab.click("Who inherits? Ward")
    tab.click("Mark as impossible")
    expect tab.is_visible("Choose one answer to each of two or more questions.")
    tab.click("Who sent it? Vicar")
    tab.click("Who sent it? Cook")
    tab.click("Mark as impossible")
    expect tab.texts(css(".links .pick")) == ["Who sent it? Cook", "Who inherits? Ward"]

    tab.click("Edit Who sent it?")
    tab.type("Answer 2", "Chef")
    tab.click("Remove answer 1")
    tab.click("Save")
    expect tab.texts(css(".links strong")) == ["Chef", "Ward"]

    tab.click("Edit Who sent it?")
    tab.click("Add an answer")
    tab.type("Answer 3", "Maid")
    tab.click("Remove answer 1")
    tab.click("Save")
    expect tab.count(css(".links li")) == 0
  })
}
