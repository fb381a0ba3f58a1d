import test_tabs { BrowserTab, css }
import server/scenarios
import ./helpers {
  alive, back, drafted_serial, edmund, invited, joined, new_serial, publish_draft,
  published_example, published_serial, sender, vicar, wedding, worded, wreck,
}
import ./main { play }
import ./serials

with scenarios

fn ask_by_form(tab: BrowserTab, text: Str, answers: [Str]) {
  tab.click("Add a question")
  tab.type("Question", text)
  for i, answer in answers {
    if i >= 2 { tab.click("Add an answer") }
    tab.type("Answer {i + 1}", answer)
  }

  tab.click("Add to the draft")
}

test "an editor drafts a question, rewords it and removes it" with test_tabs {
  play(() => {
    (eve, id) = new_serial()
    tab = eve.open_tab("/serials/{id}/desk")
    ask_by_form(tab, "Who sent it?", ["Vicar", "Cook", "Niece"])
    expect tab.texts(css(".answer-text")) == ["Vicar", "Cook", "Niece"]

    tab.click("Edit Who sent it?")
    tab.type("Question", "Who wrote it?")
    tab.click("Remove answer 2")
    tab.click("Save")
    expect tab.texts(css(".answer-text")) == ["Vicar", "Niece"]

    tab.click("Remove Who wrote it?")
    tab.click("Remove")
    expect tab.count(css(".question")) == 0
  })
}

test "two answers that are the same are refused, and the typing stays" with test_tabs {
  play(() => {
    (eve, id) = new_serial()
    tab = eve.open_tab("/serials/{id}/desk")
    ask_by_form(tab, "Who sent it?", ["Vicar", "vicar"])
    expect tab.is_visible("Give 2 to 6 answers, all different.")
    expect tab.value("Question") == "Who sent it?"
  })
}

test "a click beside the dialog doesn't throw away a question, but Escape still cancels it"
    with test_tabs {
  play(() => {
    (eve, id) = new_serial()
    tab = eve.open_tab("/serials/{id}/desk")
    tab.click("Add a question")
    tab.type("Question", "Who is the ghost?")
    tab.point_at(css("dialog"), -30.0, 10.0)
    tab.pointer_down()
    tab.pointer_up()
    expect tab.count(css("dialog")) == 1 and tab.value("Question") == "Who is the ghost?"
    tab.press("escape")
    expect tab.count(css("dialog")) == 0
  })
}

test "a draft can't grow too large to price" {
  play(() => {
    (eve, id) = new_serial()
    asking = Server.drafting.add_question(id, worded("Which?", ["A", "B", "C", "D", "E", "F"]))
    for _ in 0..4 { eve.send(asking) }
    expect eve.send(asking) fails e and e.message.contains("over 2,000 combinations")
  })
}

test "neither a reader nor another editor can read or change a draft" {
  play(() => {
    (_, id) = new_serial()
    for outsider in [joined("ann"), invited("fay", :editor).0] {
      expect outsider.send(Server.drafting.draft(id)) fails _
      expect outsider.send(Server.drafting.add_question(id, worded("Who?", ["A", "B"]))) fails _
    }
  })
}

test "a link stays with its answers through a rewording, and goes when one does" with test_tabs {
  play(() => {
    (eve, id) = new_serial()
    tab = eve.open_tab("/serials/{id}/desk")
    ask_by_form(tab, "Who sent it?", ["Vicar", "Cook", "Niece"])
    expect tab.is_disabled("Add a link")
    ask_by_form(tab, "Who inherits?", ["Son", "Ward"])
    tab.click("Add a link")
    tab.click("Who inherits? Ward")
    tab.click("Mark as impossible")
    expect tab.is_visible("Choose one answer to each of two or more questions.")
    tab.click("Who sent it? Vicar")
    tab.click("Who sent it? Cook")
    tab.click("Mark as impossible")
    expect tab.texts(css(".links .pick")) == ["Who sent it? Cook", "Who inherits? Ward"]

    tab.click("Edit Who sent it?")
    tab.type("Answer 2", "Chef")
    tab.click("Remove answer 1")
    tab.click("Save")
    expect tab.texts(css(".links strong")) == ["Chef", "Ward"]

    tab.click("Edit Who sent it?")
    tab.click("Add an answer")
    tab.type("Answer 3", "Maid")
    tab.click("Remove answer 1")
    tab.click("Save")
    expect tab.count(css(".links li")) == 0
  })
}

test "a link's reason can have 200 characters, however many bytes they take" with test_tabs {
  play(() => {
    (eve, id) = published_example()
    tab = eve.open_tab("/serials/{id}/desk")
    tab.click("Add a link")
    tab.click("{sender} Dr. Pell")
    tab.click("{wreck} He drowned")
    tab.type("Why not? Readers will see this.", "é".repeat(201))
    tab.click("Mark as impossible")
    expect tab.is_visible("Keep the reason to 200 characters.")
    tab.type("Why not? Readers will see this.", "é".repeat(200))
    tab.click("Mark as impossible")
    expect eve.send(Server.drafting.draft(id)).links.map(it => it.reason) == ["é".repeat(200)]
  })
}

test "an editor sees the opening odds, and readers find the serial once it's published"
    with test_tabs {
  play(() => {
    ((eve, id), ann) = (drafted_serial(), joined("ann"))
    tab = eve.open_tab("/serials/{id}/desk")
    expect tab.texts(css(".chance")) == ["40%", "40%", "20%", "60%", "40%", "50%", "50%"]
    expect ann.send(Server.serials.shelf()).is_empty()
    expect ann.send(Server.serials.one(id)) fails e and e.kind is :not_found

    tab.click("Publish the draft")
    tab.click("Publish")
    expect tab.count(css(".question")) == 0
    expect ann.send(Server.serials.one(id)).plot.questions.size == 3
  })
}

test "a link that would rule out a published answer holds up the draft" with test_tabs {
  play(() => {
    (eve, id) = published_serial()
    eve.send(Server.drafting.add_link(id, [edmund, alive], ""))
    tab = eve.open_tab("/serials/{id}/desk")
    expect tab.has_text(css(".alert"), "would rule out “Who sent it? Edmund”")
    expect tab.is_disabled("Publish the draft")
    expect publish_draft(eve, id) fails e and e.message.contains("would rule out")
    tab.click("Remove link 1")
    expect eve.send(Server.drafting.draft(id)).is_empty()
  })
}

test "a stale screen can't publish a changed draft, or reword what's been published" {
  play(() => {
    (eve, id) = drafted_serial()
    seen = eve.send(Server.drafting.draft(id))
    eve.send(Server.drafting.add_question(id, worded("A spoiler?", ["Yes", "No"])))
    expect eve.send(Server.drafting.publish(id, Seen.of(seen))) fails e
      and e.code == "changed_elsewhere"

    publish_draft(eve, id)
    change = Edit.of(seen.questions[0].wording, worded("Who?", ["A", "B"]))
    expect eve.send(Server.drafting.reword_question(id, 1, change)) fails e
      and e.message == "That question has been published or removed."
  })
}

test "a question that's added later opens at odds that follow the guesses so far" with test_tabs {
  play(() => {
    ((eve, id), ann) = (published_serial(), joined("ann"))
    back(ann, id, wedding, 500)
    eve.send(Server.drafting.add_question(id, worded("Is there cake?", ["Yes", "No"])))
    eve.send(Server.drafting.add_link(id, [wedding, Pick { question: 5, answer: 2 }], ""))

    // A wedding with cake weighs 3, and a funeral weighs 1 with it and 1 without.
    desk = eve.open_tab("/serials/{id}/desk")
    expect desk.texts(css(".chance")) == ["80%", "20%"]
    expect desk.texts(css(".shifts li"))
      == ["How does it end? Wedding 75% → 60%", "How does it end? Funeral 25% → 40%"]
    publish_draft(eve, id)
    expect ann.open_tab("/serials/{id}").texts(css(".chance"))[5..] == ["60%", "40%", "80%", "20%"]
  })
}
