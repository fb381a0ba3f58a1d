// The two reasons for calling a question off.
import test_tabs { css }
import server/scenarios { TestClient, kill, start, wait }
import ../share/plot { Pick, Wording }
import ./drafting
import ./helpers {
  back, backing, broke_a_link, contradicting, chances, clara, death, drafted_with, in_his_sleep,
  joined, julian, lady_harrow, never_answering, new_serial, points, post_chapter, price_of, propose,
  publish_draft, published_example, published_with, revealing, survived, unmasked, vane, warnings,
  worded, wreck,
}
import ./main { play }
import ./serials
import ./standings

with scenarios

const a_yes = Pick { question: 1, answer: 1 }
const b_yes = Pick { question: 2, answer: 1 }
const b_no = Pick { question: 2, answer: 2 }
const c_yes = Pick { question: 3, answer: 1 }
const c_no = Pick { question: 3, answer: 2 }

fn abc() -> List<Wording> { ["A?", "B?", "C?"].map(text => worded(text, ["Yes", "No"])) }

// Yes to A requires yes to B, which requires yes to C. Ann has staked 500 on A's yes. Returns the
// editor, Ann and the serial's id.
fn chain() -> (TestClient, TestClient, Text) {
  ((eve, id), ann) = (drafted_with(abc()), joined("ann"))
  eve.send(Server.drafting.add_link(id, [a_yes, b_no], "A needs B."))
  eve.send(Server.drafting.add_link(id, [b_yes, c_no], "B needs C."))
  publish_draft(eve, id)
  expect ann.send(backing(ann, id, a_yes, 500)).payout == 1_160
  (eve, ann, id)
}

// ## The story never answers it

test "the other answers keep their prices, and it takes no more guesses" with test_tabs {
  play(() => {
    (eve, ann, id) = chain()
    before = [a_yes, c_yes].map(pick => price_of(ann, id, pick))
    post_chapter(eve, id, [never_answering(b_yes)])
    expect chances(ann, id) == ["62%", "38%", "87%", "13%"]
    expect [a_yes, c_yes].map(pick => price_of(ann, id, pick)) == before
    expect back(ann, id, b_yes, 50) fails e and e.message.contains("has been called off")
  })
}

test "its guesses are refunded and count for nothing, but the prices that they moved stay"
    with test_tabs {
  play(() => {
    ((eve, ann, id), bo) = (chain(), joined("bo"))
    expect bo.send(backing(bo, id, b_no, 200)).payout == 593
    expect chances(ann, id) == ["47%", "53%", "57%", "43%", "78%", "22%"]
    post_chapter(eve, id, [never_answering(b_yes)])
    expect chances(ann, id) == ["47%", "53%", "78%", "22%"]
    expect points(bo, id) == 1_100 and bo.send(Server.standings.list(id)).is_empty()
  })
}

test "an answer that was ruled out by way of it stays ruled out" with test_tabs {
  play(() => {
    ((eve, id), ann) = (unmasked(), joined("ann"))
    post_chapter(eve, id, [never_answering(survived)])
    expect chances(ann, id)[..3] == ["50%", "0%", "50%"]
    expect back(ann, id, julian, 50) fails e and e.message.contains("has been ruled out")
  })
}

test "a later chapter has to keep to its links, even after a restart" with test_tabs {
  play(() => {
    (eve, ann, id) = chain()
    post_chapter(eve, id, [never_answering(b_yes)])
    if each(false, true) {
      kill()
      start([])
    }

    before = ann.send(Server.serials.one(id))
    expect post_chapter(eve, id, [revealing(a_yes), revealing(c_no)]) fails e
      and e.message.ends_with("say that the story broke a link.")
    expect ann.send(Server.serials.one(id)) == before
    post_chapter(eve, id, [revealing(a_yes)])
    expect chances(ann, id) == ["100%", "0%"]
  })
}

test "so does the chapter that calls it off, and neither reason can be changed later" {
  play(() => {
    (eve, _, id) = chain()
    expect post_chapter(eve, id, [
      revealing(a_yes),
      never_answering(b_yes),
      revealing(c_no),
    ]) fails e and e.message.contains("marked as impossible")
    post_chapter(eve, id, [each(never_answering(b_yes), contradicting(b_yes))])
    for again in [never_answering(b_yes), contradicting(b_yes), revealing(b_yes)] {
      expect post_chapter(eve, id, [again]) fails e and e.message.contains("isn't open")
    }
  })
}

test "readers see those of its links that bear on an open question" with test_tabs {
  play(() => {
    ((eve, id), ann) = (unmasked(), joined("ann"))
    post_chapter(eve, id, [never_answering(survived)])
    tab = ann.open_tab("/serials/{id}")
    expect tab.count(css(".links li")) == 3
    expect tab.texts(css(".links li:first-child .pick")) == [
      "Who sent the letter? Edmund",
      "Did Edmund survive the wreck? (never answered) He drowned",
    ]

    post_chapter(eve, id, [revealing(clara)])
    expect ann.open_tab("/serials/{id}").count(css(".links li")) == 0
  })
}

test "it counts toward the combinations only while it's tied to an open question" {
  play(() => {
    (eve, id) = new_serial()
    asking = Server.drafting.add_question(id, worded("Which?", ["A", "B", "C", "D"]))
    for _ in 0..5 { eve.send(asking) }
    eve.send(Server.drafting.add_link(id, [a_yes, b_no], ""))
    publish_draft(eve, id)
    post_chapter(eve, id, [never_answering(a_yes)])
    expect eve.send(asking) fails e and e.message.contains("over 2,000 combinations")

    post_chapter(eve, id, [revealing(each(b_yes, b_no))])
    for _ in 0..2 { eve.send(asking) }
    expect eve.send(asking) fails e and e.message.contains("over 2,000 combinations")
  })
}

test "no new link can mention it, even one that was drafted while it was open" with test_tabs {
  play(() => {
    (eve, _, id) = chain()
    eve.send(Server.drafting.add_question(id, worded("D?", ["Yes", "No"])))
    d_yes = Pick { question: 6, answer: 1 }
    eve.send(Server.drafting.add_link(id, [b_no, d_yes], ""))
    post_chapter(eve, id, [never_answering(b_yes)])
    expect eve.send(Server.drafting.add_link(id, [b_yes, d_yes], "")) fails e and e.kind is :invalid
    expect publish_draft(eve, id) fails e and e.message.contains("no new link can mention it")

    desk = eve.open_tab("/serials/{id}/desk")
    expect desk.has_text(css(".alert"), "The story never answers “B?”")
    desk.click("Remove link 1")
    publish_draft(eve, id)
  })
}

// ## The story contradicts it

test "the editor is shown the links that will be lifted, and the odds then move" with test_tabs {
  play(() => {
    (eve, ann, id) = chain()
    desk = propose(eve, id, "B?", broke_a_link)
    expect warnings(desk)
      == ["These links will be lifted:", "“A? Yes” with “B? No”", "“B? Yes” with “C? No”"]
    desk.click("Post it")
    expect chances(ann, id) == ["83%", "17%", "50%", "50%"]

    // Its link to B has already gone.
    expect warnings(propose(eve, id, "A?", broke_a_link)).is_empty()
  })
}

test "the editor is shown the answers that will be possible again" with test_tabs {
  play(() => {
    (eve, id) = unmasked()
    desk = propose(eve, id, wreck, broke_a_link)
    expect warnings(desk) == [
      "These links will be lifted:",
      "“Who sent the letter? Edmund” with “{wreck} He drowned”",
      "“{wreck} He drowned” with “Who inherits Harrow End? Edmund”",
      "“{wreck} He survived” with “Who inherits Harrow End? Cousin Julian”",
      "These answers are ruled out, and will be possible again:",
      "“Who inherits Harrow End? Cousin Julian”",
    ]

    desk.click("Post it")
    expect chances(eve, id)[..3] == ["34%", "33%", "33%"]
  })
}

test "a link that's published while the editor is deciding isn't lifted unseen" with test_tabs {
  play(() => {
    (eve, _, id) = chain()
    desk = propose(eve, id, "A?", broke_a_link)
    eve.send(Server.drafting.add_link(id, [a_yes, c_no], ""))
    publish_draft(eve, id)
    wait(each(0s, 15s))
    desk.click("Post it")
    expect desk.has_text(css("main"), "That would lift a link that you weren't shown.")
    expect eve.send(Server.serials.one(id)).chapters.is_empty()

    desk.click("Post the chapter")
    expect warnings(desk)[1..] == ["“A? Yes” with “B? No”", "“A? Yes” with “C? No”"]
    desk.click("Post it")
    expect eve.send(Server.serials.one(id)).chapters.size == 1
  })
}

test "links that were drafted to it hold up the draft until they're all removed" with test_tabs {
  play(() => {
    (eve, id) = published_with(abc())
    eve.send(Server.drafting.add_link(id, [a_yes, b_no], ""))
    eve.send(Server.drafting.add_link(id, [b_yes, c_no], ""))
    post_chapter(eve, id, [contradicting(b_yes)])
    desk = eve.open_tab("/serials/{id}/desk")
    for button in [each("Remove link 1", "Remove link 2"), "Remove link 1"] {
      expect publish_draft(eve, id) fails e and e.message.contains("“B?” has been called off")
      expect desk.has_text(css(".alert"), "“B?” has been called off")
      expect desk.is_disabled("Publish the draft")
      desk.click(button)
    }

    eve.send(Server.drafting.add_link(id, [a_yes, c_no], ""))
    publish_draft(eve, id)
    expect eve.open_tab("/serials/{id}").is_visible("3 possible endings")
    expect chances(eve, id) == ["33%", "67%", "67%", "33%"]
  })
}

test "a link that was drafted to a question that's then settled still publishes" with test_tabs {
  play(() => {
    (eve, id) = published_with(abc())
    eve.send(Server.drafting.add_link(id, [a_yes, b_no], ""))
    post_chapter(eve, id, [revealing(b_yes)])
    publish_draft(eve, id)
    expect chances(eve, id) == ["50%", "50%", "50%", "50%"]
  })
}

// ## Both reasons

test "one chapter uses both reasons and settles a question, and readers are told which was which"
    with test_tabs {
  play(() => {
    (eve, ann, id) = chain()
    desk = eve.open_tab("/serials/{id}/desk")
    desk.type("Chapter title", "The End")
    desk.type("A?", "Yes")
    desk.type("B?", "The story never answers it")
    desk.type("C?", "The story broke a link, or gave another answer")
    desk.click("Post the chapter")
    expect desk.has_text(css("dialog"), "B? Called off as never answered, so its links still hold.")
    expect warnings(desk) == ["These links will be lifted:", "“B? Yes” with “C? No”"]
    desk.click("Post it")

    tab = ann.open_tab("/serials/{id}/chapters")
    expect tab.texts(css(".revelation h3")) == ["Yes", "Called off", "Called off"]
    reasons = tab.texts(css(".revelation h3 + p"))
    expect reasons[1].starts_with("The story never answers it.")
    expect reasons[2].starts_with("The story broke one of its links")
    expect points(ann, id) == 1_000 - 500 + 1_160 + 100
  })
}

test "of two questions that hold up a draft, one that's never answered is named first" {
  play(() => {
    (eve, id) = published_example()
    eve.send(Server.drafting.add_link(id, [vane, in_his_sleep], ""))
    eve.send(Server.drafting.add_link(id, [lady_harrow, survived], ""))
    post_chapter(eve, id, [contradicting(in_his_sleep), never_answering(survived)])
    advice = "so no new link can mention it. Remove any that do."
    expect publish_draft(eve, id) fails e
      and e.message == "The story never answers “{wreck}”, {advice}"
    eve.send(Server.drafting.remove_link(id, eve.send(Server.drafting.draft(id)).links[1].id))
    expect publish_draft(eve, id) fails e and e.message == "“{death}” has been called off, {advice}"
  })
}
