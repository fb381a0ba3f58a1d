// Plays the example just as README.md does, so change the two together.
import test_tabs { css, open_tab }
import server/scenarios { becomes_true }
import ./helpers { join_by_form, signed_in }
import ./main { play }

test "the example goes from a draft to a guess, a chapter and the standings"
    with scenarios, test_tabs {
  play(() => {
    desk = signed_in("admin").open_tab("/")
    desk.click("Start from an example")
    desk.click("Publish the draft")
    desk.click("Publish")

    ann = open_tab("/")
    join_by_form(ann, "Ann")
    ann.click("The Letter at Harrow End")
    senders = css(".question:first-child .chance")
    expect ann.texts(css(".purse strong")) == ["1,000"]
    expect ann.texts(senders) == ["32%", "21%", "16%", "31%"]

    ann.click("Guess Edmund, for “Who sent the letter?”")
    ann.click("100")
    expect ann.texts(css(".terms dd")) == ["478", "378"]
    moves = ann.texts(css(".ripples .move"))
    expect moves.size == 5 and moves[0] == "16% → 27%"
    expect ann.is_visible("And 2 other answers.")
    ann.click("Back it")
    expect ann.texts(senders) == ["28%", "18%", "27%", "27%"]
    expect ann.texts(css(".chance-bar"))[4] == "He survived 63%"

    desk.type("Chapter title", "The Postmark")
    desk.type("Who sent the letter?", "Edmund")
    desk.click("Post the chapter")
    desk.click("Post it")
    expect becomes_true(15s, () => ann.texts(css(".purse strong")) == ["1,478"])
    expect ann.texts(css(".chance-bar"))[0] == "He survived 100%"
    ann.click("Standings")
    expect ann.texts(css("td .place, td .name, td .signed")) == ["1", "Ann", "+378"]
  })
}
