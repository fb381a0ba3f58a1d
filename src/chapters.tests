import tasks
import test_tabs { css }
import server/scenarios { becomes_true, kill, start }
import ../share/plot { Pick }
import ./helpers {
  alive, back, back_edmund, backing, contradicting, cook, dead, edmund, edmund_inherits,
  edmund_sent_it, invited, joined, never_answering, new_serial, points, poison, post_chapter,
  posting, price_of, published_example, published_serial, revealing, survived, vicar, wedding,
}
import ./main { play }
import ./serials

with scenarios

test "a chapter pays those who were right, gives everyone 100, and lasts through a restart" {
  play(() => {
    ((eve, id), ann, bo) = (published_serial(), joined("ann"), joined("bo"))
    back(ann, id, edmund, 100)
    back(bo, id, vicar, 30)
    back(bo, id, alive, 50)
    post_chapter(eve, id, [revealing(edmund)])
    kill()
    start([])
    expect points(ann, id) == 1_000 - 100 + 400 + 100

    // That Edmund is alive now follows, but it's only paid when it's settled.
    expect points(bo, id) == 1_000 - 30 - 50 + 100
    expect (price_of(bo, id, alive), price_of(bo, id, dead)) == (1_000_000, 0)
    expect points(joined("late"), id) == 1_100
  })
}

test "no guess is taken on what's settled, called off, ruled out or certain" {
  play(() => {
    ((eve, id), ann) = (published_serial(), joined("ann"))
    stale = backing(ann, id, edmund, 50)
    post_chapter(eve, id, [revealing(edmund), contradicting(wedding)])
    expect ann.send(stale) fails e and e.message.contains("has been settled")
    expect back(ann, id, cook, 50) fails e and e.message.contains("has been settled")
    expect back(ann, id, wedding, 50) fails e and e.message.contains("has been called off")
    expect back(ann, id, dead, 50) fails e and e.message.contains("has been ruled out")
    expect back(ann, id, alive, 50) fails e and e.message.contains("nothing to win")
    expect points(ann, id) == 1_100
  })
}

test "a guess that races a settlement is either paid in full or costs nothing" {
  play(() => {
    ((eve, id), ann) = (published_serial(), joined("ann"))
    (guess, chapter) = (backing(ann, id, edmund, 100), posting(eve, id, [revealing(edmund)]))
    simulate(only: [], () => {
      replies =
        tasks.map_index(2, i => if i == 0 { ann.post_call(guess) } else { eve.post_call(chapter) })
      expect points(ann, id) == (if replies[0].status() == 200 { 1_400 } else { 1_100 })
    })
  })
}

test "the impossible can't be settled, but contradicting a question refunds it and lifts its link" {
  play(() => {
    ((eve, id), ann) = (published_serial(), joined("ann"))
    back(ann, id, alive, 200)
    expect post_chapter(eve, id, [revealing(edmund), revealing(dead)]) fails e
      and e.message.contains("marked as impossible")
    post_chapter(eve, id, [revealing(edmund), contradicting(dead)])
    expect points(ann, id) == 1_100
  })
}

test "a question is settled once, in one way, with one of its own answers" {
  play(() => {
    (eve, id) = published_serial()
    expect post_chapter(eve, id, [revealing(cook), revealing(vicar)]) fails e and e.kind is :invalid
    expect post_chapter(eve, id, [revealing(Pick { question: each(2, 9), answer: 3 })]) fails e
      and e.kind is :invalid
    twice = posting(eve, id, [revealing(cook)])
    eve.send(twice)
    expect eve.send(twice) fails e and e.message.contains("Another chapter has just been posted")
    expect post_chapter(eve, id, [each(revealing(vicar), contradicting(cook))]) fails e
      and e.kind is :invalid
  })
}

test "neither a reader nor another editor can post a chapter" {
  play(() => {
    (_, id) = published_serial()
    for outsider in [joined("ann"), invited("fay", :editor).0] {
      expect post_chapter(outsider, id, [revealing(cook)]) fails e
        and e.message == "Only this serial's editor can do that."
    }
  })
}

test "a serial that's still a draft can't have a chapter" {
  play(() => {
    (eve, _) = new_serial()
    id = eve.send(Server.serials.start_example())
    expect post_chapter(eve, id, []) fails e and e.message == "Publish some questions first."
  })
}

// ## Through the page

test "a chapter may have just a title, and then warns of nothing" with test_tabs {
  play(() => {
    (eve, id) = published_example()
    desk = eve.open_tab("/serials/{id}/desk")
    desk.type("Chapter title", "A Quiet Night")
    desk.click("Post the chapter")
    expect desk.texts(css("dialog p")) == ["It settles nothing, and it can't be taken back."]
    desk.click("Post it")
    expect points(joined("ann"), id) == 1_100
  })
}

test "a recap can have 600 characters, however many bytes they take" with test_tabs {
  play(() => {
    (eve, id) = published_example()
    desk = eve.open_tab("/serials/{id}/desk")
    desk.type("Chapter title", "The Café")
    desk.type("What happened", "é".repeat(601))
    desk.click("Post the chapter")
    expect desk.is_visible("Keep this to 600 characters.")
    desk.type("What happened", "é".repeat(600))
    desk.click("Post the chapter")
    desk.click("Post it")
    expect eve.send(Server.serials.one(id)).chapters.map(it => it.recap) == ["é".repeat(600)]
  })
}

test "an editor posts a chapter, and a reader's open slip closes" with test_tabs {
  play(() => {
    (eve, id) = published_serial()
    (desk, reader) = (eve.open_tab("/serials/{id}/desk"), joined("ann").open_tab("/serials/{id}"))
    reader.click(back_edmund)
    desk.type("Chapter title", "The Postmark")
    desk.type("What happened", "It came by sea.")
    desk.type("Who sent it?", "Edmund")
    desk.type("Does he live?", "Dead")
    expect desk.has_text(css(".alert"), "marked as impossible")
      and desk.is_disabled("Post the chapter")
    desk.type("Does he live?", "Still open")
    desk.type("How does it end?", "The story broke a link, or gave another answer")
    desk.click("Post the chapter")
    expect desk.has_text(css("dialog"), "Who sent it? Edmund. How does it end? Called off, as")
    desk.click("Post it")
    expect desk.value("Chapter title") == ""

    expect becomes_true(15s, () => reader.is_visible("This question is no longer open."))
    reader.click("Back to the odds")
    expect reader.texts(css(".chance")) == ["100%", "0%"]
    expect reader.is_disabled("Guess Alive, for “Does he live?”")
    expect reader.is_disabled("Guess Dead, for “Does he live?”")
    reader.click("The Postmark")
    expect reader.is_visible("It came by sea.")
    expect reader.texts(css(".revelation h3")) == ["Edmund", "Called off"]
  })
}

test "an editor who declines to confirm posts nothing, and keeps their typing" with test_tabs {
  play(() => {
    (eve, id) = published_serial()
    desk = eve.open_tab("/serials/{id}/desk")
    desk.type("Chapter title", "The Postmark")
    desk.click("Post the chapter")
    desk.click("Cancel")
    expect desk.value("Chapter title") == "The Postmark"
    expect eve.send(Server.serials.one(id)).chapters.is_empty()
  })
}

test "after a chapter, the board drops what no longer matters" with test_tabs {
  play(() => {
    ((eve, id), ann) = (published_serial(), joined("ann"))
    back(ann, id, edmund, 100)
    back(ann, id, edmund, 20)
    back(ann, id, cook, 300)
    back(ann, id, wedding, 500)
    post_chapter(eve, id, [revealing(dead)])
    tab = ann.open_tab("/serials/{id}")
    expect tab.texts(css(".latest")) == ["Latest: Chapter 1, which closed 1 question"]
    expect tab.texts(css(".holding"))[1] == "You staked 120, but it's been ruled out."
    expect tab.texts(css(".endings strong")) == ["Cook", "Wedding"]
    expect tab.is_visible("4 possible endings") and tab.count(css(".links li")) == 1

    post_chapter(eve, id, [revealing(cook)])
    expect becomes_true(15s, () => tab.is_visible("2 possible endings"))
    expect tab.count(css(".links li")) == 0
    tab.click("Chapters")
    expect tab.texts(css(".chapter h2")) == ["Chapter 2", "Chapter 1"]
    expect tab.texts(css(".revelation h3")) == ["Cook", "Dead"]
    tab.click("Serials")
    expect tab.texts(css(".serial-card .badge")) == ["1 open question"]
  })
}

test "once every question is closed, the board has no endings and no links" with test_tabs {
  play(() => {
    (eve, id) = published_example()
    settled = [edmund_sent_it, edmund_inherits, survived].map(pick => revealing(pick))
    post_chapter(eve, id, settled + [never_answering(poison)])
    tab = joined("ann").open_tab("/serials/{id}")
    expect tab.is_visible("No questions are open. The editor may ask more as the story goes on.")
    expect tab.count(css(".endings, .links")) == 0
    tab.click("Serials")
    expect tab.texts(css(".serial-card .badge")) == ["0 open questions"]
  })
}
