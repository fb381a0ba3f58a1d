// Clearing an answer, and bringing it back.
import calls { Seen }
import tasks
import test_tabs { css }
import server/scenarios { TestClient, becomes_true, kill, start, wait }
import ../share/clearing { Clearings }
import ../share/odds { Price }
import ../share/warning { Warning }
import ./chapters
import ./drafting
import ./guessing
import ./helpers {
  back, backing, bring_back, broke_a_link, contradicting, chances, clara, clear, death, drowned,
  edmund_inherits, heir, joined, julian, lady_harrow, never_answering, pell, points, poison,
  post_chapter, posting, price_of, propose, publish_draft, published_example, revealing, sender,
  survived, vane, warnings, wreck,
}
import ./main { play }
import ./serials
import ./standings

with scenarios

fn prices(client: TestClient, id: Str) -> List<Price> {
  client.send(Server.serials.one(id)).plot.picks().map(pick => price_of(client, id, pick))
}

// The example, in which Ann has staked 100 on Julian. Returns the editor, Ann and the serial's id.
fn backed_julian() -> (TestClient, TestClient, Text) {
  ((eve, id), ann) = (published_example(), joined("ann"))
  expect ann.send(backing(ann, id, julian, 100)).payout == 385
  (eve, ann, id)
}

// The same, once a chapter has cleared "He drowned".
fn not_drowned() -> (TestClient, TestClient, Text) {
  (eve, ann, id) = backed_julian()
  clear(eve, id, [drowned])
  (eve, ann, id)
}

fn heirs(client: TestClient, id: Str) -> List<Text> {
  figures = chances(client, id)
  figures[figures.size - 6..figures.size - 3]
}

test "a cleared answer is in no ending, and can't be backed" with test_tabs {
  play(() => {
    ((eve, id), ann) = (published_example(), joined("ann"))
    stale = backing(ann, id, pell, 50)
    clear(eve, id, [pell])
    expect ann.open_tab("/serials/{id}").is_visible("30 possible endings")
    expect chances(ann, id)[..6] == ["40%", "0%", "20%", "40%", "60%", "40%"]
    expect chances(ann, id)[9..] == ["34%", "33%", "33%"]
    expect ann.send(stale) fails e and e.message.contains("has been ruled out")
    expect back(ann, id, pell, 50) fails e and e.message.contains("has been ruled out")
  })
}

test "its guesses wait, and bringing it back restores every price, even after a restart"
    with test_tabs {
  play(() => {
    (eve, ann, id) = backed_julian()
    expect heirs(ann, id)[1] == "31%"
    (before, guesses) = (prices(ann, id), ann.send(Server.guessing.mine(id)))
    clear(eve, id, [drowned])
    kill()
    start([])
    expect heirs(ann, id) == ["50%", "0%", "50%"]
    expect points(ann, id) == 1_000 and ann.send(Server.standings.list(id)).is_empty()

    bring_back(eve, id, [drowned])
    expect prices(ann, id) == before
    expect points(ann, id) == 1_100 and ann.send(Server.guessing.mine(id)) == guesses
  })
}

test "a chapter that doesn't fit what's cleared is refused, and changes nothing" {
  play(() => {
    (eve, ann, id) = not_drowned()
    before = ann.send(Server.serials.one(id))
    expect clear(eve, id, [edmund_inherits, clara]) fails e
      and e.message.contains("no possible ending")
    expect clear(eve, id, [survived]) fails e and e.message.contains("no possible ending")
    expect post_chapter(eve, id, [revealing(drowned)]) fails e and e.message.contains("is cleared")
    expect post_chapter(eve, id, [revealing(pell)], Clearings { cleared: [pell] }) fails e
      and e.message.contains("is cleared")
    expect clear(eve, id, [pell, drowned]) fails e and e.message.contains("already been cleared")
    expect bring_back(eve, id, [julian]) fails e and e.message.contains("isn't cleared")
    expect ann.send(Server.serials.one(id)) == before
  })
}

test "one chapter can bring an answer back and settle on it, and old guesses pay as promised" {
  play(() => {
    (eve, ann, id) = not_drowned()
    post_chapter(eve, id, [revealing(drowned), revealing(julian)], Clearings {
      brought_back: [drowned],
    })

    expect points(ann, id) == 1_485
    expect ann.send(Server.standings.list(id)).map(row => row.winnings) == [285]
  })
}

test "a question that's never answered keeps its clearings for good" {
  play(() => {
    (eve, ann, id) = not_drowned()
    before = prices(ann, id)
    post_chapter(eve, id, [never_answering(drowned)])
    expect prices(ann, id) == before and price_of(ann, id, julian) == 0
    expect bring_back(eve, id, [drowned]) fails e and e.message.contains("Only an open question")
    expect post_chapter(eve, id, [revealing(julian)]) fails e
      and e.message.contains("no possible ending")
  })
}

test "a drafted link may mention a cleared answer, and may rule it out when it's back" {
  play(() => {
    (eve, ann, id) = not_drowned()
    for other in [julian, clara] { eve.send(Server.drafting.add_link(id, [drowned, other], "")) }
    publish_draft(eve, id)
    bring_back(eve, id, [drowned])
    expect price_of(ann, id, drowned) == 0
  })
}

test "a guess that races its answer's clearing either waits or costs nothing" {
  play(() => {
    ((eve, id), ann) = (published_example(), joined("ann"))
    (guess, chapter) =
      (backing(ann, id, pell, 100), posting(eve, id, [], Clearings { cleared: [pell] }))
    simulate(only: [], () => {
      replies =
        tasks.map_index(2, i => if i == 0 { ann.post_call(guess) } else { eve.post_call(chapter) })
      expect replies[1].status() == 200 and price_of(ann, id, pell) == 0
      expect points(ann, id) == (if replies[0].status() == 200 { 1_000 } else { 1_100 })
    })
  })
}

// ## Through the page

test "an editor clears one answer and brings another back, and readers are told" with test_tabs {
  play(() => {
    (eve, ann, id) = not_drowned()
    desk = eve.open_tab("/serials/{id}/desk")
    desk.type("Chapter title", "The Alibi")
    desk.click("Clear “Dr. Pell”, for “{sender}”")
    desk.type(wreck, "He drowned (cleared)")
    expect desk.has_text(css(".alert"), "is cleared") and desk.is_disabled("Post the chapter")
    desk.type(wreck, "Still open")
    desk.click("Bring back “He drowned”, for “{wreck}”")
    desk.click("Post the chapter")
    expect warnings(desk) == [
      "These answers will be cleared:",
      "“{sender} Dr. Pell”",
      "These answers will be brought back:",
      "“{wreck} He drowned”",
      "These answers are ruled out, and will be possible again:",
      "“{heir} Cousin Julian”",
    ]

    desk.click("Post it")
    expect not desk.is_checked("Bring back “Dr. Pell”, for “{sender}”")

    tab = ann.open_tab("/serials/{id}")
    expect tab.count(css(".cleared")) == 1
    expect tab.texts(css(".question:first-child li:nth-child(2) .cleared"))
      == ["Cleared in “The Alibi”"]
    expect tab.is_disabled("Guess Dr. Pell, for “{sender}”")
    tab.click("Chapters")
    expect tab.texts(css(".chapter h2, .clearings h3, .clearings strong")) == [
      "The Alibi", "Cleared", "Dr. Pell", "Brought back", "He drowned", "Chapter 1", "Cleared",
      "He drowned",
    ]

    clear(eve, id, [drowned])
    expect ann.open_tab("/serials/{id}").texts(css(".cleared"))
      == ["Cleared in “The Alibi”", "Cleared in “Chapter 3”"]
  })
}

test "a backer sees their guess as ruled out until the answer is back" with test_tabs {
  play(() => {
    (eve, ann, id) = backed_julian()
    back(ann, id, pell, 10)
    cleared = each(drowned, julian)
    clear(eve, id, [cleared])
    tab = ann.open_tab("/serials/{id}")
    expect tab.texts(css(".holding"))[1] == "You staked 100, but it's been ruled out."
    tab.click("Your guesses")
    expect tab.texts(css("td .badge")) == ["Open", "Ruled out"]
    expect tab.texts(css(".stats dd")) == ["1,100", "0", "110"]
    bring_back(eve, id, [cleared])
    expect becomes_true(15s, () => tab.texts(css("td .badge")) == ["Open", "Open"])
  })
}

test "a tick to clear an answer doesn't bring it back when a colleague clears it first"
    with test_tabs {
  play(() => {
    (eve, id) = published_example()
    desk = eve.open_tab("/serials/{id}/desk")
    desk.click("Clear “Dr. Pell”, for “{sender}”")
    clear(eve, id, [pell])
    box = "Bring back “Dr. Pell”, for “{sender}”"
    expect becomes_true(15s, () => desk.is_visible(box))
    expect not desk.is_checked(box) and not desk.is_disabled("Post the chapter")
  })
}

// ## What the editor is shown

test "the editor is shown what a clearing rules out and makes certain" with test_tabs {
  play(() => {
    (eve, _, id) = backed_julian()
    desk = eve.open_tab("/serials/{id}/desk")
    desk.type("Chapter title", "The Raft")
    desk.click("Clear “He drowned”, for “{wreck}”")
    desk.click("Post the chapter")
    expect warnings(desk) == [
      "These answers will be cleared:",
      "“{wreck} He drowned”",
      "These answers will be ruled out:",
      "“{heir} Cousin Julian”",
      "These answers will be certain:",
      "“{wreck} He survived”",
    ]
  })
}

test "so they are for a chapter that only settles, leaving out its own question" with test_tabs {
  play(() => {
    (eve, id) = published_example()
    expect warnings(propose(eve, id, sender, "Edmund")) == [
      "These answers will be ruled out:",
      "“{wreck} He drowned”",
      "“{heir} Cousin Julian”",
      "These answers will be certain:",
      "“{wreck} He survived”",
    ]
  })
}

test "contradicting a question lifts its clearings, and the editor is shown what that frees"
    with test_tabs {
  play(() => {
    (eve, ann, id) = not_drowned()
    desk = propose(eve, id, wreck, broke_a_link)
    expect warnings(desk)[4..] == [
      "These clearings will be lifted:",
      "“{wreck} He drowned”",
      "These answers are ruled out, and will be possible again:",
      "“{heir} Cousin Julian”",
    ]

    desk.click("Post it")
    expect heirs(ann, id) == ["27%", "46%", "27%"]
    expect bring_back(eve, id, [drowned]) fails e and e.message.contains("Only an open question")
    expect ann.open_tab("/serials/{id}/chapters")
      .has_text(css(".revelation"), "Its links and clearings were lifted")
  })
}

test "the warning lists a contradicted question's clearings, but not those of one never answered"
    with test_tabs {
  play(() => {
    (eve, id) = published_example()
    clear(eve, id, [poison])
    expect warnings(propose(eve, id, death, broke_a_link)) == [
      "These links will be lifted:",
      "“{sender} Dr. Pell” with “{death} In his sleep”",
      "These clearings will be lifted:",
      "“{death} By poison”",
    ]

    expect warnings(propose(eve, id, death, "The story never answers it")).is_empty()
  })
}

test "it goes by the chapter's own clearings, which come first" with test_tabs {
  play(() => {
    (eve, id) = published_example()
    clear(eve, id, [poison])
    desk = eve.open_tab("/serials/{id}/desk")
    desk.click("Bring back “By poison”, for “{death}”")
    desk.click("Clear “By his own hand”, for “{death}”")
    desk.type("Chapter title", "The Twist")
    desk.type(death, broke_a_link)
    desk.click("Post the chapter")
    expect warnings(desk)[6..] == ["These clearings will be lifted:", "“{death} By his own hand”"]
    desk.click("Post it")
    expect eve.send(Server.serials.one(id)).chapters.size == 2
  })
}

test "a clearing isn't lifted unseen, and is only listed by the chapter that lifts it"
    with test_tabs {
  play(() => {
    (eve, id) = published_example()
    clear(eve, id, [poison, pell])
    shown = Warning { lifted_links: eve.send(Server.serials.one(id)).plot.links[3..] }
    unwarned =
      Server.chapters.post(id, Seen.of(1), [contradicting(poison)], "The Twist", "", shown: shown)
    expect eve.send(unwarned) fails e and e.message.contains("just what you were shown")
    post_chapter(eve, id, [contradicting(poison)])
    expect warnings(propose(eve, id, sender, broke_a_link))[2..]
      == ["These clearings will be lifted:", "“{sender} Dr. Pell”"]
  })
}

test "a link that's published while the editor is deciding rules nothing out unseen"
    with test_tabs {
  play(() => {
    (eve, id) = published_example()
    desk = propose(eve, id, sender, "Dr. Pell")
    eve.send(Server.drafting.add_link(id, [pell, clara], ""))
    publish_draft(eve, id)
    wait(each(0s, 15s))
    desk.click("Post it")
    expect desk.has_text(css("main"), "That wouldn't do just what you were shown.")
    expect eve.send(Server.serials.one(id)).chapters.is_empty()

    desk.click("Post the chapter")
    expect warnings(desk).has("“{heir} Clara, the ward”")
    desk.click("Post it")
    expect eve.send(Server.serials.one(id)).chapters.size == 1
  })
}

test "a warning that's out of date is refused, and a link that it missed is named first"
    with test_tabs {
  (lifts_more, refusal) = each(
    (false, "That wouldn't do just what you were shown."),
    (true, "That would lift a link that you weren't shown."),
  )
  play(() => {
    (eve, id) = published_example()
    desk = eve.open_tab("/serials/{id}/desk")
    desk.type("Chapter title", "The Twist")
    desk.click("Clear “He survived”, for “{wreck}”")
    desk.type(death, broke_a_link)
    desk.click("Post the chapter")
    eve.send(Server.drafting.add_link(id, [vane, drowned], ""))
    if lifts_more {
      eve.send(Server.drafting.add_link(id, [lady_harrow, poison], ""))
    }

    publish_draft(eve, id)
    desk.click("Post it")
    expect desk.is_visible("{refusal} Check it, and try again.")
    expect eve.send(Server.serials.one(id)).chapters.is_empty()
  })
}
