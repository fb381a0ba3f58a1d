// Opens test/earlier_data, which a scene saved on a build that accepted twin answers, and links to
// a question that had been called off. It has two serials, which Eve started from the example.
import calls { Edit }
import test_tabs { css }
import server/scenarios { day, wait }
import ../share/plot { Pick }
import ./guessing
import ./helpers {
  back, backing, chances, draft_answer, drowned, points, post_chapter, price_of, publish_answer,
  publish_draft, remove_drafted_answer, revealing, signed_in, survived,
}
import ./main { play_with_files }
import ./serials
import ./standings

with scenarios

const saved = embed "../test/earlier_data/"

fn play_on_earlier_data(scene: fn()) {
  paths = saved.map(((name, _)) => Text("data/{name}"))
  play_with_files(List.filled_by(saved.size, i => (paths[i][..], saved[i].1)), () => {
    // Every scene gives its calls the same keys, so the server has to forget those that it saved.
    wait(day * 2)
    scene()
  })
}

// "He  survived", with two spaces, has been published as a third answer to the wreck.
const twinned = "0668a13e0b3468d471553c4b40e28fc5"
const twin = Pick { question: 2, answer: 9 }

// Ann and Bo have guessed, and a chapter has settled the sender and called off the death. A link
// from Julian to poison was published after that. The draft has "He  survived" as its new answer,
// and two questions with twins.
const played = "0668a13e0c22b0cb732612b7060d5b78"

test "a question that was published with twins plays as before" with test_tabs {
  play_on_earlier_data(() => {
    (eve, ann) = (signed_in("eve"), signed_in("ann"))
    expect chances(ann, twinned)[4..7] == ["39%", "28%", "33%"]
    for pick in [survived, drowned] { back(ann, twinned, pick, 100) }
    bet = ann.send(backing(ann, twinned, twin, 100))
    expect draft_answer(eve, twinned, 2, "He   survived") fails e
      and e.message.contains("already has")
    _ = publish_answer(eve, twinned, 2, "He never sailed")
    expect chances(ann, twinned)[7] == "25%"
    post_chapter(eve, twinned, [revealing(twin)])
    expect points(ann, twinned) == 1_000 - 300 + bet.payout + 100
  })
}

// The figures are those that the earlier build gave.
test "a serial opens with the same prices, guesses, points and standings" {
  play_on_earlier_data(() => {
    (ann, bo) = (signed_in("ann"), signed_in("bo"))
    open = ann.send(Server.serials.one(played)).plot.open_questions().flat_map(it => it.picks())
    expect open.map(pick => price_of(ann, played, pick))
      == [365_919, 634_082, 182_960, 451_123, 365_919]
    expect ann.send(Server.guessing.mine(played)).map(it => (it.bet.stake, it.bet.payout))
      == [(200, 651), (100, 385)]
    expect points(ann, played) == 1_185 and points(bo, played) == 1_050
    expect ann.send(Server.standings.list(played)).map(row => (row.name, row.winnings))
      == [("ann", 285), ("bo", -50)]
  })
}

test "twins in a saved draft hold it up, and can be mended one at a time" with test_tabs {
  play_on_earlier_data(() => {
    eve = signed_in("eve")
    expect publish_draft(eve, played) fails e
      and e.message.ends_with("Remove “He  survived” from the draft.")
    remove_drafted_answer(eve, played)
    expect publish_draft(eve, played) fails e
      and e.message.starts_with("“Who hid it?” has the same answer twice.")

    desk = eve.open_tab("/serials/{played}/desk")
    desk.click("Edit Who hid it?")
    desk.type("Answer 2", "The maid")
    desk.click("Save")
    expect desk.has_text(css(".alert"), "“Where?” has the same answer twice.")
    expect desk.is_disabled("Publish the draft")
    desk.click("Remove Where?")
    desk.click("Remove")
    publish_draft(eve, played)
  })
}
