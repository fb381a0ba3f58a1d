// Clearing an answer, and bringing it back.
import tasks
import test_tabs
import server/scenarios { TestClient, kill, start }
import ../share/clearing { Clearings }
import ../share/odds { Price }
import ./account { joined }
import ./chapters { bring_back, clear, never_answering, post_chapter, posting, revealing }
import ./drafting { publish_draft }
import ./example { clara, drowned, edmund_inherits, julian, pell, published_example, survived }
import ./guessing { back, backing, chances, points, price_of }
import ./main { play }
import ./serials
import ./standings

with scenarios

fn prices(client: TestClient, id: Str) -> List<Price> {
  client.send(Server.serials.one(id)).plot.picks().map(pick => price_of(client, id, pick))
}

// The example, in which Ann has staked 100 on Julian. Returns the editor, Ann and the serial's id.
fn backed_julian() -> (TestClient, TestClient, Text) {
  ((eve, id), ann) = (published_example(), joined("ann"))
  expect ann.send(backing(ann, id, julian, 100)).payout == 385
  (eve, ann, id)
}

// The same, once a chapter has cleared "He drowned".
fn not_drowned() -> (TestClient, TestClient, Text) {
  (eve, ann, id) = backed_julian()
  clear(eve, id, [drowned])
  (eve, ann, id)
}

fn heirs(client: TestClient, id: Str) -> List<Text> {
  figures = chances(client, id)
  figures[figures.size - 6..figures.size - 3]
}

test "a cleared answer is in no ending, and can't be backed" with test_tabs {
  play(() => {
    ((eve, id), ann) = (published_example(), joined("ann"))
    stale = backing(ann, id, pell, 50)
    clear(eve, id, [pell])
    expect ann.open_tab("/serials/{id}").is_visible("30 possible endings")
    expect chances(ann, id)[..6] == ["40%", "0%", "20%", "40%", "60%", "40%"]
    expect chances(ann, id)[9..] == ["33%", "33%", "33%"]
    expect ann.send(stale) fails e and e.message.contains("has been ruled out")
    expect back(ann, id, pell, 50) fails e and e.message.contains("has been ruled out")
  })
}

test "its guesses wait, and bringing it back restores every price, even after a restart"
    with test_tabs {
  play(() => {
    (eve, ann, id) = backed_julian()
    expect heirs(ann, id)[1] == "31%"
    (before, guesses) = (prices(ann, id), ann.send(Server.guessing.mine(id)))
    clear(eve, id, [drowned])
    kill()
    start([])
    expect heirs(ann, id) == ["50%", "0%", "50%"]
    expect points(ann, id) == 1_000 and ann.send(Server.standings.list(id)).is_empty()

    bring_back(eve, id, [drowned])
    expect prices(ann, id) == before
    expect points(ann, id) == 1_100 and ann.send(Server.guessing.mine(id)) == guesses
  })
}

test "a chapter that doesn't fit what's cleared is refused, and changes nothing" {
  play(() => {
    (eve, ann, id) = not_drowned()
    before = ann.send(Server.serials.one(id))
    expect clear(eve, id, [edmund_inherits, clara]) fails e
      and e.message.contains("no possible ending")
    expect clear(eve, id, [survived]) fails e and e.message.contains("no possible ending")
    expect post_chapter(eve, id, [revealing(drowned)]) fails e and e.message.contains("is cleared")
    expect post_chapter(eve, id, [revealing(pell)], Clearings { cleared: [pell] }) fails e
      and e.message.contains("is cleared")
    expect clear(eve, id, [pell, drowned]) fails e and e.message.contains("already been cleared")
    expect bring_back(eve, id, [julian]) fails e and e.message.contains("isn't cleared")
    expect ann.send(Server.serials.one(id)) == before
  })
}

test "one chapter can bring an answer back and settle on it, and old guesses pay as promised" {
  play(() => {
    (eve, ann, id) = not_drowned()
    post_chapter(eve, id, [revealing(drowned), revealing(julian)], Clearings {
      brought_back: [drowned],
    })

    expect points(ann, id) == 1_485
    expect ann.send(Server.standings.list(id)).map(row => row.winnings) == [285]
  })
}

test "a question that's never answered keeps its clearings for good" {
  play(() => {
    (eve, ann, id) = not_drowned()
    before = prices(ann, id)
    post_chapter(eve, id, [never_answering(drowned)])
    expect prices(ann, id) == before and price_of(ann, id, julian) == 0
    expect bring_back(eve, id, [drowned]) fails e and e.message.contains("Only an open question")
    expect post_chapter(eve, id, [revealing(julian)]) fails e
      and e.message.contains("no possible ending")
  })
}

test "a drafted link may mention a cleared answer, and may rule it out when it's back" {
  play(() => {
    (eve, ann, id) = not_drowned()
    for heir in [julian, clara] { eve.send(Server.drafting.add_link(id, [drowned, heir], "")) }
    publish_draft(eve, id)
    bring_back(eve, id, [drowned])
    expect price_of(ann, id, drowned) == 0
  })
}

test "a guess that races its answer's clearing either waits or costs nothing" {
  play(() => {
    ((eve, id), ann) = (published_example(), joined("ann"))
    (guess, chapter) =
      (backing(ann, id, pell, 100), posting(eve, id, [], Clearings { cleared: [pell] }))
    simulate(only: [], () => {
      replies =
        tasks.map_index(2, i => if i == 0 { ann.post_call(guess) } else { eve.post_call(chapter) })
      expect replies[1].status() == 200 and price_of(ann, id, pell) == 0
      expect points(ann, id) == (if replies[0].status() == 200 { 1_000 } else { 1_100 })
    })
  })
}
