import test_tabs { css }
import server/scenarios { TestClient }
import ./helpers {
  alive, back, contradicting, cook, edmund, joined, post_chapter, published_serial, revealing,
  vicar, wedding,
}
import ./main { play }

with scenarios

// Ann is right once and wrong once, and has a guess that's open and one that's refunded. Bo and Cy
// lose the same, and Di has only an open guess. Returns Ann and the serial's id.
fn after_a_chapter() -> (TestClient, Text) {
  ((eve, id), ann) = (published_serial(), joined("ann"))
  back(ann, id, edmund, 100)
  back(ann, id, wedding, 500)
  back(ann, id, vicar, 30)
  back(joined("cy"), id, cook, 40)
  back(joined("bo"), id, vicar, 40)
  back(joined("di"), id, alive, 10)
  back(ann, id, alive, 20)
  post_chapter(eve, id, [revealing(edmund), contradicting(wedding)])
  (ann, id)
}

test "the standings count only settled guesses, and readers who are level share a place"
    with test_tabs {
  play(() => {
    (ann, id) = after_a_chapter()
    tab = ann.open_tab("/serials/{id}/standings")
    expect tab.texts(css("td .name")) == ["ann", "bo", "cy"]
    expect tab.texts(css("td .place")) == ["1", "2", "2"]
    expect tab.texts(css("td .right")) == ["1 of 2", "0 of 1", "0 of 1"]
    expect tab.texts(css("td .signed")) == ["+270", "−40", "−40"]
    expect tab.has_text(css(".summary"), "You're in place 1 of 3.")
    tab.resize(390, 800)
    expect tab.bounding_boxes(css("td .signed")).all(box => box.x + box.width <= 390.0)
  })
}

test "the place after a tie is skipped" {
  rows = [5, -3, 5, 9].map(winnings => Standing {
    id: "",
    rank: 0,
    name: "",
    winnings,
    right: 0,
    settled: 1,
    is_me: false,
  })

  expect ranked(rows).map(row => (row.rank, row.winnings)) == [(1, 9), (2, 5), (2, 5), (4, -3)]
}

test "a chapter names who was right, with the largest gain first" with test_tabs {
  play(() => {
    ((eve, id), ann, bo) = (published_serial(), joined("ann"), joined("bo"))
    back(ann, id, wedding, 10)
    back(bo, id, edmund, 100)
    back(bo, id, wedding, 100)
    back(ann, id, wedding, 10)
    tab = ann.open_tab("/serials/{id}/standings")
    expect tab.has_text(css(".empty"), "The standings begin")

    // The three guesses on the wedding pay 19, 185 and 17.
    post_chapter(eve, id, [revealing(wedding), revealing(cook)])
    tab.click("Chapters")
    expect tab.texts(css(".winners")) == ["Nobody saw it coming.", "Seen coming by bo +85 ann +16"]
  })
}

test "a reader sees how each guess has fared, and how their points add up" with test_tabs {
  play(() => {
    (ann, id) = after_a_chapter()
    tab = ann.open_tab("/serials/{id}/guesses")
    expect tab.texts(css("td strong:not(.signed)")) == ["Alive", "Vicar", "Wedding", "Edmund"]
    expect tab.texts(css("td:last-child")) == ["Open", "−30", "Refunded", "+300"]
    expect tab.texts(css("tbody tr:last-child td"))
      == ["Who sent it? Edmund", "Mar 1, 2027", "20%", "100", "400", "+300"]
    expect tab.texts(css(".stats dd")) == ["1,100", "+270", "20"]
    expect tab.texts(css(".purse strong")) == ["1,350"]
    expect joined("flo")
      .open_tab("/serials/{id}/guesses")
      .has_text(css(".empty"), "You haven't backed")
  })
}
