import test_tabs { css }
import server/scenarios
import ./helpers {
  alive, back, cook, edmund, joined, never_answering, post_chapter, publish_answer,
  published_serial, revealing, wedding,
}
import ./main { play }

test "a long history is thinned evenly, and keeps both of its ends" {
  expect spread(3, 4) == [0, 1, 2]
  expect spread(10, 4) == [0, 3, 6, 9]
}

test "a question's chart follows linked guesses and chapters, and no others"
    with scenarios, test_tabs {
  play(() => {
    ((eve, id), ann) = (published_serial(), joined("ann"))
    back(ann, id, edmund, 100)
    post_chapter(eve, id, [revealing(cook)])
    tab = ann.open_tab("/serials/{id}/trends")
    expect tab.texts(css(".legend li")) == [
      "Alive 50% now",
      "Dead 50% now",
      "Wedding 50% now",
      "Funeral 50% now",
      "Vicar",
      "Cook Right",
      "Edmund",
    ]

    expect tab.attribute(css("article:nth-child(1) polyline.line-0"), "points")
      == "0,40 150,35 300,50"
    expect tab.attribute(css("article:nth-child(2) polyline.line-0"), "points") == "0,50 300,50"
    expect tab.attribute(css("article:nth-child(3) polyline.line-2"), "points")
      == "0,80 150,70 300,100"
    expect tab.attribute(css("article:nth-child(1) line.chapter"), "x1") == "225"
  })
}

test "the figures for now are the board's, even when the history has been thinned"
    with scenarios, test_tabs {
  play(() => {
    ((_, id), ann) = (published_serial(), joined("ann"))
    for _ in 0..max_readings { back(ann, id, edmund, 10) }
    back(ann, id, cook, 200)
    expect ann.send(Server.trends.list(id)).map(it => it.readings.size) == [80, 80, 1]

    tab = ann.open_tab("/serials/{id}")
    on_the_board = tab.texts(css(".chance"))
    tab.click("Trends")
    expect tab.texts(css(".legend .number")) == on_the_board.map(figure => "{figure} now")
  })
}

test "an answer's line doesn't end above that of a settled one that it requires"
    with scenarios, test_tabs {
  play(() => {
    ((eve, id), ann) = (published_serial(), joined("ann"))
    post_chapter(eve, id, [revealing(alive)])
    back(ann, id, edmund, 1_000)
    tab = ann.open_tab("/serials/{id}/trends")

    // A line's height is measured down from 100%, so Edmund ends at 83%, and Alive at the top.
    expect tab.attribute(css("article:first-child polyline.line-2"), "points")
      == "0,80 150,67 300,17"
    expect tab.attribute(css("article:last-child polyline.line-0"), "points") == "0,40 300,0"
    expect tab.attribute(css("article:last-child polyline.line-1"), "points") == "0,60 300,100"
    expect tab.attribute(css("article:last-child line.chapter"), "x1") == "150"
  })
}

test "nor above that of one that the story never answers" with scenarios, test_tabs {
  play(() => {
    ((eve, id), ann) = (published_serial(), joined("ann"))
    post_chapter(eve, id, [never_answering(alive)])
    expect ann.send(Server.trends.list(id)).map(it => it.readings.size) == [1, 1, 1]
    back(ann, id, edmund, 1_000)
    tab = ann.open_tab("/serials/{id}/trends")

    // Edmund ends at 80%, and Alive at 90%.
    expect tab.attribute(css("article:first-child polyline.line-2"), "points") == "0,80 300,20"
    expect tab.attribute(css("article:last-child polyline.line-0"), "points") == "0,40 300,10"
    expect tab.texts(css("article:last-child .badge")) == ["Called off"]
    expect tab.has_text(css("main"), "only the charts' ends can be compared")
  })
}

test "a new answer's line begins when it was published" with scenarios, test_tabs {
  play(() => {
    ((eve, id), ann) = (published_serial(), joined("ann"))
    back(ann, id, wedding, 500)
    duel = publish_answer(eve, id, wedding.question, "Duel")
    tab = ann.open_tab("/serials/{id}/trends")
    (line, dot) = (css("article:last-child polyline.line-2"), css("article:last-child circle"))
    expect tab.attribute(css("article:last-child polyline.line-0"), "points")
      == "0,50 150,25 300,50"
    expect tab.attribute(line, "points") == "300,67"
    expect tab.attribute(dot, "cx") == "300" and tab.attribute(dot, "cy") == "67"
    expect tab.texts(css(".legend li")).last() == "Duel 33% now"

    post_chapter(eve, id, [revealing(duel)])
    tab.reload()
    expect tab.attribute(line, "points") == "200,67 300,0" and tab.attribute(dot, "cx") == "200"
  })
}

test "thinning a long history keeps the move at which each new answer opened" with scenarios {
  set_time_limit(2m)
  play(() => {
    ((eve, id), ann) = (published_serial(), joined("ann"))

    // Of 84 readings, the even spacing skips numbers 20, 41, 62 and 82.
    for n in 1..84 {
      if n is 20 | 41 {
        _ = publish_answer(eve, id, wedding.question, "Twist {n}")
      } else {
        back(ann, id, wedding, 10)
      }
    }

    readings = ann.send(Server.trends.list(id))[2].readings
    expect readings.size == 82
      and readings.map(it => it.prices.size).sorted() == readings.map(it => it.prices.size)
    for (answer, even) in [(2, 333_333), (3, 250_000)] {
      expect readings.first_where(it => it.prices.size > answer) is some(opening)
        and (opening.prices[answer] - even).abs() <= 200
    }
  })
}
