// The figures that each screen shows, which add up to 100.
import test_tabs { BrowserTab, css }
import server/scenarios { TestClient }
import ../share/plot { Pick, Wording, pick }
import ./drafting
import ./helpers {
  back, chances, clear, draft_answer, joined, new_serial, publish_draft, published_example,
  published_with, worded,
}
import ./main { play }
import ./serials

with scenarios, test_tabs

// A question of each size, with the answers A, B and so on.
fn lettered(sizes: [Size]) -> List<Wording> {
  letters: [Str] = ["A", "B", "C", "D", "E", "F"]
  List.filled_by(sizes.size, i => worded("Q{i + 1}?", letters[..sizes[i]]))
}

// The board and Trends both show just these.
fn expect_figures(client: TestClient, id: Str, figures: List<Text>) {
  expect chances(client, id) == figures
  expect client.open_tab("/serials/{id}/trends").texts(css(".legend .number"))
    == figures.map(figure => "{figure} now")
}

// Opens the slip for a stake of 100 on an answer to the first question.
fn slip_for(reader: TestClient, id: Str, letter: Str) -> BrowserTab {
  tab = reader.open_tab("/serials/{id}")
  tab.click("Guess {letter}, for “Q1?”")
  tab.click("100")
  tab
}

const example_figures: List<Text> = [
  "32%", "21%", "16%", "31%", "58%", "42%", "29%", "21%", "50%", "26%", "37%", "37%",
]

test "the example's senders add up, and the chart's line stays where it was" {
  play(() => {
    (eve, _) = new_serial()
    id = eve.send(Server.serials.start_example())
    expect eve.open_tab("/serials/{id}/desk").texts(css(".chance")) == example_figures
    publish_draft(eve, id)
    expect_figures(eve, id, example_figures)
    bar = eve.open_tab("/serials/{id}")
      .attribute(css("article:first-child li:last-child .fill"), "style")
    expect bar is some(style) and style.contains("width: 31%")
    trends = eve.open_tab("/serials/{id}/trends")
    expect trends.attribute(css("article:first-child polyline.line-3"), "points") == "0,68 300,68"
  })
}

test "the first of three even answers shows 34%, but pays the same, and is recorded at 33%" {
  play(() => {
    ((_, id), ann) = (published_with(lettered([3])), joined("ann"))
    expect_figures(ann, id, ["34%", "33%", "33%"])
    for (letter, figure) in [("C", "33%"), ("B", "33%"), ("A", "34%")] {
      tab = slip_for(ann, id, letter)
      expect tab.texts(css(".slip .chance")) == [figure]
      expect tab.texts(css(".terms dd")) == ["266", "166"]
      if letter != "A" { continue }
      expect tab.texts(css(".ripples .move")) == ["34% → 42%"]
      tab.click("Back it")
    }

    expect_figures(ann, id, ["42%", "29%", "29%"])
    expect ann.open_tab("/serials/{id}/guesses").texts(css("tbody td"))[2] == "33%"
  })
}

test "the last two of six even answers are lowered" {
  play(() => {
    (eve, id) = published_with(lettered([6]))
    expect_figures(eve, id, ["17%", "17%", "17%", "17%", "16%", "16%"])
  })
}

test "a cleared answer isn't raised, though it's listed first" {
  play(() => {
    (eve, id) = published_with(lettered([4]))
    clear(eve, id, [pick(1, 1)])
    expect_figures(eve, id, ["0%", "34%", "33%", "33%"])
  })
}

test "the slip foretells the figure that the board then shows" {
  play(() => {
    ((_, id), ann) = (published_with(lettered([4])), joined("ann"))
    tab = slip_for(ann, id, "D")
    expect tab.texts(css(".terms dd"))[0] == "336"
    expect tab.texts(css(".ripples .move")) == ["25% → 34%"]
    tab.click("Back it")
    expect_figures(ann, id, ["22%", "22%", "22%", "34%"])
  })
}

test "the editor is shown the figures that publishing then gives" {
  play(() => {
    (eve, id) = published_with(lettered([2]))
    _ = draft_answer(eve, id, 1, "C")
    desk = eve.open_tab("/serials/{id}/desk")
    expect desk.texts(css(".chance")) == ["33%"]
    expect desk.texts(css(".shifts li")) == ["Q1? A 50% → 34%", "Q1? B 50% → 33%"]
    desk.click("Publish the draft")
    desk.click("Publish")
    expect_figures(eve, id, ["34%", "33%", "33%"])
  })
}

test "long shots count as 0, and a near thing as 100" {
  play(() => {
    (eve, id) = published_with(lettered([3]))
    turns: List<(Text, List<Text>)> = [
      ("ann", ["83%", "9%", "8%"]),
      ("bo", ["96%", "2%", "2%"]),
      ("cy", ["99%", "1%", "<1%"]),
      ("di", [">99%", "<1%", "<1%"]),
    ]

    for (name, figures) in turns {
      back(joined(name), id, pick(1, 1), 1_000)
      expect_figures(eve, id, figures)
    }
  })
}

// The links that make this answer to the first question right just when `question`'s A is.
fn mirroring(answer: Int, question: Int) -> List<List<Pick>> {
  [1, 2, 3].map(n => [pick(1, n), pick(question, if n == answer { 2 } else { 1 })])
}

test "no screen raises an answer above one that it requires" {
  play(() => {
    ((_, id), ann) = (published_with(lettered([3, 2]), mirroring(1, 2)), joined("ann"))
    expect_figures(ann, id, ["33%", "34%", "33%", "33%", "67%"])
    expect slip_for(ann, id, "B").texts(css(".slip .chance")) == ["34%"]

    // Afterward they're at 29.02%, 41.96% and 29.02%.
    expect slip_for(ann, id, "B").texts(css(".ripples .move"))
      == ["34% → 42%", "67% → 71%", "33% → 29%"]
  })
}

test "a question is left at 99 if each of its answers is held down by one that it requires" {
  play(() => {
    (eve, id) = published_with(lettered([3, 2, 2, 2]), [1, 2, 3].flat_map(n => mirroring(n, n + 1)))
    expect_figures(eve, id, ["33%", "33%", "33%", "33%", "67%", "33%", "67%", "33%", "67%"])
  })
}

test "the editor is shown a figure that a draft would change without moving its price" {
  play(() => {
    (eve, id) = published_with(lettered([3]))
    eve.send(Server.drafting.add_question(id, worded("Q2?", ["A", "B"])))
    for picks in mirroring(1, 2) { eve.send(Server.drafting.add_link(id, picks, "")) }
    desk = eve.open_tab("/serials/{id}/desk")
    expect desk.texts(css(".chance")) == ["33%", "67%"]
    expect desk.texts(css(".shifts li")) == ["Q1? A 34% → 33%", "Q1? B 33% → 34%"]
  })
}

test "the likeliest ending is lowered or raised with its answer" {
  play(() => {
    // It goes to 34.69% beside three at 21.77%, or to 19.496% beside five at 16.1%.
    (size, stake, figure) = each((4, 100, "34%"), (6, 25, "20%"))
    ((_, id), ann) = (published_with(lettered([size])), joined("ann"))
    back(ann, id, pick(1, 4), stake)
    expect chances(ann, id)[3] == figure
    expect ann.open_tab("/serials/{id}").is_visible("The likeliest ending, at {figure}:")
  })
}

test "a move in the slip is colored by its figures, even if the price goes the other way" {
  play(() => {
    ((_, id), ann) = (published_example(), joined("ann"))
    back(ann, id, pick(1, 1), 100)
    tab = ann.open_tab("/serials/{id}")
    tab.click("Guess In his sleep, for “How did Sir Giles die?”")
    tab.click("25")

    // Lady Harrow's price would rise from 27.5% to 27.7%, but Miss Vane's figure takes the point.
    expect tab.texts(css(".ripples .success")) == ["27% → 30%", "40% → 41%"]
    expect tab.texts(css(".ripples .danger")) == ["28% → 27%"]
  })
}
