// Tries the screens on a phone.
import calls { Seen }
import test_tabs { BrowserTab, css }
import server/scenarios
import ../share/clearing { Clearings }
import ./chapters
import ./drafting
import ./helpers {
  back, cook, dead, draft_answer, edmund, invited, new_serial, publish_answer, publish_draft,
  revealing, signed_in, vicar, wedding, worded,
}
import ./main { play }
import ./serials { Cover }

with scenarios

test "the link form shows the whole of a long answer" with test_tabs {
  play(() => {
    (eve, id) = new_serial()
    answers: [Str] = [
      "The governess, who found it in the library, and kept it",
      "The governess, who found it in the library, and burned it",
    ]

    for asked in ["Who has the will?", "Who has the letter?"] {
      eve.send(Server.drafting.add_question(id, worded(asked, answers)))
    }

    tab = eve.open_tab("/serials/{id}/desk")
    tab.resize(390, 800)
    tab.click("Add a link")
    expect not tab.overflows_horizontally(css("dialog"))
  })
}

// Text of just that length, which ends in `n`.
fn filled(word: Str, length: Size, n: Int = 0) -> Text {
  "{word.repeat(length).first_bytes(length - 1)}{n}"
}

// Returns the id of a serial with every kind of text at its longest, in which Ann has won a guess.
fn longest_serial(word: Str) -> Text {
  (admin, ann) = (signed_in("admin"), invited("ann", shown_as: filled(word, 100)).0)
  id = admin.send(Server.serials.start(Cover { title: filled(word, 80), blurb: filled(word, 600) }))
  answers = List.filled_by(3, n => filled(word, 60, n))
  ask = List.filled_by(4, n => worded(filled(word, 120, n), answers.map(answer => answer[..])))
  for wording in ask[..3] { admin.send(Server.drafting.add_question(id, wording)) }
  admin.send(Server.drafting.add_link(id, [edmund, dead], filled(word, 200)))
  publish_draft(admin, id)
  back(ann, id, wedding, 100)
  (title, recap) = (filled(word, 80), filled(word, 600))
  clearings = Clearings { cleared: [vicar] }
  admin.send(Server.chapters.post(id, Seen.of(0), [revealing(wedding)], title, recap, clearings))
  _ = publish_answer(admin, id, 1, filled(word, 60, 3))
  _ = draft_answer(admin, id, 1, filled(word, 60, 4))
  admin.send(Server.drafting.add_question(id, ask[3]))
  admin.send(Server.drafting.add_link(id, [cook, dead], filled(word, 200)))
  id
}

fn is_too_wide(tab: BrowserTab) -> Bool {
  tab.overflows_horizontally(css(if tab.count(css("dialog")) > 0 { "dialog" } else { "html" }))
}

test "every screen and dialog fits, with the longest text that's allowed" with test_tabs {
  set_time_limit(5m)
  word = each("Was the letter sent? ", "W")
  play(() => {
    id = longest_serial(word)
    (reader, editor) = (signed_in("ann").open_tab("/"), signed_in("admin").open_tab("/people"))
    var too_wide = List<Text>()
    for tab in [copy reader, copy editor] {
      tab.resize(390, 800)
      if is_too_wide(tab) { too_wide.push(tab.address()) }
    }

    for section in ["/trends", "/guesses", "/standings", "/chapters", ""] {
      reader.visit("/serials/{id}{section}")
      if is_too_wide(reader) { too_wide.push(reader.address()) }
    }

    reader.click(css(".question:first-child li:last-child button"))
    if is_too_wide(reader) { too_wide.push("the slip") }

    editor.visit("/serials/{id}/desk")
    if is_too_wide(editor) { too_wide.push(editor.address()) }
    editor.type("Chapter title", filled(word, 80))
    editor.type(filled(word, 120), filled(word, 60, 1))
    editor.click("Bring back “{filled(word, 60)}”, for “{filled(word, 120)}”")
    editor.type(filled(word, 120, 1), "The story broke a link, or gave another answer")
    asked = filled(word, 120, 3)
    for button in [
      "Edit the cover",
      "Post the chapter",
      "Add a link",
      "Edit {asked}",
      "Remove {asked}",
      "Edit {filled(word, 60, 4)}",
      "Publish the draft",
    ] {
      editor.click(button)
      if is_too_wide(editor) { too_wide.push(button) }
      editor.press("escape")
    }

    editor.click("Remove {filled(word, 60, 4)}")
    editor.click("Remove")
    editor.click("Add a new answer")
    if is_too_wide(editor) { too_wide.push("the new answer") }
    expect too_wide.is_empty()
  })
}
