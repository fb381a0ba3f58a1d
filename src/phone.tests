// Tries the screens on a phone.
import test_tabs { css }
import server/scenarios
import ./drafting { new_serial, worded }
import ./main { play }

with scenarios

test "the link form shows the whole of a long answer" with test_tabs {
  play(() => {
    (eve, id) = new_serial()
    answers: [Str] = [
      "The governess, who found it in the library, and kept it",
      "The governess, who found it in the library, and burned it",
    ]

    for asked in ["Who has the will?", "Who has the letter?"] {
      eve.send(Server.drafting.add_question(id, worded(asked, answers)))
    }

    tab = eve.open_tab("/serials/{id}/desk")
    tab.resize(390, 800)
    tab.click("Add a link")
    expect not tab.overflows_horizontally(css("dialog"))
  })
}
