import test_tabs { css, open_blank_tab }
import server/scenarios { becomes_true, kill, start, wait }
import ./drafting
import ./helpers {
  back, back_edmund, backing, cook, dead, edmund, joined, pell, points, post_chapter,
  published_example, published_serial, set_closing, sign_in_by_form,
}
import ./main { play }

with scenarios

test "guessing closes on time, even after a restart, and opens with the next chapter" {
  play(() => {
    ((eve, id), ann) = (published_serial(), joined("ann"))
    set_closing(eve, id, :at(Clock.now() + 10m))
    wait(9m)
    back(ann, id, cook, 10)
    stale = backing(ann, id, edmund, 10)
    kill()
    start([])
    wait(1m)
    expect ann.send(stale) fails e and e.message.contains("Guessing has closed")
    post_chapter(eve, id, [])
    _ = ann.send(stale)
    expect points(ann, id) == 1_080
  })
}

test "removing a drafted link leaves the guessing closed" {
  play(() => {
    ((eve, id), ann) = (published_serial(), joined("ann"))
    eve.send(Server.drafting.add_link(id, [cook, dead], ""))
    set_closing(eve, id, :now)
    eve.send(Server.drafting.remove_link(id, eve.send(Server.drafting.draft(id)).links[0].id))
    expect back(ann, id, cook, 10) fails e and e.message.contains("Guessing has closed")
  })
}

test "a time that has passed is refused, and so are a reader and a late request" {
  play(() => {
    (eve, id) = published_serial()
    expect set_closing(eve, id, :at(Clock.now() - 1s)) fails e
      and e.message == "That time has already passed."
    expect set_closing(joined("ann"), id, :now) fails e and e.kind is :forbidden

    late = Server.closing.set(id, Seen.of(Schedule { chapter_count: 0, closes_at: none }), :now)
    post_chapter(eve, id, [])
    expect eve.send(late) fails e and e.code == "changed_elsewhere"
  })
}

test "guessing that has closed can't be given a later time, which would open it" {
  play(() => {
    ((eve, id), ann) = (published_example(), joined("ann"))
    set_closing(eve, id, :now)
    expect set_closing(eve, id, :at(Clock.now() + 1h)) fails e
      and e.message == "Guessing has already closed."
    expect back(ann, id, pell, 10) fails e and e.message.contains("Guessing has closed")
  })
}

test "a reader's board locks at the time that the editor chose in their own zone" with test_tabs {
  play(() => {
    (_, id) = published_serial()
    (desk, reader) = (open_blank_tab(), joined("ann").open_tab("/serials/{id}"))
    desk.set_time_zone("Europe/Berlin")
    desk.visit("/serials/{id}/desk")
    sign_in_by_form(desk, "eve", "a-password")
    desk.type("Day", "2027-03-01")
    desk.type("Time", "10:10")
    desk.click("Close it then")
    expect becomes_true(
      15s,
      () => reader.has_text(css("main"), "Guessing closes on Mar 1, 2027, 9:10"),
    )
    expect reader.is_enabled(back_edmund)

    wait(11m)
    expect reader.has_text(css(".alert"), "Guessing is closed")
      and not reader.is_visible(back_edmund)
    desk.click("Open it again now")
    expect becomes_true(15s, () => reader.is_visible(back_edmund))
    desk.click("Close it now")
    expect becomes_true(15s, () => not reader.is_visible(back_edmund))
  })
}
