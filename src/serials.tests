import test_tabs { css, open_tab }
import server/scenarios { anonymous, becomes_true }
import ./helpers {
  back, cook, id_of, invited, join_by_form, joined, post_chapter, published_serial, revealing,
  signed_in,
}
import ./main { play }
import ./people

with scenarios

test "an editor starts a serial, which needs a title" with test_tabs {
  play(() => {
    tab = invited("eve", :editor).0.open_tab("/")
    tab.click("New serial")
    tab.type("Title", " ")
    tab.click("Start the serial")
    expect tab.is_visible("Enter a title of up to 80 characters.")
    tab.type("Title", "The Letter")
    tab.click("Start the serial")
    tab.visit("/")
    expect tab.texts(css(".serial-card h2")) == ["The Letter"]
  })
}

test "a reader can't start a serial, and a visitor can't see the shelf" with test_tabs {
  play(() => {
    ann = joined("ann")
    expect not ann.open_tab("/").is_visible("New serial")
    expect ann.send(Server.serials.start(Cover { title: "Mine", blurb: "" })) fails e
      and e.message == "Only an editor can start a serial."
    expect anonymous().send(Server.serials.shelf()) fails e and e.kind is :signed_out
  })
}

test "a newcomer joins, finds an empty shelf, and signs out" with test_tabs {
  play(() => {
    tab = open_tab("/")
    join_by_form(tab, "ann")
    expect tab.has_text(css(".empty"), "No serial has opened yet")
    tab.click("How to play")
    expect tab.has_text(css(".help"), "1,000 points, and 100 more for every chapter")
    expect tab.has_text(css(".help"), "add up, with <1% counting as 0 and >99% as 100")
    expect tab.texts(css(".help h2"))[6..9]
      == ["A suspect can be cleared", "And brought back", "A stranger may turn up"]
    tab.click("Sign out")
    expect tab.is_visible("Sign in")
  })
}

test "the example is a draft that's ready to publish" with test_tabs {
  play(() => {
    expect joined("ann").send(Server.serials.start_example()) fails e and e.kind is :forbidden
    tab = invited("eve", :editor).0.open_tab("/")
    tab.click("Start from an example")
    tab.click("Publish the draft")
    tab.click("Publish")
    tab.click("Odds")

    // The letter and the death make 11 pairs if Edmund lives and 8 if not, each with two heirs.
    expect tab.is_visible("38 possible endings")
  })
}

test "an editor changes the cover, and a reader can't" with test_tabs {
  play(() => {
    (eve, id) = published_serial()
    tab = eve.open_tab("/serials/{id}/desk")
    tab.click("Edit the cover")
    tab.type("Title", "The Will")
    tab.click("Save")
    expect tab.texts(css("h1")) == ["The Will"]
    change = Edit.of(Cover { title: "The Will", blurb: "" }, Cover { title: "Mine", blurb: "" })
    expect joined("ann").send(Server.serials.change_cover(id, change)) fails e
      and e.kind is :forbidden
  })
}

test "an admin takes on a serial whose editor has left" with test_tabs {
  play(() => {
    ((eve, id), admin) = (published_serial(), signed_in("admin"))
    admin.send(Server.people.set_role(id_of(admin, "eve"), :reader))
    for outsider in [eve, copy admin] {
      expect post_chapter(outsider, id, []) fails e and e.kind is :forbidden
    }

    tab = admin.open_tab("/serials/{id}")
    tab.click("Join as an editor")
    tab.click("Take it on")
    expect tab.address() == "/serials/{id}/desk"
    post_chapter(admin, id, [revealing(cook)])
  })
}

test "a reader who is promoted can't settle their own guesses" {
  play(() => {
    ((_, id), admin, ann) = (published_serial(), signed_in("admin"), joined("ann"))
    back(ann, id, cook, 100)
    admin.send(Server.people.set_role(id_of(admin, "ann"), each(:editor, :admin)))
    expect ann.send(Server.serials.take_on(id)) fails e and e.kind is :forbidden
    expect post_chapter(ann, id, [revealing(cook)]) fails e and e.kind is :forbidden
  })
}

test "an editor can delete their serial until someone guesses in it" with test_tabs {
  play(() => {
    ((eve, id), ann) = (published_serial(), joined("ann"))
    expect ann.send(Server.serials.delete(id)) fails e and e.kind is :forbidden
    tab = eve.open_tab("/serials/{id}/desk")
    tab.click("delete this serial")
    if each(true, false) {
      tab.click("Delete")
      expect tab.address() == "/" and ann.send(Server.serials.shelf()).is_empty()
    } else {
      back(ann, id, cook, 10)
      expect eve.send(Server.serials.delete(id)) fails e
        and e.message.contains("Readers have guessed")
      expect becomes_true(15s, () => tab.count(css(".deleting")) == 0)
    }
  })
}
