import calls { Edit, Seen }
import server/access_test { Customer }
import server/scenarios { TestClient, anonymous }
import server/two_worlds
import ../share/plot { Answer, AnswerText, Pick, Question }
import ../share/publishing { NewAnswer }
import ./drafting
import ./guessing
import ./helpers {
  alive, back, backing, contradicting, clear, cook, dead, draft_answer, edmund, invited, joined,
  never_answering, post_chapter, publish_answer, publish_draft, published_serial,
  remove_drafted_answer, revealing, set_closing, signed_in, vicar, wedding, worded,
}
import ./main { play }
import ./people
import ./serials

// This fails if a user can see or change what's another's, or use what isn't for their role. It
// finds each export by itself. What the app is meant to share is listed here.
test "each route keeps users apart" with scenarios {
  set_time_limit(5m)
  access_test.run(play, set_up_users, [
    :shared("/_calls/account/join /_calls/reset/*"),

    // Editors look after all of the readers.
    :shared("/_calls/people/*"),

    // A published serial is open to everyone.
    :shared("/_calls/serials/shelf /_calls/serials/one /_calls/standings/* /_calls/trends/*"),
    :shared("/_calls/guessing/promised"),
    :shared_input("/_calls/guessing/mine /_calls/guessing/place", "id"),
  ])
}

// The test above lets a `:shared` route send anything. Those below play a scene twice, changing
// only a secret, and fail if any route then sends an outsider something different.
test "only staff can tell what a member's email address is" with scenarios {
  set_time_limit(5m)
  two_worlds.run(play, worlds => {
    (admin, (bo, _)) = (signed_in("admin"), invited("bo"))
    _ = worlds.secretly_either(
      owner: admin,
      outsiders: [copy bo, anonymous()],
      () => admin.post_call(Server.people.invite("Ann", "ann@example.com", :reader)),
      () => admin.post_call(Server.people.invite("Ann", "amy@example.com", :reader)),
    )

    try_drafting(bo, "none")
  })
}

test "nobody but its editor can tell what's in a draft" with scenarios {
  set_time_limit(5m)
  two_worlds.run(play, worlds => {
    ((eve, id), ann, (fay, _)) = (published_serial(), joined("ann"), invited("fay", :editor))
    _ = worlds.secretly(owner: eve, outsiders: [copy ann, copy fay, anonymous()], () => {
      eve.send(Server.drafting.add_question(id, worded("Who is the ghost?", ["Giles", "Pell"])))
      expect draft_answer(eve, id, 1, "Niece") == Pick { question: 1, answer: 6 }
      eve.post_call(Server.drafting.add_link(id, [alive, Pick { question: 5, answer: 1 }], ""))
    })

    expect back(ann, id, Pick { question: 5, answer: 1 }, 10) fails _
    expect back(ann, id, Pick { question: 1, answer: 6 }, 10) fails _
    back(ann, id, alive, 10)
    for outsider in [ann, fay] { try_drafting(outsider, id) }
  })
}

test "nobody but its editor and the admins can tell that there's an unpublished serial"
    with scenarios {
  set_time_limit(5m)
  two_worlds.run(play, worlds => {
    ((eve, id), ann, (fay, _)) = (published_serial(), joined("ann"), invited("fay", :editor))
    _ = worlds.secretly(
      owner: eve,
      outsiders: [copy ann, copy fay, anonymous()],
      () => eve.post_call(Server.serials.start_example()),
    )

    back(ann, id, alive, 10)
    for outsider in [ann, fay] { try_drafting(outsider, id) }
  })
}

// The odds show that someone has backed the cook, but not who.
test "nobody can tell who made a guess that's still open, not even the editor" with scenarios {
  set_time_limit(5m)
  last_verdict = each(none, some(contradicting(cook)), some(never_answering(cook)))
  two_worlds.run(play, worlds => {
    ((eve, id), ann, bo, cy) = (published_serial(), joined("ann"), joined("bo"), joined("cy"))

    // This puts both of them in the standings.
    for reader in [copy ann, copy bo] { back(reader, id, wedding, 10) }
    post_chapter(eve, id, [revealing(wedding)])
    stale = backing(cy, id, cook, 10)
    guess = backing(eve, id, cook, 100)
    _ = worlds.secretly_either(
      owner: ann,
      outsiders: [copy cy, copy eve, anonymous()],
      () => ann.post_call(guess),
      () => bo.post_call(guess),
    )

    // A refusal could name the last guess's reader, so these meet each kind before Cy's own guess.
    expect cy.send(stale) fails _
    for (pick, stake) in [(Pick { question: 9, answer: 1 }, 10), (wedding, 10), (cook, 5_000)] {
      expect back(cy, id, pick, stake) fails _
    }

    expect back(eve, id, cook, 10) fails _
    expect eve.send(Server.serials.delete(id)) fails _
    set_closing(eve, id, :now)
    expect back(cy, id, cook, 10) fails _
    post_chapter(eve, id, [revealing(dead)])
    expect back(cy, id, edmund, 10) fails _
    back(cy, id, cook, 10)

    // Clearing the answer doesn't end the secret.
    clear(eve, id, [cook])
    expect back(cy, id, cook, 10) fails _

    // A guess that's called off is never shown either.
    if last_verdict is some(verdict) { post_chapter(eve, id, [verdict]) }
    try_drafting(cy, id)
    try_drafting(eve, "none")
  })
}

// two_worlds can't make up a valid question by itself.
fn try_drafting(outsider: TestClient, id: Str) {
  wording = worded("Who is the ghost?", ["Giles", "Pell"])
  expect outsider.send(Server.drafting.add_question(id, wording)) fails _
  expect outsider.send(Server.drafting.reword_question(id, 5, Edit.of(wording, wording))) fails _
  expect outsider.send(Server.drafting.remove_question(id, Seen.of(Question {
    id: 5,
    wording,
  }))) fails _

  niece = NewAnswer { question: 1, answer: Answer { id: 6, text: "Niece" } }
  expect outsider.send(Server.drafting.add_answer(id, 1, "Niece")) fails _
  expect outsider.send(
    Server.drafting.reword_answer(id, 6, Edit.of(niece.answer.text, "Aunt"))
  ) fails _
  expect outsider.send(Server.drafting.remove_answer(id, Seen.of(niece))) fails _
}

// These list what a lower role may use after `except`, so a route that's added later is refused
// too.
const not_for_readers = """
  /_calls/people/* /_calls/drafting/* /_calls/chapters/* /_calls/closing/* /_calls/serials/*
  except /_calls/serials/shelf /_calls/serials/one
  """

const not_for_editors = """
  /_calls/guessing/place /_calls/people/*
  except /_calls/people/list /_calls/people/invite /_calls/people/withdraw /_calls/people/set_disabled
  """

// This is called twice on one server, each time for an editor with a serial and one of its readers.
// If the test can't make an export work, it prints a line to add here.
fn set_up_users(name: Str) -> Customer {
  (reader, signed_out, admin) = (joined(name), joined("old-{name}"), signed_in("admin"))
  expect signed_out.post("/_calls/sign_out", "").status() == 204
  ((editor, _), (leaver, leaver_id)) =
    (invited("editor-{name}", :editor), invited("left-{name}", :editor))
  admin.send(Server.serials.take_on(leaver.send(Server.serials.start_example())))
  editor.send(Server.serials.delete(editor.send(Server.serials.start_example())))
  id = run_a_serial(editor, name)
  back(reader, id, cook, 10)
  _ = reader.send(Server.guessing.mine(id))
  post_chapter(editor, id, [])
  Customer {
    people: [copy editor, copy reader],
    staff: [copy admin],  // They may take on any serial.
    staff_only: ["/_calls/serials/take_on"],
    refused: [
      (signed_out, "/_calls/account/my_name"),
      (reader, not_for_readers),
      (editor, not_for_editors),
    ],
    leavers: [(leaver, admin.new_call(Server.people.set_disabled(leaver_id, true)))],
  }
}

// Uses each of an editor's routes, which shows the test what they take. Returns the serial's id.
fn run_a_serial(editor: TestClient, name: Str) -> Text {
  id = editor.send(Server.serials.start_example())
  wording = worded("Is {name} right?", ["Yes", "No"])
  for _ in 0..2 { editor.send(Server.drafting.add_question(id, wording)) }
  editor.send(Server.drafting.add_link(id, [vicar, dead], ""))
  drafted = editor.send(Server.drafting.draft(id))
  _ = editor.send(
    Server.drafting.reword_question(id, drafted.questions[4].id, Edit.of(wording, wording))
  )
  editor.send(Server.drafting.remove_question(id, Seen.of(drafted.questions[5])))
  editor.send(Server.drafting.remove_link(id, drafted.links[4].id))
  publish_draft(editor, id)
  _ = publish_answer(editor, id, 3, name)
  set_closing(editor, id, :open)
  editor.send(Server.drafting.add_question(id, wording))
  added = draft_answer(editor, id, 1, name)
  _ = editor.send(Server.drafting.reword_answer(id, added.answer, Edit<AnswerText>.of(name, name)))
  remove_drafted_answer(editor, id)
  _ = draft_answer(editor, id, 1, name)
  id
}
