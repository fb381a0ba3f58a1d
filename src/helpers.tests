// The helpers that the scenes share. Only `play`, which starts a scene, is in main.tests. A helper
// for just one file of tests is private to that file.
import calls { ExportCall, Seen }
import test_tabs { BrowserTab, css }
import server/scenarios {
  Checkpoint, Reply, TestClient, anonymous, as_user, becomes_true, checkpoint, last_as_reply,
}
import ../share/bets { Bet, Stake }
import ../share/clearing { Clearings }
import ../share/joining { anyone_may_join }
import ../share/odds { Odds, Price }
import ../share/plot { Answer, Pick, Wording }
import ../share/publishing
import ../share/settling { Verdict }
import ../share/warning { Warning }
import ./account
import ./chapters
import ./closing { Closing, Schedule }
import ./drafting
import ./guessing
import ./people
import ./reset
import ./roles { Role }
import ./serials { Cover }

// ## People

// `Server.FILE.NAME(…)` makes the call that the page would. A client's `send` sends it and returns
// the result, or fails as it would on the page. `post_call` returns the whole reply.
pub fn joined(name: Str) -> TestClient {
  if not anyone_may_join { return invited(name).0 }
  since = checkpoint()
  _ = post_join(name, none)
  as_user(name).with_login(post_join(name, mailed_code(name, since)))
}

pub fn post_join(name: Str, code: Text?) -> Reply {
  anonymous().post_call(Server.account.join(name, "{name}@example.com", "a-password", code))
}

// Returns the code in the newest mail to them, which starts with that or with a link that ends in
// it.
pub fn mailed_code(name: Str, since: Checkpoint) -> Text {
  to_them: Text = "MAIL {name.lower_ascii()}@example.com"
  expect becomes_true(20s, () => not since.outgoing_calls(to_them).is_empty())
  line = copy last_as_reply(since.outgoing_calls(to_them)).body.lines()[0]
  Text(line.cut('#').1 else line)
}

// The settings in `play` add an admin, who is `signed_in("admin")`.
pub fn signed_in(name: Str) -> TestClient {
  signing_in = Server.account.sign_in("{name}@example.com", "a-password")
  as_user(name).with_login(anonymous().post_call(signing_in))
}

pub fn join_by_form(tab: BrowserTab, name: Str) {
  if not anyone_may_join {
    _ = invited(name)
    return sign_in_by_form(tab, name, "a-password")
  }

  tab.click("Create an account")
  tab.type("Email", "{name}@example.com")
  tab.type("Name", name)
  tab.type("Password", "a-password")
  since = checkpoint()
  tab.click("Join")
  tab.type("Code", mailed_code(name, since))
  tab.click("Join")
}

pub fn sign_in_by_form(tab: BrowserTab, name: Str, password: Str) {
  tab.type("Email", "{name}@example.com")
  tab.type("Password", password)
  tab.click("Sign in")
}

// Returns someone whom the admin has invited, and their account's id.
pub fn invited(name: Str, role: Role = :reader, shown_as: Str? = none) -> (TestClient, Text) {
  (admin, since) = (signed_in("admin"), checkpoint())
  admin.send(Server.people.invite(shown_as else name, "{name}@example.com", role))
  anonymous().send(Server.reset.set_password(mailed_code(name, since), "a-password"))
  (signed_in(name), id_of(admin, name))
}

pub fn id_of(staff: TestClient, name: Str) -> Text {
  everyone = staff.send(Server.people.list())
  copy (everyone.first_where(it => it.email == "{name}@example.com") else panic("not listed")).id
}

// ## Starting a serial

// The answers' ids count from 1.
pub fn worded(text: Str, answers: [Str]) -> Wording {
  Wording {
    text,
    answers: List.filled_by(answers.size, i => Answer { id: i + 1, text: answers[i] }),
  }
}

// Returns Eve, and the id of a serial that she has just started.
pub fn new_serial() -> (TestClient, Text) {
  (eve, _) = invited("eve", :editor)
  id = eve.send(Server.serials.start(Cover { title: "The Letter", blurb: "" }))
  (eve, id)
}

// The same, with these in its draft. The questions' ids count from 1.
pub fn drafted_with(questions: [Wording], links: [List<Pick>] = []) -> (TestClient, Text) {
  (eve, id) = new_serial()
  for wording in questions { eve.send(Server.drafting.add_question(id, wording)) }
  for picks in links { eve.send(Server.drafting.add_link(id, picks, "")) }
  (eve, id)
}

pub fn published_with(questions: [Wording], links: [List<Pick>] = []) -> (TestClient, Text) {
  (eve, id) = drafted_with(questions, links)
  publish_draft(eve, id)
  (eve, id)
}

// ## A small serial

// The ids of the answers in `drafted_serial`.
pub const vicar = Pick { question: 1, answer: 1 }
pub const cook = Pick { question: 1, answer: 2 }
pub const edmund = Pick { question: 1, answer: 3 }
pub const alive = Pick { question: 2, answer: 1 }
pub const dead = Pick { question: 2, answer: 2 }
pub const wedding = Pick { question: 3, answer: 1 }

// The label of the board's button for `edmund`.
pub const back_edmund = "Guess Edmund, for “Who sent it?”"

// Edmund can only have sent it if he's alive, which leaves five endings for the first two
// questions. The third isn't linked.
pub fn drafted_serial() -> (TestClient, Text) {
  (eve, id) = drafted_with([
    worded("Who sent it?", ["Vicar", "Cook", "Edmund"]),
    worded("Does he live?", ["Alive", "Dead"]),
    worded("How does it end?", ["Wedding", "Funeral"]),
  ])

  eve.send(Server.drafting.add_link(id, [edmund, dead], "The dead don't write."))
  (eve, id)
}

pub fn published_serial() -> (TestClient, Text) {
  (eve, id) = drafted_serial()
  publish_draft(eve, id)
  (eve, id)
}

// ## The example

// The example's questions, and the ids of some of its answers.
pub const sender = "Who sent the letter?"
pub const vane = Pick { question: 1, answer: 1 }
pub const pell = Pick { question: 1, answer: 2 }
pub const edmund_sent_it = Pick { question: 1, answer: 3 }
pub const lady_harrow = Pick { question: 1, answer: 4 }

pub const wreck = "Did Edmund survive the wreck?"
pub const survived = Pick { question: 2, answer: 1 }
pub const drowned = Pick { question: 2, answer: 2 }

pub const heir = "Who inherits Harrow End?"
pub const edmund_inherits = Pick { question: 3, answer: 1 }
pub const julian = Pick { question: 3, answer: 2 }
pub const clara = Pick { question: 3, answer: 3 }

pub const death = "How did Sir Giles die?"
pub const in_his_sleep = Pick { question: 4, answer: 1 }
pub const poison = Pick { question: 4, answer: 2 }

pub fn published_example() -> (TestClient, Text) {
  (eve, _) = new_serial()
  id = eve.send(Server.serials.start_example())
  publish_draft(eve, id)
  (eve, id)
}

// The example, once Edmund has been settled as the sender.
pub fn unmasked() -> (TestClient, Text) {
  (eve, id) = published_example()
  post_chapter(eve, id, [revealing(edmund_sent_it)])
  (eve, id)
}

// ## Drafting and publishing

// The call that publishes the draft as it is now.
pub fn publishing_draft(editor: TestClient, id: Str) -> ExportCall<()> {
  (serial, drafted) = (editor.send(Server.serials.one(id)), editor.send(Server.drafting.draft(id)))
  promised = editor.send(Server.guessing.promised(id))
  later = publishing.as_published(serial.plot, drafted, promised, serial.chapters.size)
  Server.drafting.publish(id, Seen.of(drafted), publishing.shifts(serial.plot, later, promised))
}

pub fn publish_draft(editor: TestClient, id: Str) { editor.send(publishing_draft(editor, id)) }

// Drafts a new answer to a published question.
pub fn draft_answer(editor: TestClient, id: Str, question_id: Int, text: Str) -> Pick {
  editor.send(Server.drafting.add_answer(id, question_id, text))
  editor.send(Server.drafting.draft(id)).new_answer?.pick() else panic("it has just been drafted")
}

pub fn publish_answer(editor: TestClient, id: Str, question_id: Int, text: Str) -> Pick {
  added = draft_answer(editor, id, question_id, text)
  publish_draft(editor, id)
  added
}

pub fn remove_drafted_answer(editor: TestClient, id: Str) {
  new = editor.send(Server.drafting.draft(id)).new_answer else panic("there's one in the draft")
  editor.send(Server.drafting.remove_answer(id, Seen.of(new)))
}

// ## Guessing

pub fn price_of(client: TestClient, id: Str, pick: Pick) -> Price {
  plot = client.send(Server.serials.one(id)).plot
  Odds(plot, client.send(Server.guessing.promised(id))).price(pick)
}

// The call that backs an answer at its present price.
pub fn backing(client: TestClient, id: Str, pick: Pick, stake: Stake) -> ExportCall<Bet> {
  Server.guessing.place(id, pick, Seen.of(price_of(client, id, pick)), stake)
}

pub fn back(client: TestClient, id: Str, pick: Pick, stake: Stake) {
  _ = client.send(backing(client, id, pick, stake))
}

pub fn points(client: TestClient, id: Str) -> Int? { client.send(Server.serials.one(id)).points }

// The figures on the board, for each open question's answers in turn.
pub fn chances(client: TestClient, id: Str) -> List<Text> {
  client.open_tab("/serials/{id}").texts(css(".chance"))
}

pub fn set_closing(editor: TestClient, id: Str, closing: Closing) {
  serial = editor.send(Server.serials.one(id))
  schedule = Schedule { chapter_count: serial.chapters.size, closes_at: serial.closes_at }
  editor.send(Server.closing.set(id, Seen.of(schedule), closing))
}

// ## Chapters

pub fn revealing(pick: Pick) -> Verdict {
  Verdict { question: pick.question, outcome: :settled(pick.answer) }
}

pub fn contradicting(pick: Pick) -> Verdict {
  Verdict { question: pick.question, outcome: :contradicted }
}

pub fn never_answering(pick: Pick) -> Verdict {
  Verdict { question: pick.question, outcome: :never_answered }
}

pub fn posting(
  client: TestClient,
  id: Str,
  verdicts: List<Verdict>,
  clearings: Clearings = Clearings {},
) -> ExportCall<()> {
  serial = client.send(Server.serials.one(id))
  count: Int = serial.chapters.size
  shown = Warning(serial.plot, verdicts, clearings)
  Server.chapters.post(id, Seen.of(count), verdicts, "Chapter {count + 1}", "", clearings, shown)
}

pub fn post_chapter(
  editor: TestClient,
  id: Str,
  verdicts: List<Verdict>,
  clearings: Clearings = Clearings {},
) {
  editor.send(posting(editor, id, verdicts, clearings))
}

pub fn clear(editor: TestClient, id: Str, picks: List<Pick>) {
  post_chapter(editor, id, [], Clearings { cleared: picks })
}

pub fn bring_back(editor: TestClient, id: Str, picks: List<Pick>) {
  post_chapter(editor, id, [], Clearings { brought_back: picks })
}

pub const broke_a_link = "The story broke a link, or gave another answer"

// Goes as far as the question that the editor has to confirm.
pub fn propose(editor: TestClient, id: Str, question: Str, choice: Str) -> BrowserTab {
  desk = editor.open_tab("/serials/{id}/desk")
  desk.type("Chapter title", "The Twist")
  desk.type(question, choice)
  desk.click("Post the chapter")
  desk
}

// The lists that follow the dialog's summary, with an item for each heading and each bullet.
pub fn warnings(desk: BrowserTab) -> List<Text> {
  detail = desk.texts(css("dialog p")).join("").replace("These ", "•These ")
  detail.split_text("•").list()[1..].map(line => Text(line.trim()))
}
