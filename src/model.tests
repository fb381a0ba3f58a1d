// Plays generated games on the real server, beside a slow model that's written from NOTES.md. The
// model calls nothing in share/, so that a mistake there can't be in both.
import calls { Seen }
import test_tabs { css }
import server/scenarios { TestClient, kill, start }
import ../share/clearing { Clearings }
import ../share/plot { Outcome, Pick }
import ../share/settling { Verdict }
import ./drafting
import ./guessing
import ./helpers {
  back, dead, draft_answer, edmund, joined, points, post_chapter, price_of, publish_draft,
  published_serial, set_closing, worded,
}
import ./main { play }
import ./serials
import ./standings
import ./trends

type Reader = ann | bo | cy

data Asked { id: Int, answers: List<Int>, outcome: Outcome = :open }
data Made { reader: Reader, pick: Pick, stake: Int, payout: Int }

// This starts as `published_serial` does.
data Model {
  questions: List<Asked> = [
    Asked { id: 1, answers: [1, 2, 3] },
    Asked { id: 2, answers: [1, 2] },
    Asked { id: 3, answers: [1, 2] },
  ],
  links: List<(Pick, Pick)> = [(edmund, dead)],
  cleared: List<Pick> = [],
  factors: List<(Pick, F64)> = [],
  guesses: List<Made> = [],
  chapters: Int = 0,
  is_closed: Bool = false,
}

fn Asked.picks(self) -> List<Pick> { @answers.map(answer => Pick { question: @id, answer }) }

fn Model.pick(self, choice: u8) -> Pick {
  picks = @questions.flat_map(question => question.picks())
  picks[choice % picks.size]
}

fn Model.outcome(self, pick: Pick) -> Outcome {
  @questions.first_where(it => it.id == pick.question)?.outcome else panic("it was asked")
}

fn Model.endings(self) -> List<List<Pick>> {
  var endings: List<List<Pick>> = [[]]
  for question in @questions {
    if question.outcome is :contradicted { continue }
    picks = question.picks().filter(
      it => question.outcome is :open | :never_answered or question.outcome == :settled(it.answer)
    )
    endings = endings.flat_map(ending => picks.map(it => ending + [it]))
  }

  endings
    .filter(ending => not @links.any(((one, other)) => ending.has(one) and ending.has(other)))
    .filter(ending => not @cleared.any(it => ending.has(it)))
}

fn Model.weight(self, ending: [Pick]) -> F64 {
  var weight =
    F64(2).pow(F64(@guesses.filter(it => ending.has(it.pick)).sum(it => it.payout)) / 500.0)
  for (new, factor) in @factors {
    if ending.has(new) { weight *= factor }
  }

  weight
}

fn Model.chance(self, pick: Pick) -> F64 {
  var part = 0.0, whole = 0.0
  for ending in @endings() {
    weight = @weight(ending)
    whole += weight
    if ending.has(pick) { part += weight }
  }

  part / whole
}

// The most points that the stake can pay for, found one at a time.
fn payout_at(price: Int, stake: Int) -> Int {
  if price == 0 { return 0 }
  chance = F64(price) / 1e6
  var payout = stake
  while 500.0 * (1.0 - chance + chance * F64(2).pow(F64(payout + 1) / 500.0)).log2() <= F64(stake) {
    payout += 1
  }

  payout
}

fn Model.is_right(self, guess: Made) -> Bool { @outcome(guess.pick) == :settled(guess.pick.answer) }

fn Model.gain(self, guess: Made) -> Int {
  if @outcome(guess.pick) is :contradicted | :never_answered { return 0 }
  if @is_right(guess) { guess.payout - guess.stake } else { -guess.stake }
}

fn Model.points(self, reader: Reader) -> Int {
  1_000 + 100 * @chapters + @guesses.filter(it => it.reader == reader).sum(it => @gain(it))
}

// Each row is a name, the winnings, and how many guesses were right and settled.
fn Model.standings(self) -> List<(Text, Int, Int, Int)> {
  var rows = List<(Text, Int, Int, Int)>()
  for reader in Reader.all {
    own = @guesses.filter(it => it.reader == reader and @outcome(it.pick) is :settled(_))
    if own.is_empty() { continue }
    rows.push((reader.name, own.sum(it => @gain(it)), own.count(it => @is_right(it)), own.size))
  }

  rows.sorted_by(row => -row.1)
}

// Each row is a question's id, a name and a gain.
fn Model.winners(self) -> List<(Int, Text, Int)> {
  var rows = List<(Int, Text, Int)>()
  for question in @questions {
    for reader in Reader.all {
      won = @guesses.filter(
        it => it.reader == reader and it.pick.question == question.id and @is_right(it)
      )
      if not won.is_empty() {
        rows.push((question.id, reader.name, won.sum(it => @gain(it))))
      }
    }
  }

  rows
}

// ## The game

type Step =
  | guess(reader: Reader, choice: u8, size: u8)
  | guess_twice(reader: Reader, first: u8, second: u8)
  | settle(choice: u8)
  | contradict(choice: u8)
  | never_answer(choice: u8)
  | clear(choice: u8)
  | bring_back(choice: u8)
  | ask(linked_to: u8)
  | add_answer(choice: u8, linked_to: u8?)
  | link_and_decide(first: u8, second: u8, fate: Fate)
  | close
  | play_elsewhere(reader: Reader, choice: u8)
  | crash

type Fate = settled | contradicted | never_answered

type Steps = List<Step> where it.size <= 12

// `other_id` is a second serial, whose questions have the same ids.
type Game { editor: TestClient, readers: List<TestClient>, id: Text, other_id: Text, model: Model }

fn Game.take_step(edit self, step: Step) {
  match step {
    :guess(reader, choice, size) => {
      pick = @model.pick(choice)
      @guess(reader, pick, price_of(@editor, @id, pick), 10 + 4 * Int(size))
    }
    :guess_twice(reader, first, second) => {
      // Both prices are seen before either guess is made.
      picks = [@model.pick(first), @model.pick(second)]
      seen = picks.map(pick => price_of(@editor, @id, pick))
      for i, pick in picks { @guess(reader, pick, seen[i], 100) }
    }
    :settle(choice) => @decide(@model.pick(choice), :settled(@model.pick(choice).answer))
    :contradict(choice) => @decide(@model.pick(choice), :contradicted)
    :never_answer(choice) => @decide(@model.pick(choice), :never_answered)
    :clear(choice) => @clear(@model.pick(choice))
    :bring_back(choice) => {
      // This is mostly one that's cleared, and sometimes any answer.
      @bring_back(@model.cleared.get(choice % (@model.cleared.size + 1)) else @model.pick(choice))
    }
    :add_answer(choice, linked_to) =>
      @add_answer(@model.pick(choice), linked_to.map(it => @model.pick(it)))
    :ask(linked_to) => @ask(@model.pick(linked_to))
    :link_and_decide(first, second, fate) =>
      @link_and_decide(@model.pick(first), @model.pick(second), fate)
    :close => {
      set_closing(@editor, @id, :now)
      @model.is_closed = true
    }
    :play_elsewhere(reader, choice) => {
      back(@readers[Int(reader)], @other_id, Model {}.pick(choice), 50)
    }
    :crash => {
      kill()
      start([])
    }
  }
}

fn Game.guess(edit self, reader: Reader, pick: Pick, seen: Int, stake: Int) {
  payout = payout_at(seen, stake)
  is_fair = @model.outcome(pick) is :open
    and not @model.is_closed
    and seen == price_of(@editor, @id, pick)
    and stake <= @model.points(reader)
    and payout > stake
  call = Server.guessing.place(@id, pick, Seen.of(seen), stake)
  if is_fair {
    expect @readers[Int(reader)].send(call).payout == payout
    @model.guesses.push(Made { reader, pick, stake, payout })
  } else {
    expect 400 <= @readers[Int(reader)].post_call(call).status() < 500
  }
}

fn Game.decide(edit self, pick: Pick, outcome: Outcome) {
  var later = copy @model
  for edit question in later.questions {
    if question.id == pick.question { question.outcome = outcome }
  }

  @post(
    later,
    @model.outcome(pick) is :open,
    [Verdict { question: pick.question, outcome }],
    Clearings {},
  )
}

fn Game.clear(edit self, pick: Pick) {
  later = Model { ..copy @model, cleared: @model.cleared + [pick] }
  is_allowed = @model.outcome(pick) is :open and not @model.cleared.has(pick)
  @post(later, is_allowed, [], Clearings { cleared: [pick] })
}

fn Game.bring_back(edit self, pick: Pick) {
  later = Model { ..copy @model, cleared: @model.cleared.filter(it => it != pick) }
  is_allowed = @model.outcome(pick) is :open and @model.cleared.has(pick)
  @post(later, is_allowed, [], Clearings { brought_back: [pick] })
}

fn Game.post(
  edit self,
  later: Model,
  is_allowed: Bool,
  verdicts: List<Verdict>,
  clearings: Clearings,
) {
  if is_allowed and not later.endings().is_empty() {
    post_chapter(@editor, @id, verdicts, clearings)
    @model = Model { ..copy later, chapters: later.chapters + 1, is_closed: false }
  } else {
    expect post_chapter(@editor, @id, verdicts, clearings) fails e and e.kind is :invalid
  }
}

// Adds an answer to `rival`'s question. It's impossible with `linked`, if that's another question's
// answer and is still in doubt.
fn Game.add_answer(edit self, rival: Pick, linked: Pick?) {
  at = @model.questions.find_where(it => it.id == rival.question) else panic("it was asked")
  text = "Stranger {@model.factors.size}"
  if @model.outcome(rival) is not :open or @model.questions[at].answers.size == 6 {
    expect draft_answer(@editor, @id, rival.question, text) fails e and e.kind is :invalid
    return
  }

  // This keeps clear of the limit on combinations, which other tests try.
  if @model.factors.size == 4 { return }
  added = draft_answer(@editor, @id, rival.question, text)
  @model.questions[at].answers.push(added.answer)
  if linked is some(other)
      and other.question != added.question
      and @model.outcome(other) is :open
      and @model.endings().any(ending => ending.has(added) and not ending.has(other)) {
    @editor.send(Server.drafting.add_link(@id, [added, other], ""))
    @model.links.push((added, other))
  }

  publish_draft(@editor, @id)

  // The factor is worth a whole number of points.
  rivals = @model.questions[at].picks().filter(it => it != added and @model.chance(it) > 0.0)
  exact = rivals.sum(it => @model.chance(it)) / F64(rivals.size) / @model.chance(added)
  @model.factors.push((added, F64(2).pow((exact.log2() * 500.0).round() / 500.0)))
  expect (@model.chance(added) - 1.0 / F64(rivals.size + 1)).abs() < 0.001
}

// The new question's second answer is impossible with `linked`, if that's still in doubt.
fn Game.ask(edit self, linked: Pick) {
  if @model.questions.size == 6 { return }
  n = @model.questions.size
  @editor.send(Server.drafting.add_question(@id, worded("And then?", ["Yes {n}", "No {n}"])))
  question = Asked { id: @editor.send(Server.drafting.draft(@id)).questions[0].id, answers: [1, 2] }
  if @model.outcome(linked) is :open and not @model.endings().all(ending => ending.has(linked)) {
    @editor.send(Server.drafting.add_link(@id, [linked, question.picks()[1]], ""))
    @model.links.push((linked, question.picks()[1]))
  }

  publish_draft(@editor, @id)
  @model.questions.push(question)
}

// Drafts a link, and tries to publish it after a chapter that closes `second`'s question.
fn Game.link_and_decide(edit self, first: Pick, second: Pick, fate: Fate) {
  if first.question == second.question
      or [first, second].any(pick => @model.outcome(pick) is not :open)
      or @model.links.any(link => link == (first, second) or link == (second, first)) {
    return
  }

  @editor.send(Server.drafting.add_link(@id, [first, second], ""))
  rival = Pick { ..second, answer: if second.answer == 1 { 2 } else { 1 } }
  @decide(second, match fate {
    :settled => :settled(rival.answer)
    :contradicted => :contradicted
    :never_answered => :never_answered
  })

  later = Model { ..copy @model, links: @model.links + [(first, second)] }
  spares_answers =
    @model.endings().all(was => was.all(it => later.endings().any(now => now.has(it))))
  if @model.outcome(second) is :open | :settled(_) and spares_answers {
    publish_draft(@editor, @id)
    @model = later
  } else {
    expect publish_draft(@editor, @id) fails e and e.kind is :invalid
    link_id = @editor.send(Server.drafting.draft(@id)).links[0].id
    @editor.send(Server.drafting.remove_link(@id, link_id))
  }
}

fn Game.expect_agreement(self) {
  expect @readers.map(reader => points(reader, @id))
    == Reader.all.map(it => some(@model.points(it)))

  // A price is rounded up to a millionth, unless that would make it certain.
  charts = @editor.send(Server.trends.list(@id))
  for question in @model.questions {
    if question.outcome is :contradicted { continue }
    prices = question.picks().map(pick => price_of(@editor, @id, pick))
    for i, pick in question.picks() {
      over = F64(prices[i]) - @model.chance(pick) * 1e6
      expect over < 1.01 and (over > -0.01 or prices[i] == 999_999)
    }

    expect charts.first_where(it => it.question.id == question.id)?.readings.last()?.prices
      == prices
  }

  rows = @readers[0].send(Server.standings.list(@id))
  expect rows.map(row => (row.name, row.winnings, row.right, row.settled)) == @model.standings()
  expect rows.all(row => row.is_me == (row.name == "ann"))

  winners = @editor.send(Server.standings.winners(@id))
  expect winners.map(it => (it.question, it.name, it.gain)).sorted() == @model.winners()
  expect every i in 1..winners.size { winners[i - 1].gain >= winners[i].gain }
}

// If the board names an ending, it says only that it's the likeliest, whatever made it so, and it
// is. No two answers in a game have the same text.
fn Game.expect_likeliest_ending(self) {
  board = @readers[0].open_tab("/serials/{@id}")
  texts = board.texts(css(".endings strong"))
  if texts.is_empty() { return }
  expect board.texts(css(".endings p")) is [caption]
    and caption.starts_with("The likeliest ending, at ")

  named = @editor.send(Server.serials.one(@id)).plot.questions.flat_map(question => {
    question.wording.answers
      .filter(answer => texts.has(answer.text))
      .map(answer => Pick { question: question.id, answer: answer.id })
  })

  likeliest = @model.endings().max_by(ending => @model.weight(ending)) else panic("one is possible")
  expect named.size == texts.size and named.all(pick => likeliest.has(pick))
}

fn play_out(steps: [Step]) {
  play(() => {
    (editor, id) = published_serial()
    other_id = editor.send(Server.serials.start_example())
    publish_draft(editor, other_id)
    readers = Reader.all.map(reader => joined(reader.name))
    var game = Game { editor, readers, id, other_id, model: Model {} }
    for step in steps {
      game.take_step(step)
      game.expect_agreement()
    }

    game.expect_likeliest_ending()
  })
}

test "the server agrees with a plain model of the game" (steps: Steps) with scenarios, test_tabs {
  set_time_limit(5m)
  play_out(steps)
}

// Generated games are short, and seldom let one reader win twice or spend what they've won.
test "the server agrees with the model through a whole serial" with scenarios, test_tabs {
  set_time_limit(2m)
  play_out([
    :guess(:ann, 2, 100),
    :guess(:bo, 4, 30),
    :guess_twice(:cy, 2, 3),
    :guess_twice(:ann, 2, 5),
    :play_elsewhere(:ann, 2),
    :ask(3),
    :guess(:bo, 8, 50),
    :close,
    :guess(:bo, 0, 0),
    :settle(2),
    :settle(4),
    :guess(:bo, 4, 0),
    :guess(:ann, 6, 255),
    :crash,
    :guess(:ann, 6, 255),
    :guess(:cy, 5, 200),
    :contradict(3),
    :guess(:bo, 8, 10),
    :settle(5),
    :settle(8),
  ])
}

// The sender, his survival and two later questions are linked in a chain.
test "the server agrees with the model when the story never answers some questions"
    with scenarios, test_tabs {
  set_time_limit(2m)
  play_out([
    :ask(3),
    :ask(7),
    :guess(:ann, 2, 100),
    :guess(:bo, 4, 30),
    :guess(:cy, 7, 60),
    :never_answer(3),
    :guess(:bo, 3, 10),
    :never_answer(7),
    :ask(7),
    :settle(3),
    :settle(10),
    :crash,
    :settle(2),
    :guess(:cy, 9, 10),
    :never_answer(5),
    :settle(9),
  ])
}

// The first new answer is number 3, which moves the later questions' answers along by one.
test "the server agrees with the model as suspects come and go" with scenarios, test_tabs {
  set_time_limit(2m)
  play_out([
    :guess(:ann, 2, 200),
    :guess(:bo, 0, 100),
    :clear(3),
    :clear(4),
    :guess(:cy, 2, 10),
    :add_answer(0, 3),
    :guess(:cy, 3, 50),
    :bring_back(0),
    :add_answer(4, 0),
    :clear(3),
    :clear(3),
    :crash,
    :settle(3),
    :guess(:bo, 6, 20),
    :clear(5),
    :never_answer(4),
    :bring_back(1),
    :add_answer(4, none),
    :add_answer(0, 7),
    :bring_back(0),
    :clear(0),
    :settle(3),
    :clear(8),
    :contradict(8),
  ])
}

// The links are from the vicar to the wedding, and then to Edmund's death.
test "the server agrees with the model when a chapter comes before a drafted link"
    with scenarios, test_tabs {
  set_time_limit(2m)
  fate = each(Fate.settled, :contradicted, :never_answered)
  play_out([:guess(:ann, 0, 50), :link_and_decide(0, 5, fate), :link_and_decide(0, 4, fate)])
}
