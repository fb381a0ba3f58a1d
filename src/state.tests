// These tests break each rule in `State.rules` on purpose. The mutations never do, so nothing else
// would notice if a rule were weakened or removed.

import ../share/plot { Answer, Link, Outcome, PublishedNewAnswer, pick, plot_of }

const closing = Moment.epoch() + 1h

// Eve edits this. Its third question has been settled.
fn letter() -> Serial {
  var plot = plot_of([2, 2, 2], [[pick(1, 1), pick(2, 2)]])
  plot.questions[2].outcome = :settled(1)
  chapter = Chapter { title: "One", recap: "", at: Moment.epoch(), decided: [3] }
  Serial {
    cover: Cover { title: "The Letter", blurb: "" },
    editors: ["eve"],
    plot,
    chapters: [chapter],
    closes_at: closing,
  }
}

fn fair_guess(db: State, reader_id: Str, chosen: Pick, stake: Int) -> Guess {
  price = db.odds("letter", letter()).price(chosen)
  bet = Bet { pick: chosen, stake, price, payout: bets.payout(price, stake) }
  Guess { serial_id: "letter", reader_id, at: Moment.epoch(), bet }
}

fn guess(edit db: State, reader_id: Str, chosen: Pick, stake: Int) {
  db.add_guess("{db.guesses.size()}", fair_guess(db, reader_id, chosen, stake))
}

// Ann has already spent all but 100 of her points. Returns the name of the first rule that this
// edit breaks, or "" if it's allowed.
fn broken_by(
  user_id: Str,
  role: Role,
  now: Moment = Moment.epoch(),
  serial: Serial = letter(),
  make_edit: fn(edit State),
) -> Text {
  var before = State {}
  before.serials.insert("letter", serial)
  before.add_guess("first", fair_guess(before, "ann", pick(1, 2), 1_000))
  var after = copy before, tx = saved_state.fake_tx(user_id, now, role.rank())
  make_edit(edit after)
  saved_state.run_rules(before, after, edit tx)
  if tx.broken_rule is some(rule) { "{rule.text()}" } else { "" }
}

fn is_allowed(user_id: Str, role: Role, make_edit: fn(edit State)) -> Bool {
  broken_by(user_id, role, make_edit) == ""
}

fn broken_by_editing(make_edit: fn(edit Serial)) -> Text {
  broken_by("eve", :editor, db => { _ = db.serials.update("letter", make_edit) })
}

test "only staff can set someone else's name" {
  expect is_allowed("ann", :reader, db => db.names.put("ann", "Ann"))
  expect not is_allowed("bo", :reader, db => db.names.put("ann", "Ann"))
  expect is_allowed("bo", :editor, db => db.names.put("ann", "Ann"))
}

test "only its editors change a serial" {
  renamed = Serial { ..letter(), cover: Cover { title: "The Will", blurb: "" } }
  expect is_allowed("eve", :editor, db => db.serials.put("letter", renamed))
  expect not is_allowed("eve", :reader, db => db.serials.put("letter", renamed))
  expect not is_allowed("fay", :editor, db => db.serials.put("letter", renamed))
  expect broken_by("fay", :editor, db => db.serials.remove("letter"))
    == "only its editors change a serial"
}

test "a serial that has been played is never deleted" {
  expect broken_by("eve", :editor, db => db.serials.remove("letter"))
    == "a serial that has been played is never deleted"
}

test "only a serial's editors change its draft" {
  blank = Private("letter", Draft {})
  expect is_allowed("eve", :editor, db => db.drafts.put("letter", blank))
  expect not is_allowed("eve", :reader, db => db.drafts.put("letter", blank))
  expect not is_allowed("fay", :editor, db => db.drafts.put("letter", blank))
}

test "what's published or settled is never changed" {
  rule = "what's published or settled is never changed"
  expect broken_by_editing(it => it.plot.questions.push(plot_of([2, 2, 2, 2]).questions[3])) == ""
  expect broken_by_editing(it => it.plot.questions[0].wording.text = "Why?") == rule
  expect broken_by_editing(
    it => it.plot.questions[2].outcome = each(:open, :settled(2), :contradicted, :never_answered)
  ) == rule
  expect broken_by_editing(it => it.plot.questions[2].cleared.push(2)) == rule
  expect broken_by_editing(it => it.plot.questions[0].wording.answers[1].text = "Nobody") == rule
  expect broken_by_editing(it => add_answer(edit it, 3, 0)) == rule
  expect broken_by_editing(it => it.plot.questions.truncate(2)) == rule
  expect broken_by_editing(it => it.plot.links.clear()) == rule
  expect broken_by_editing(it => it.chapters.clear()) == rule
}

test "some ending is always possible" {
  expect broken_by_editing(it => {
    it.plot.questions[0].outcome = :settled(1)
    it.plot.questions[1].outcome = :settled(2)
  }) == "some ending is always possible"
}

test "only a chapter rules out an answer" {
  harmless = Link { id: 9, picks: [pick(1, 2), pick(2, 1)] }
  expect broken_by_editing(it => it.plot.links.push(harmless)) == ""
  fatal = Link { id: 9, picks: [pick(1, 1), pick(2, 1)] }
  expect broken_by_editing(it => it.plot.links.push(fatal)) == "only a chapter rules out an answer"
}

fn add_chapter(edit serial: Serial, decided: List<Int>) {
  serial.chapters.push(Chapter { title: "Two", recap: "", at: Moment.epoch(), decided })
}

test "a chapter publishes no question, answer or link" {
  expect broken_by_editing(it => {
    add_chapter(edit it, [])
    match each(0..3) {
      0 => it.plot.links.push(Link { id: 9, picks: [pick(1, 1), pick(2, 1)] })
      1 => it.plot.questions.push(plot_of([2, 2, 2, 2]).questions[3])
      else => add_answer(edit it, 1, 0)
    }
  }) == "a chapter publishes no question, answer or link"
}

fn add_answer(edit serial: Serial, question: Size, head_start: Int) {
  edit wording = serial.plot.questions[question - 1].wording
  wording.answers = wording.answers + [Answer { id: 3, text: "A stranger" }]
  serial.plot.new_answers.push(PublishedNewAnswer {
    pick: pick(question, 3),
    head_start,
    chapter_count: 1,
  })
}

test "a new answer opens at an even share, and no other gets a head start" {
  rule = "a new answer opens at an even share, and no other gets a head start"

  // Ann's guess pays 1,229. The first question's old answers then weigh 1 + 2 × 2^(1229 / 500),
  // which is 11.99, and the new one has two endings. 500 × log2(11.99 / 4) is 792.
  expect broken_by_editing(it => add_answer(edit it, 1, 792)) == ""
  expect broken_by_editing(it => add_answer(edit it, 1, each(0, 788, 796))) == rule
  expect broken_by_editing(it => {
    it.plot.new_answers.push(PublishedNewAnswer {
      pick: pick(1, 1),
      head_start: 500,
      chapter_count: 1,
    })
  }) == rule
}

test "a head start is never changed" {
  var serial = letter()
  add_answer(edit serial, 1, 792)
  expect broken_by("eve", :editor, serial: serial, db => {
    _ = db.serials.update("letter", it => it.plot.new_answers[0].head_start = 0)
  }) == "what's published or settled is never changed"
}

// The link is a harmless one, to the second question.
fn broken_by_linking_to(outcome: Outcome) -> Text {
  var serial = letter()
  serial.plot.questions[1].outcome = outcome
  harmless = Link { id: 9, picks: [pick(1, 2), pick(2, 1)] }
  broken_by("eve", :editor, serial: serial, db => {
    _ = db.serials.update("letter", it => it.plot.links.push(harmless))
  })
}

test "no new link mentions a question that's been called off" {
  expect broken_by_linking_to(each(Outcome.open, :settled(2))) == ""
  expect broken_by_linking_to(each(Outcome.contradicted, :never_answered))
    == "no new link mentions a question that's been called off"
}

test "no new answer differs from another only in case or spacing" {
  rule = "no new answer differs from another only in case or spacing"
  expect broken_by_editing(it => {
    add_answer(edit it, 1, 792)
    it.plot.questions[0].wording.answers[2].text = "answer  1"
  }) == rule

  var twinned = plot_of([2, 2, 2, 2]).questions[3]
  twinned.wording.answers[1].text = "Answer\t1"
  expect broken_by_editing(it => it.plot.questions.push(twinned)) == rule
}

fn broken_by_settling(question: Size, named: List<Int>) -> Text {
  broken_by_editing(it => {
    it.plot.questions[question - 1].outcome = :settled(1)
    add_chapter(edit it, named)
  })
}

test "a question is only settled by a chapter that names it" {
  expect broken_by_settling(1, [1]) == ""
  expect broken_by_settling(1, [2]) == "a question is only settled by a chapter that names it"
}

// The second question's first answer has been cleared. This leaves just these cleared.
fn broken_by_clearing(cleared: List<Int>, named: Clearings?) -> Text {
  var serial = letter()
  serial.plot.questions[1].cleared = [1]
  broken_by("eve", :editor, serial: serial, db => {
    _ = db.serials.update("letter", it => {
      it.plot.questions[1].cleared = cleared
      if named is some(clearings) {
        it.chapters.push(Chapter {
          title: "Two",
          recap: "",
          at: Moment.epoch(),
          decided: [],
          clearings,
        })
      }
    })
  })
}

test "an answer is only cleared or brought back by a chapter that names it" {
  rule = "an answer is only cleared or brought back by a chapter that names it"
  expect broken_by_clearing([2], Clearings { cleared: [pick(2, 2)], brought_back: [pick(2, 1)] })
    == ""
  expect broken_by_clearing([2], Clearings { cleared: [pick(2, 2)] }) == rule
  expect broken_by_clearing([2], Clearings { brought_back: [pick(2, 1)] }) == rule
  expect broken_by_clearing([], none) == rule
}

test "a guess is never changed or taken back" {
  expect broken_by("ann", :reader, db => db.guesses.remove("first"))
    == "a guess is never changed or taken back"
  expect broken_by("ann", :reader, db => {
    _ = db.guesses.update("first", it => it.bet.stake = 10)
  }) == "a guess is never changed or taken back"
}

test "only a reader guesses, in their own name, on an open question" {
  expect broken_by("bo", :reader, db => guess(edit db, "bo", pick(1, 1), 10)) == ""
  expect broken_by("bo", :reader, db => guess(edit db, "ann", pick(1, 1), 10))
    == "nobody guesses in someone else's name"
  expect broken_by("eve", :reader, db => guess(edit db, "eve", pick(1, 1), 10))
    == "an editor never plays"
  expect broken_by("fay", :editor, db => guess(edit db, "fay", pick(1, 1), 10))
    == "an editor never plays"
  expect broken_by("bo", :reader, db => guess(edit db, "bo", pick(each(3, 4), 1), 10))
    == "a guess is only taken on an open question"
}

test "no guess is taken on a question that's called off, or on an answer that it doesn't have" {
  var serial = letter()
  serial.plot.questions[1].outcome = each(:contradicted, :never_answered)
  chosen = each(pick(2, 1), pick(1, 3))
  expect broken_by("bo", :reader, serial: serial, db => guess(edit db, "bo", chosen, 10))
    == "a guess is only taken on an open question"
}

fn broken_by_altering(alter: fn(edit Bet)) -> Text {
  broken_by("bo", :reader, db => {
    var altered = fair_guess(db, "bo", pick(1, 1), 100)
    alter(edit altered.bet)
    db.add_guess("altered", altered)
  })
}

test "a guess is made at the going price" {
  rule = "a guess is made at the going price"
  expect broken_by_altering(bet => bet.payout += 1) == rule
  expect broken_by_altering(bet => (bet.price, bet.payout) = (1, bets.payout(1, 100))) == rule
}

test "a guess always has something to win" {
  // The second question is then certain to have its first answer, and can't have its second.
  var serial = letter()
  serial.plot.questions[0].outcome = :settled(1)
  (chosen, price) = each((pick(2, 1), 1_000_000), (pick(2, 2), 0))
  bet = Bet { pick: chosen, stake: 10, price, payout: bets.payout(price, 10) }
  hopeless = Guess { serial_id: "letter", reader_id: "bo", at: Moment.epoch(), bet }
  expect broken_by("bo", :reader, serial: serial, db => db.add_guess("hopeless", hopeless))
    == "a guess always has something to win"
}

// No change can break this rule alone until `bets.payout` has a mistake in it.
test "a payout is the most that its stake can buy" (price: Price, extra: u32) {
  if price == 0 { return }
  stake = bets.min_stake + Int(extra)
  bet = Bet { pick: pick(1, 1), stake, price, payout: bets.payout(price, stake) }
  expect is_what_the_stake_buys(bet)
  expect not is_what_the_stake_buys(Bet { ..bet, payout: bet.payout + 2 })
  expect not is_what_the_stake_buys(Bet { ..bet, payout: bet.payout - 2 })
}

test "the check on payouts passes a fair one at every price, and is right to the point" {
  for stake in [bets.min_stake, 500, 1_000_000] {
    expect every price in 1..=1_000_000 {
      is_what_the_stake_buys(Bet {
        pick: pick(1, 1),
        stake,
        price,
        payout: bets.payout(price, stake),
      })
    }
  }

  // 500 × log2(3) is 792.48.
  bet = Bet { pick: pick(1, 1), stake: 500, price: 500_000, payout: 792 }
  expect [791, 792, 793].map(payout => is_what_the_stake_buys(Bet { ..bet, payout }))
    == [false, true, false]
}

test "nobody spends points that they don't have" {
  expect broken_by("ann", :reader, db => guess(edit db, "ann", pick(1, 1), 100)) == ""
  expect broken_by("ann", :reader, db => guess(edit db, "ann", pick(1, 1), 101))
    == "nobody spends points that they don't have"
  expect broken_by("ann", :reader, db => {
    for _ in 0..2 { guess(edit db, "ann", pick(1, 1), 100) }
  }) == "guesses are made one at a time"
}

test "only guesses change what's promised on an answer" {
  expect broken_by("eve", :editor, db => db.promised.put(("letter", 1, 1), 500))
    == "only guesses change what's promised on an answer"
}

test "no guess is taken once guessing has closed" {
  expect broken_by("bo", :reader, closing - 1ms, db => guess(edit db, "bo", pick(1, 1), 10)) == ""
  expect broken_by("bo", :reader, closing, db => guess(edit db, "bo", pick(1, 1), 10))
    == "no guess is taken once guessing has closed"
}

test "no edit but a chapter changes the closing time as well" {
  expect broken_by_editing(it => it.closes_at = none) == ""
  expect broken_by_editing(it => {
    add_chapter(edit it, [])
    it.closes_at = none
  }) == ""

  expect broken_by_editing(it => {
    it.cover.title = "The Will"
    it.closes_at = none
  }) == "no edit but a chapter changes the closing time as well"
}

test "only an admin who hasn't played can join a serial's editors, and nobody leaves them" {
  rule = "only an admin who hasn't played can join a serial's editors"
  expect broken_by("fay", :admin, db => set_editors(edit db, ["eve", "fay"])) == ""
  expect broken_by("fay", :editor, db => set_editors(edit db, ["eve", "fay"])) == rule
  expect broken_by("ann", :admin, db => set_editors(edit db, ["eve", "ann"])) == rule
  expect broken_by("eve", :admin, db => set_editors(edit db, ["eve", "ann"])) == rule
  expect broken_by("fay", :admin, db => set_editors(edit db, ["fay"])) == rule
}

fn set_editors(edit db: State, editors: List<Text>) {
  db.serials.put("letter", Serial { ..letter(), editors })
}

test "no two questions in a serial have the same id" {
  expect broken_by_editing(it => it.plot.questions.push(plot_of([2, 2]).questions[1]))
    == "no two questions in a serial have the same id"
}
