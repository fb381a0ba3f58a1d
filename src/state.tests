// These tests break each rule in `State.rules` on purpose. The mutations never do, so nothing else
// would notice if a rule were weakened or removed.

import ../share/plot { Link, pick, plot_of }

// Eve edits this. Its third question has been settled.
fn letter() -> Serial {
  var plot = plot_of([2, 2, 2], [[pick(1, 1), pick(2, 2)]])
  plot.questions[2].outcome = :settled(1)
  Serial { cover: Cover { title: "The Letter", blurb: "" }, editors: ["eve"], plot }
}

// Returns the name of the first rule that this edit breaks, or "" if it's allowed.
fn broken_by(user_id: Str, role: Role, make_edit: fn(edit State)) -> Text {
  var before = State {}
  before.serials.insert("letter", letter())
  var after = copy before, tx = saved_state.fake_tx(user_id, Moment.epoch(), role.rank())
  make_edit(edit after)
  saved_state.run_rules(before, after, edit tx)
  if tx.broken_rule is some(rule) { "{rule.text()}" } else { "" }
}

fn is_allowed(user_id: Str, role: Role, make_edit: fn(edit State)) -> Bool {
  broken_by(user_id, role, make_edit) == ""
}

fn broken_by_editing(make_edit: fn(edit Serial)) -> Text {
  broken_by("eve", :editor, db => { _ = db.serials.update("letter", make_edit) })
}

test "only staff can set someone else's name" {
  expect is_allowed("ann", :reader, db => db.names.put("ann", "Ann"))
  expect not is_allowed("bo", :reader, db => db.names.put("ann", "Ann"))
  expect is_allowed("bo", :editor, db => db.names.put("ann", "Ann"))
}

test "only its editors change a serial" {
  renamed = Serial { ..letter(), cover: Cover { title: "The Will", blurb: "" } }
  expect is_allowed("eve", :editor, db => db.serials.put("letter", renamed))
  expect not is_allowed("eve", :reader, db => db.serials.put("letter", renamed))
  expect not is_allowed("fay", :editor, db => db.serials.put("letter", renamed))
  expect not is_allowed("eve", :editor, db => db.serials.remove("letter"))
}

test "only a serial's editors change its draft" {
  blank = Private("letter", Draft {})
  expect is_allowed("eve", :editor, db => db.drafts.put("letter", blank))
  expect not is_allowed("eve", :reader, db => db.drafts.put("letter", blank))
  expect not is_allowed("fay", :editor, db => db.drafts.put("letter", blank))
}

test "what's published or settled is never changed" {
  rule = "what's published or settled is never changed"
  expect broken_by_editing(it => it.plot.questions.push(plot_of([2, 2, 2, 2]).questions[3])) == ""
  expect broken_by_editing(it => it.plot.questions[0].wording.text = "Why?") == rule
  expect broken_by_editing(
    it => it.plot.questions[2].outcome = each(:open, :settled(2), :called_off)
  ) == rule
  expect broken_by_editing(it => it.plot.questions.truncate(2)) == rule
  expect broken_by_editing(it => it.plot.links.clear()) == rule
}

test "some ending is always possible" {
  expect broken_by_editing(it => {
    it.plot.questions[0].outcome = :settled(1)
    it.plot.questions[1].outcome = :settled(2)
  }) == "some ending is always possible"
}

test "publishing never rules out an answer" {
  harmless = Link { id: 9, picks: [pick(1, 2), pick(2, 1)] }
  expect broken_by_editing(it => it.plot.links.push(harmless)) == ""
  fatal = Link { id: 9, picks: [pick(1, 1), pick(2, 1)] }
  expect broken_by_editing(it => it.plot.links.push(fatal))
    == "publishing never rules out an answer"
}
