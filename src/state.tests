// These tests break each rule in `State.rules` on purpose. The mutations never do, so nothing else
// would notice if a rule were weakened or removed.

const letter = Serial { cover: Cover { title: "The Letter", blurb: "" }, editors: ["eve"] }

// Returns whether the rules let `user_id` make this edit, starting from a State in which Eve edits
// one serial.
fn is_allowed(user_id: Str, role: Role, make_edit: fn(edit State)) -> Bool {
  var before = State {}
  before.serials.insert("letter", letter)
  var after = copy before, tx = saved_state.fake_tx(user_id, Moment.epoch(), role.rank())
  make_edit(edit after)
  saved_state.run_rules(before, after, edit tx)
  tx.broken_rule is none
}

test "only staff can set someone else's name" {
  expect is_allowed("ann", :reader, db => db.names.put("ann", "Ann"))
  expect not is_allowed("bo", :reader, db => db.names.put("ann", "Ann"))
  expect is_allowed("bo", :editor, db => db.names.put("ann", "Ann"))
}

test "only its editors change a serial" {
  renamed = Serial { ..letter, cover: Cover { title: "The Will", blurb: "" } }
  expect is_allowed("eve", :editor, db => db.serials.put("letter", renamed))
  expect not is_allowed("eve", :reader, db => db.serials.put("letter", renamed))
  expect not is_allowed("fay", :editor, db => db.serials.put("letter", renamed))
  expect not is_allowed("eve", :editor, db => db.serials.remove("letter"))
}

test "only a serial's editors change its draft" {
  blank = Private("letter", Draft {})
  expect is_allowed("eve", :editor, db => db.drafts.put("letter", blank))
  expect not is_allowed("eve", :reader, db => db.drafts.put("letter", blank))
  expect not is_allowed("fay", :editor, db => db.drafts.put("letter", blank))
}
