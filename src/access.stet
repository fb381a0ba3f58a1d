// Who may see and do what. Queries and mutations get their rows from these functions, and don't
// test the user themselves.
import calls
import server/backend { User }
import server/private_rows
import ./roles { Role }
import ./state { Draft, Guess, Serial, State }

// Admins are editors too.
pub fn has_editor_role(user: User) -> Bool { user.role >= Role.editor.rank() }

pub fn check_may_start_serial(user: User) {
  if not has_editor_role(user) { fail calls.forbidden("Only an editor can start a serial.") }
}

pub fn may_edit(user: User, saved: Serial) -> Bool { saved.is_edited_by(user.id, user.role) }

// Until a serial has a question, it's nobody's business but its editors' and the admins'.
pub fn may_see(user: User, saved: Serial) -> Bool {
  not saved.plot.questions.is_empty() or may_edit(user, saved) or user.role >= Role.admin.rank()
}

pub fn serial(db: State, user: User, id: Str) -> Serial {
  claim succeeds
    == (db.serials.row(id) is some(saved)
      and (saved.plot.questions.size > 0
        or user.role >= Role.admin.rank()
        or (user.role >= Role.editor.rank() and saved.editors.has(user.id))))
  claim if succeeds { identical(db.serials.row(id), some(result)) }

  if db.serials.get(id) is some(found) and may_see(user, found) { return found }
  fail calls.not_found("There's no such serial.")
}

pub fn serial_to_edit(db: State, user: User, id: Str) -> Serial {
  saved = serial(db, user, id)
  if not may_edit(user, saved) {
    fail calls.forbidden("Only this serial's editor can do that.")
  }

  saved
}

pub fn may_take_on(db: State, user: User, id: Str, saved: Serial) -> Bool {
  user.role >= Role.admin.rank()
    and not saved.editors.has(user.id)
    and not db.has_played(id, user.id)
}

pub fn serial_to_take_on(db: State, user: User, id: Str) -> Serial {
  saved = serial(db, user, id)
  if may_take_on(db, user, id, saved) { return saved }
  fail calls.forbidden("Only an admin who hasn't played or edited this serial can take it on.")
}

// main.stet lets no other function look inside a saved draft.
pub fn draft(db: State, user: User, id: Str) -> Draft {
  claim if succeeds {
    user.role >= Role.editor.rank()
      and db.serials.row(id) is some(saved)
      and saved.editors.has(user.id)
  }

  _ = serial_to_edit(db, user, id)
  stored = db.drafts.get(id) else return Draft {}
  stored.read(private_rows.read_as(id)) else panic("a draft's owner is its serial")
}

// Someone who has edited a serial may know how it ends, whatever their role is now.
pub fn may_play(user: User, saved: Serial) -> Bool {
  not has_editor_role(user) and not saved.editors.has(user.id)
}

pub fn serial_to_play(db: State, user: User, id: Str) -> Serial {
  saved = serial(db, user, id)
  if not may_play(user, saved) { fail calls.forbidden("Editors can't play.") }
  saved
}

// By id, with the oldest first.
pub fn own_guesses(db: State, user: User, serial_id: Str) -> Map<Text, Guess> {
  db.guesses.all_with_key(it => it.player, (serial_id, user.id)).to_map()
}

// Anyone who can see a serial can see who backed what, once the question has been settled.
pub fn settled_guesses(db: State, user: User, serial_id: Str) -> List<Guess> {
  claim if succeeds {
    db.serials.row(serial_id) is some(saved)
      and (every guess in result { saved.plot.outcome(guess.bet.pick.question) is :settled(_) })
      and is_permutation(result, db.settled_in(serial_id, saved.plot))
  }

  plot = serial(db, user, serial_id).plot
  rows = db.guesses.all_with_key(it => it.serial, serial_id).to_list()
  proof state.same_rows(rows, db.guesses.entries().filter(row => row.1.serial_id == serial_id))
  rows.map(row => row.1).filter(guess => plot.outcome(guess.bet.pick.question) is :settled(_))
}
