// What the server saves, and the rules that it follows. Rows are held in memory, and each change is
// synced to a log on disk before the reply is sent.
import server/members
import server/private_rows { Private }
import server/saved_state
import server/store
import ../share/endings { possible_endings }
import ../share/plot { Plot }
import ../share/publishing
import ./roles { Role }

// A form shows the message that follows each `where`.
pub type UserName = Text
  where not it.is_blank() and it.char_count() <= 100, "Enter a name of up to 100 characters."

pub type Title = Text
  where not it.is_blank() and it.char_count() <= 80, "Enter a title of up to 80 characters."

pub type Blurb = Text where it.char_count() <= 600, "Keep this to 600 characters."

pub data Cover { title: Title, blurb: Blurb }

// `editors` has everyone who has ever edited it.
pub data Serial { cover: Cover, editors: List<Text>, plot: Plot = Plot {} }

pub fn Serial.is_edited_by(self, user_id: Str, role: Int) -> Bool {
  role >= Role.editor.rank() and @editors.has(user_id)
}

// The questions and links that haven't been published. Their ids come from `last_id`.
pub data Draft { plot: Plot = Plot {}, last_id: Int = 0 }

pub fn Draft.take_id(edit self) -> Int {
  @last_id += 1
  @last_id
}

pub type State {
  // By user id. Show these to others, and not email addresses.
  pub names: store.Table<Text, UserName> = store.Table(),
  pub serials: store.Table<Text, Serial> = store.Table(),  // by id

  // A draft would spoil the story, so it's private. Its key and its owner are its serial's id.
  pub drafts: store.Table<Text, Private<Draft>> = store.Table(),
}

pub State is store.Tables

pub const database = saved_state.Database<State>.new()

// Users sign in with an email address that they've shown is theirs. Their session is in a cookie.
pub const store_options: saved_state.Options = saved_state.Options {
  members: members.Options {
    token_transport: :cookie,
    names: :confirmed_emails,
    // So that an admin who leaves can be removed by another.
    top_role: Role.admin.rank(),
  },
}

pub State is saved_state.Stored {
  keeps_members = true
  keeps_jobs = true
  staff_role = Role.editor.rank()  // The lowest rank for an export that takes `Staff`.

  // This runs after every change, whichever mutation, job or sign-up made it. If a rule is broken,
  // nothing is saved. state.tests breaks each one on purpose.
  fn rules(before: State, after: State, edit tx: saved_state.Tx) {
    State { names, serials, drafts } = after

    only_own_name = names.all_changes(before.names, (member_id, _, _) => member_id == tx.user_id)
    tx.guard_rule(
      "only staff can set someone else's name",
      only_own_name or tx.role >= Role.editor.rank(),
    )

    by_editors = serials.all_changes(before.serials, (_, was, now) => {
      now is some(serial) and (was else serial).is_edited_by(tx.user_id, tx.role)
    })

    tx.guard_rule("only its editors change a serial", by_editors)

    drafted_by_editors = drafts.all_changes(before.drafts, (id, _, _) => {
      serials.get(id) is some(serial) and serial.is_edited_by(tx.user_id, tx.role)
    })

    tx.guard_rule("only a serial's editors change its draft", drafted_by_editors)

    only_grows = all_edits(before, after, (was, now) => was.plot.is_kept_by(now.plot))
    tx.guard_rule("what's published or settled is never changed", only_grows)

    can_end = serials.all_new_values(
      before.serials,
      serial => serial.plot,
      plot => { not possible_endings(plot).is_empty() },
    )
    tx.guard_rule("some ending is always possible", can_end)

    spares_answers = all_edits(before, after, (was, now) => {
      now.plot == was.plot or publishing.lost_answers(was.plot, now.plot).is_empty()
    })

    tx.guard_rule("publishing never rules out an answer", spares_answers)
  }
}

// Whether `rule` is true of each serial that was edited, as it was and as it is now.
fn all_edits(before: State, after: State, rule: fn(Serial, Serial) -> Bool) -> Bool {
  after.serials.all_changes(before.serials, (_, was, now) => {
    previous = was else return true
    now is some(serial) and rule(previous, serial)
  })
}
