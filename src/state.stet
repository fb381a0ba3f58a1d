// What the server saves. Rows are held in memory, and each change is synced to a log on disk before
// the reply is sent.
part rules

import server/members
import server/private_rows { Private }
import server/saved_state
import server/store
import ../share/endings { possible_endings }
import ../share/plot { Plot }
import ../share/publishing
import ./roles { Role }

// A form shows the message that follows each `where`.
pub type UserName = Text
  where not it.is_blank() and it.char_count() <= 100, "Enter a name of up to 100 characters."

pub type Title = Text
  where not it.is_blank() and it.char_count() <= 80, "Enter a title of up to 80 characters."

pub type Blurb = Text where it.char_count() <= 600, "Keep this to 600 characters."

pub data Cover { title: Title, blurb: Blurb }

// `editors` has everyone who has ever edited it.
pub data Serial { cover: Cover, editors: List<Text>, plot: Plot = Plot {} }

pub fn Serial.is_edited_by(self, user_id: Str, role: Int) -> Bool {
  role >= Role.editor.rank() and @editors.has(user_id)
}

// The questions and links that haven't been published. Their ids come from `last_id`.
pub data Draft { plot: Plot = Plot {}, last_id: Int = 0 }

pub fn Draft.take_id(edit self) -> Int {
  @last_id += 1
  @last_id
}

pub type State {
  // By user id. Show these to others, and not email addresses.
  pub names: store.Table<Text, UserName> = store.Table(),
  pub serials: store.Table<Text, Serial> = store.Table(),  // by id

  // A draft would spoil the story, so it's private. Its key and its owner are its serial's id.
  pub drafts: store.Table<Text, Private<Draft>> = store.Table(),
}

pub State is store.Tables

pub const database = saved_state.Database<State>.new()

// Users sign in with an email address that they've shown is theirs. Their session is in a cookie.
pub const store_options: saved_state.Options = saved_state.Options {
  members: members.Options {
    token_transport: :cookie,
    names: :confirmed_emails,
    // So that an admin who leaves can be removed by another.
    top_role: Role.admin.rank(),
  },
}
