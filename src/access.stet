// Who may see and do what. Queries and mutations get their rows from these functions, and don't
// test the user themselves.
import calls
import server/backend { User }
import ./roles { Role }
import ./state { Serial }

// Admins are editors too.
pub fn has_editor_role(user: User) -> Bool { user.role >= Role.editor.rank() }

pub fn check_may_start_serial(user: User) {
  if not has_editor_role(user) { fail calls.forbidden("Only an editor can start a serial.") }
}

pub fn may_edit(user: User, saved: Serial) -> Bool {
  has_editor_role(user) and saved.editors.has(user.id)
}
