// Proves that a draft makes no difference to what anyone but its editors is told. Nothing calls
// this.
import calls { CallError }
import error
import server/backend { Now, User }
import server/private_rows { Private }
import ../share/odds { Promised }
import ../share/publishing { Additions }
import ./drafting
import ./guessing { Placed }
import ./roles { Role }
import ./serials { Listing }
import ./standings { Standing, Winner }
import ./state { Draft, State }
import ./trends { Trend }

// Every query about serials. Add a case for each new one.
pub type Query = shelf | serial | draft | promised | mine | standings | winners | trends

type Reply =
  | listings(List<Listing>)
  | draft(Additions)
  | promised(Promised)
  | mine(List<Placed>)
  | standings(List<Standing>)
  | winners(List<Winner>)
  | trends(List<Trend>)
  | refused(CallError)
  | failed(error.Error)

fn reply_to(user: User, now: Now, db: State, asked: Query, id: Text) -> Reply {
  {
    match asked {
      :shelf => Reply.listings(serials.shelf(user, now, db))
      :serial => :listings([serials.one(user, now, db, id)])
      :draft => :draft(drafting.draft(user, db, id))
      :promised => :promised(guessing.promised(user, db, id))
      :mine => :mine(guessing.mine(user, db, id))
      :standings => :standings(standings.list(user, db, id))
      :winners => :winners(standings.winners(user, db, id))
      :trends => :trends(trends.list(user, db, id))
    }
  } catch failure {
    match failure {
      CallError(refusal) => :refused(refusal)
      error.Error(fault) => :failed(fault)
    }
  }
}

// Starting, changing or removing a serial's draft changes no reply, and no refusal.
pub fn a_draft_changes_no_reply(
  user: User,
  now: Now,
  edit db: State,
  asked: Query,
  asked_id: Text,
  serial_id: Text,
  other_draft: Draft?,
) -> ProofOnly<Bool> fails nothing {
  claim result

  // This doesn't call `access.may_edit`, or a mistake there would change the rule too.
  is_listed = db.serials.get(serial_id) is some(serial) and serial.editors.has(user.id)
  if is_listed and user.role >= Role.editor.rank() { return proof_only(true) }

  before = reply_to(user, now, db, asked, asked_id)
  if other_draft is some(draft) {
    db.drafts.put(serial_id, Private(serial_id, draft))
  } else {
    db.drafts.remove(serial_id)
  }

  after = reply_to(user, now, db, asked, asked_id)
  proof_only(identical(before, after))
}
