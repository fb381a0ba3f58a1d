// Closing the guessing before a chapter comes out, so that whoever reads it first can't bet on what
// they know. Posting the chapter opens it again.
import calls { Seen }
import server/backend { Tx, User }
import ./access
import ./state { State }

pub type Closing = open | now | at(Moment)

// The count keeps a late request from closing the guessing for the chapter after.
pub data Schedule { chapter_count: Int, closes_at: Moment? }

export mutation set(
  user: User,
  edit db: State,
  edit tx: Tx,
  id: Text,
  seen: Seen<Schedule>,
  closing: Closing,
) {
  // The store's rule goes by the saved time, so this says that it's the one that was asked for.
  claim if succeeds {
    db.serials.row(id) is some(saved) and match closing {
      :open => saved.closes_at is none
      :now => saved.closes_at is some(moment) and moment <= tx.now
      :at(moment) => saved.closes_at == moment
    }
  }

  var serial = access.serial_to_edit(db, user, id)
  seen.check_unchanged(Schedule {
    chapter_count: serial.chapters.size,
    closes_at: serial.closes_at,
  })

  match closing {
    :open => serial.set_closing_time(none)
    :now => serial.set_closing_time(tx.now)
    :at(moment) => {
      if serial.is_closed(tx.now) { fail calls.invalid("Guessing has already closed.") }
      if moment <= tx.now { fail calls.invalid("That time has already passed.") }
      serial.set_closing_time(moment)
    }
  }

  db.serials.put(id, serial)
}
