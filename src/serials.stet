// The shelf of serials, and starting, deleting or taking one on.
import calls { Edit }
import server/backend { Now, Tx, User }
import server/private_rows { Private }
import ../share/plot { Plot }
import ./access
import ./account
import ./example
import ./state { Serial, State }

pub type Cover = state.Cover
pub type Chapter = state.Chapter

// `points` is what the user has to spend, or none if they may not play.
pub data Listing {
  key id: Text,
  cover: Cover,
  editors: List<Text>,
  plot: Plot,
  chapters: List<Chapter>,
  closes_at: Moment?,
  is_closed: Bool,
  may_edit: Bool,
  may_take_on: Bool,
  points: Int?,
}

// The newest comes first.
export query shelf(user: User, now: Now, db: State) -> List<Listing> {
  var listings = List<Listing>()
  for row in db.serials.all().reversed() {
    serial = row.value()
    if access.may_see(user, serial) { listings.push(listing(user, now, db, row.key(), serial)) }
  }

  listings
}

export query one(user: User, now: Now, db: State, id: Text) -> Listing {
  // The page prices the answers from this plot, and shows these points in the reader's purse.
  claim if succeeds {
    db.serials.row(id) is some(saved)
      and result.plot == saved.plot
      and if result.points is some(points) { points == db.balance(id, saved, user.id) }
  }

  listing(user, now, db, id, access.serial(db, user, id))
}

fn listing(user: User, now: Moment, db: State, id: Str, serial: Serial) -> Listing {
  Listing {
    id,
    cover: serial.cover,
    editors: serial.editors.map(editor_id => account.name_of(db, editor_id)),
    plot: serial.plot,
    chapters: serial.chapters,
    closes_at: serial.closes_at,
    is_closed: serial.is_closed(now),
    may_edit: access.may_edit(user, serial),
    may_take_on: access.may_take_on(db, user, id, serial),
    points: if access.may_play(user, serial) {
      db.points_to_spend(id, serial, user.id)
    } else {
      none
    },
  }
}

// Returns the new serial's id.
export mutation start(user: User, edit db: State, edit tx: Tx, cover: Cover) -> Text {
  access.check_may_start_serial(user)
  id = tx.new_id()
  db.serials.insert(id, Serial(cover, user.id))
  id
}

export mutation start_example(user: User, edit db: State, edit tx: Tx) -> Text {
  id = start(user, edit db, edit tx, example.cover)
  db.drafts.put(id, Private(id, example.draft()))
  id
}

export mutation change_cover(user: User, edit db: State, id: Text, change: Edit<Cover>) -> Cover {
  var serial = access.serial_to_edit(db, user, id)
  serial.cover = change.over(serial.cover)
  db.serials.put(id, serial)
  serial.cover
}

// This is for a trial or a false start, so it's refused once anyone has played.
export mutation delete(user: User, edit db: State, id: Text) {
  _ = access.serial_to_edit(db, user, id)
  if db.has_guesses(id) {
    fail calls.invalid("Readers have guessed in this serial, so it can't be deleted.")
  }

  db.serials.remove(id)
  db.drafts.remove(id)
  _ = db.readings.remove_range(:under(id))
}

// Makes an admin one of a serial's editors, so that it can still be settled if its editor leaves.
export mutation take_on(user: User, edit db: State, id: Text) {
  var serial = access.serial_to_take_on(db, user, id)
  serial.editors.push(user.id)
  db.serials.put(id, serial)
}
