// Posting a chapter, which settles questions.
import calls { Seen }
import server/backend { Tx, User }
import ../share/settling { Verdict }
import ./access
import ./state { Chapter, State }
import ./trends

pub type Title = state.Title
pub type Blurb = state.Blurb

// `seen` is how many chapters there were, so that two editors don't both post the same one.
export mutation post(
  user: User,
  edit db: State,
  edit tx: Tx,
  id: Text,
  seen: Seen<Int>,
  verdicts: List<Verdict>,
  title: Title,
  recap: Blurb,
) {
  var serial = access.serial_to_edit(db, user, id)
  seen.check_unchanged(
    serial.chapters.size,
    message: "Another chapter has just been posted. Check that this one is still needed.",
  )
  if serial.plot.is_empty() { fail calls.invalid("Publish some questions first.") }
  if settling.verdict_problem(serial.plot, verdicts) is some(problem) {
    fail calls.invalid(problem)
  }

  serial.plot = settling.settled(serial.plot, verdicts)
  serial.chapters.push(Chapter {
    title,
    recap,
    at: tx.now,
    decided: verdicts.map(it => it.question),
  })

  serial.closes_at = none
  db.serials.put(id, serial)
  trends.record(edit db, id)
}
