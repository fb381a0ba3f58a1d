// Posting a chapter, which settles questions, and clears answers or brings them back.
import calls { Seen }
import server/backend { Tx, User }
import ../share/clearing { Clearings }
import ../share/odds
import ../share/plot { Pick }
import ../share/settling { Verdict }
import ../share/warning { Warning }
import ./access
import ./roles { Role }
import ./state { Chapter, State }
import ./trends

pub type Title = state.Title
pub type Blurb = state.Blurb

// `seen` is how many chapters there were, so that two editors don't both post the same one.
// `shown` is the warning that the editor confirmed.
export mutation post(
  user: User,
  edit db: State,
  edit tx: Tx,
  id: Text,
  seen: Seen<Int>,
  verdicts: List<Verdict>,
  title: Title,
  recap: Blurb,
  clearings: Clearings = Clearings {},
  shown: Warning = Warning {},
) {
  claim if (old db).serials.row(id) is some(was) and was.plot.has_distinct_ids() {
    succeeds
      == (user.role >= Role.editor.rank()
        and was.editors.has(user.id)
        and seen.value == was.chapters.size
        and not was.plot.is_empty()
        and settling.is_fair(was.plot, verdicts, clearings)
        and shown == Warning(was.plot, verdicts, clearings))
  }

  // It settles just what the editor chose, and opens the guessing again.
  claim if succeeds {
    (old db).serials.row(id) is some(was)
      and db.serials.row(id) is some(now)
      and (every verdict in verdicts { now.plot.outcome(verdict.question) == verdict.outcome })
      and (every question_id: Int {
        now.plot.outcome(question_id) == was.plot.outcome(question_id)
          or any verdict in verdicts { verdict.question == question_id }
      })
      and now.chapters.size == was.chapters.size + 1
      and now.closes_at is none
  }

  // It clears and brings back just what they chose, and the list of chapters says so.
  claim if succeeds and (old db).serials.row(id) is some(was) and was.plot.has_distinct_ids() {
    db.serials.row(id) is some(now)
      and now.chapters.last()?.clearings == clearings
      and every pick: Pick {
        now.plot.is_cleared(pick)
          == (clearings.cleared.has(pick)
            or (was.plot.is_cleared(pick) and not clearings.brought_back.has(pick)))
      }
  }

  // The editor was shown just the clearings that it lifts, which may include its own.
  claim if succeeds {
    (old db).serials.row(id) is some(was) and db.serials.row(id) is some(now) and every pick: Pick {
      shown.lifted_clearings.has(pick)
        == (now.plot.offers(pick)
          and now.plot.is_cleared(pick)
          and now.plot.outcome(pick.question) is :contradicted
          and was.plot.outcome(pick.question) is not :contradicted)
    }
  }

  // It changes nobody's guesses. If it closes no question, it only gives each reader 100 points.
  claim identical(db.guesses, (old db).guesses)
  claim if succeeds and verdicts.is_empty() {
    (old db).serials.row(id) is some(was)
      and db.serials.row(id) is some(now)
      and every reader_id: Text {
        db.balance(id, now, reader_id) == (old db).balance(id, was, reader_id) + 100
      }
  }

  // Calling questions off as never answered changes no price.
  claim if succeeds
      and clearings.is_empty()
      and (every verdict in verdicts { verdict.outcome is :never_answered }) {
    (old db).serials.row(id) is some(was) and db.serials.row(id) is some(now) and every pick: Pick {
      db.odds(id, now).price(pick) == (old db).odds(id, was).price(pick)
    }
  }

  var serial = access.serial_to_edit(db, user, id)
  seen.check_unchanged(
    serial.chapters.size,
    message: "Another chapter has just been posted. Check that this one is still needed.",
  )
  if serial.plot.is_empty() { fail calls.invalid("Publish some questions first.") }
  if settling.chapter_problem(serial.plot, verdicts, clearings) is some(problem) {
    fail calls.invalid(problem)
  }

  check_was_shown(Warning(serial.plot, verdicts, clearings), shown)

  proof settling.does_as_it_says(serial.plot, verdicts, clearings)
  spec was_saved = serial
  spec before = serial.plot
  serial.plot = settling.after_chapter(serial.plot, verdicts, clearings)
  spec after = serial.plot
  serial.chapters.push(Chapter {
    title,
    recap,
    at: tx.now,
    decided: verdicts.map(it => it.question),
    clearings,
  })

  prove every i, question in before.questions {
    after.questions[i].outcome == question.outcome
      or serial.chapters[serial.chapters.size - 1].decided.has(question.id)
  }

  serial.set_closing_time(none)
  spec now_saved = serial
  db.serials.put(id, serial)
  trends.record(edit db, id)

  prove every reader_id: Text {
    if verdicts.is_empty() {
      db.balance(id, now_saved, reader_id) == (old db).balance(id, was_saved, reader_id) + 100
    }
  } by {
    state.points_follow_outcomes(old db, db, id, was_saved, now_saved, reader_id)
  }

  prove identical(db.promised_in(id), (old db).promised_in(id))
  prove every pick: Pick {
    if clearings.is_empty() and every verdict in verdicts { verdict.outcome is :never_answered } {
      odds.Odds(after, db.promised_in(id)).price(pick)
        == odds.Odds(before, db.promised_in(id)).price(pick)
    }
  } by {
    odds.going_unanswered_moves_no_price(before, after, db.promised_in(id), pick)
  }
}

fn check_was_shown(due: Warning, shown: Warning) {
  if shown == due { return }
  problem = if shown.lifted_links != due.lifted_links {
    "That would lift a link that you weren't shown."
  } else {
    "That wouldn't do just what you were shown."
  }

  fail calls.invalid("{problem} Check it, and try again.")
}
