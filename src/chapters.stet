// Posting a chapter, which settles questions, and clears answers or brings them back.
import calls { Seen }
import server/backend { Tx, User }
import ../share/clearing { Clearings }
import ../share/odds
import ../share/plot { Pick }
import ../share/settling { Effects, Verdict }
import ./access
import ./roles { Role }
import ./state { Chapter, State }
import ./trends

pub type Title = state.Title
pub type Blurb = state.Blurb

// `seen` is how many chapters there were, so that two editors don't both post the same one.
// `lifted` has the ids of the links that the editor was told it would lift, and `shown` has what
// they were told it would do to other answers.
export mutation post(
  user: User,
  edit db: State,
  edit tx: Tx,
  id: Text,
  seen: Seen<Int>,
  verdicts: List<Verdict>,
  title: Title,
  recap: Blurb,
  lifted: List<Int> = [],
  clearings: Clearings = Clearings {},
  shown: Effects = Effects {},
) {
  claim if (old db).serials.row(id) is some(was) and was.plot.has_distinct_ids() {
    succeeds
      == (user.role >= Role.editor.rank()
        and was.editors.has(user.id)
        and seen.value == was.chapters.size
        and not was.plot.is_empty()
        and clearing.are_fair(was.plot, clearings)
        and settling.are_fair(clearing.with_clearings(was.plot, clearings), verdicts)
        and lifted == settling.lifted_links(was.plot, verdicts).map(link => link.id)
        and shown == settling.effects(was.plot, verdicts, clearings))
  }

  // It settles just what the editor chose, and opens the guessing again.
  claim if succeeds {
    (old db).serials.row(id) is some(was)
      and db.serials.row(id) is some(now)
      and (every verdict in verdicts { now.plot.outcome(verdict.question) == verdict.outcome })
      and (every question_id: Int {
        now.plot.outcome(question_id) == was.plot.outcome(question_id)
          or any verdict in verdicts { verdict.question == question_id }
      })
      and now.chapters.size == was.chapters.size + 1
      and now.closes_at is none
  }

  // Calling questions off as never answered changes no price.
  claim if succeeds
      and clearings.is_empty()
      and (every verdict in verdicts { verdict.outcome is :never_answered }) {
    (old db).serials.row(id) is some(was) and db.serials.row(id) is some(now) and every pick: Pick {
      db.odds(id, now).price(pick) == (old db).odds(id, was).price(pick)
    }
  }

  var serial = access.serial_to_edit(db, user, id)
  seen.check_unchanged(
    serial.chapters.size,
    message: "Another chapter has just been posted. Check that this one is still needed.",
  )
  if serial.plot.is_empty() { fail calls.invalid("Publish some questions first.") }
  if settling.chapter_problem(serial.plot, verdicts, clearings) is some(problem) {
    fail calls.invalid(problem)
  }

  if lifted != settling.lifted_links(serial.plot, verdicts).map(link => link.id) {
    fail calls.invalid("That would lift a link that you weren't shown. Check it, and try again.")
  }

  if shown != settling.effects(serial.plot, verdicts, clearings) {
    fail calls.invalid("That wouldn't do just what you were shown. Check it, and try again.")
  }

  proof settling.each_verdict_is_followed(serial.plot, verdicts)
  spec before = serial.plot
  serial.plot = settling.after_chapter(serial.plot, verdicts, clearings)
  spec after = serial.plot
  serial.chapters.push(Chapter {
    title,
    recap,
    at: tx.now,
    decided: verdicts.map(it => it.question),
    clearings,
  })

  prove every i, question in before.questions {
    after.questions[i].outcome == question.outcome
      or serial.chapters[serial.chapters.size - 1].decided.has(question.id)
  }

  serial.set_closing_time(none)
  db.serials.put(id, serial)
  trends.record(edit db, id)

  prove identical(db.promised_in(id), (old db).promised_in(id))
  prove every pick: Pick {
    if clearings.is_empty() and every verdict in verdicts { verdict.outcome is :never_answered } {
      odds.Odds(after, db.promised_in(id)).price(pick)
        == odds.Odds(before, db.promised_in(id)).price(pick)
    }
  } by {
    odds.going_unanswered_moves_no_price(before, after, db.promised_in(id), pick)
  }
}
