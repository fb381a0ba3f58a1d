// An editor's draft of the next questions, links and answer, which readers can't see.
import calls { Edit, Seen }
import server/backend { User }
import server/private_rows { Private }
import ../share/endings
import ../share/plot { Answer, AnswerText, Link, Pick, Question, Reason, Wording, has_twins }
import ../share/publishing { Additions, NewAnswer, Shift }
import ./access
import ./state { Draft, State }
import ./trends

export query draft(user: User, db: State, id: Text) -> Additions {
  access.draft(db, user, id).additions
}

export mutation add_question(user: User, edit db: State, id: Text, wording: Wording) {
  var edited = access.draft(db, user, id)
  check_no_twins(wording)
  edited.additions.questions.push(Question { id: edited.take_id(), wording })
  save(user, edit db, id, edited)
}

export mutation reword_question(
  user: User,
  edit db: State,
  id: Text,
  question_id: Int,
  change: Edit<Wording>,
) -> Wording {
  var edited = access.draft(db, user, id)
  at = position(edited.additions, question_id)
  wording = change.over(edited.additions.questions[at].wording)
  check_no_twins(wording)
  edited.additions.questions[at].wording = wording
  save(user, edit db, id, edited)
  wording
}

// This reads just as the form's own refusal of `Answers` does.
fn check_no_twins(wording: Wording) {
  if has_twins(wording.answers) {
    fail calls.invalid("Give 2 to 6 answers, all different.", field: "answers")
  }
}

export mutation remove_question(user: User, edit db: State, id: Text, seen: Seen<Question>) {
  var edited = access.draft(db, user, id)
  at = position(edited.additions, seen.value.id)
  seen.check_unchanged(edited.additions.questions.remove(at))
  save(user, edit db, id, edited)
}

fn position(drafted: Additions, question_id: Int) -> Size {
  drafted.questions.find_where(question => question.id == question_id)
    else fail calls.invalid("That question has been published or removed.")
}

export mutation add_answer(
  user: User,
  edit db: State,
  id: Text,
  question_id: Int,
  text: AnswerText,
) {
  var edited = access.draft(db, user, id)
  if edited.additions.new_answer is not none {
    fail calls.invalid("A draft can have one new answer. Publish or remove the other first.")
  }

  // The question's own answers have whatever ids its form gave them.
  published = access.serial_to_edit(db, user, id).plot
  var answer_id = edited.take_id()
  while published.has(Pick { question: question_id, answer: answer_id }) {
    answer_id = edited.take_id()
  }

  new = NewAnswer { question: question_id, answer: Answer { id: answer_id, text } }
  if publishing.answer_problem(published, new) is some(problem) { fail calls.invalid(problem) }
  edited.additions.new_answer = new
  save(user, edit db, id, edited)
}

export mutation reword_answer(
  user: User,
  edit db: State,
  id: Text,
  answer_id: Int,
  change: Edit<AnswerText>,
) -> AnswerText {
  var edited = access.draft(db, user, id)
  var new = new_answer(edited.additions, answer_id)
  new.answer.text = change.over(new.answer.text)
  published = access.serial_to_edit(db, user, id).plot
  if publishing.answer_problem(published, new) is some(problem) { fail calls.invalid(problem) }
  edited.additions.new_answer = new
  save(user, edit db, id, edited)
  new.answer.text
}

export mutation remove_answer(user: User, edit db: State, id: Text, seen: Seen<NewAnswer>) {
  var edited = access.draft(db, user, id)
  seen.check_unchanged(new_answer(edited.additions, seen.value.answer.id))
  edited.additions.new_answer = none
  save(user, edit db, id, edited)
}

fn new_answer(drafted: Additions, answer_id: Int) -> NewAnswer {
  if drafted.new_answer is some(new) and new.answer.id == answer_id { return new }
  fail calls.invalid("That answer has been published or removed.")
}

export mutation add_link(user: User, edit db: State, id: Text, picks: List<Pick>, reason: Reason) {
  var edited = access.draft(db, user, id)
  whole = publishing.combined(access.serial_to_edit(db, user, id).plot, edited.additions)
  if publishing.link_problem(whole, picks) is some(problem) { fail calls.invalid(problem) }
  in_order = picks.sorted_by(pick => pick.question)
  edited.additions.links.push(Link { id: edited.take_id(), picks: in_order, reason })
  save(user, edit db, id, edited)
}

// A link is never edited, so its id is enough to say which one was meant.
export mutation remove_link(user: User, edit db: State, id: Text, link_id: Int) {
  var edited = access.draft(db, user, id)
  at = edited.additions.links.find_where(link => link.id == link_id)
    else fail calls.invalid("That link has been published or removed.")
  _ = edited.additions.links.remove(at)
  save(user, edit db, id, edited)
}

// `shown` has the figures that the editor was told it would change.
export mutation publish(
  user: User,
  edit db: State,
  id: Text,
  seen: Seen<Additions>,
  shown: List<Shift> = [],
) {
  // Readers get just the draft that the editor saw, and each answer in it could be right.
  claim if succeeds {
    (old db).serials.row(id) is some(was)
      and db.serials.row(id) is some(now)
      and (if was.plot.has_distinct_ids() { publishing.adds_just(was.plot, seen.value, now.plot) })
      and now.plot.questions[was.plot.questions.size..] == seen.value.questions
      and now.plot.links == was.plot.links + seen.value.links
      and every pick: Pick {
        if seen.value.offers(pick) { endings.can_be_right(now.plot, pick) }
      }
  }

  // None of its links mentions a called-off question, and none of its answers is a twin.
  claim if succeeds {
    (old db).serials.row(id) is some(was)
      and db.serials.row(id) is some(now)
      and (if was.plot.gains_no_twin(now.plot) returns has_none { has_none })
      and was.plot.gains_no_called_off_link(now.plot)
  }

  // The figures that change are just those that they were shown.
  claim if succeeds {
    (old db).serials.row(id) is some(was)
      and db.serials.row(id) is some(now)
      and shown == publishing.shifts(was.plot, now.plot, (old db).promised_in(id))
  }

  // It changes nobody's guesses or points. A drafted question is always open.
  claim identical(db.guesses, (old db).guesses)
  claim if succeeds and (every question in seen.value.questions { question.outcome is :open }) {
    (old db).serials.row(id) is some(was)
      and db.serials.row(id) is some(now)
      and (every question_id: Int {
        now.plot.outcome(question_id) == was.plot.outcome(question_id)
      })
      and every reader_id: Text {
        db.balance(id, now, reader_id) == (old db).balance(id, was, reader_id)
      }
  }

  var serial = access.serial_to_edit(db, user, id)
  drafted = access.draft(db, user, id)
  seen.check_unchanged(drafted.additions)
  if publishing.draft_problem(serial.plot, drafted.additions) is some(problem) {
    fail calls.invalid(problem)
  }

  promised = db.promised_in(id)
  later = publishing.as_published(serial.plot, drafted.additions, promised, serial.chapters.size)
  if shown != publishing.shifts(serial.plot, later, promised) {
    fail calls.invalid(
      "The odds have moved since you were shown what this would change. Check it, and try again. If they keep moving, close the guessing first."
    )
  }

  proof publishing.adds_no_twin(serial.plot, drafted.additions, later)
  prove serial.plot.gains_no_called_off_link(later)
  spec was_saved = serial
  serial.plot = later
  spec now_saved = serial
  db.serials.put(id, serial)
  db.drafts.put(id, Private(id, Draft { last_id: drafted.last_id }))
  trends.record(edit db, id)

  spec are_open = every question in drafted.additions.questions { question.outcome is :open }
  prove every question_id: Int {
    if are_open {
      now_saved.plot.outcome(question_id) == was_saved.plot.outcome(question_id)
    }
  }

  prove every reader_id: Text {
    if are_open {
      db.balance(id, now_saved, reader_id) == (old db).balance(id, was_saved, reader_id)
    }
  } by {
    state.points_follow_outcomes(old db, db, id, was_saved, now_saved, reader_id)
  }
}

// A link goes when one of its answers does.
fn save(user: User, edit db: State, id: Str, take edited: Draft) {
  whole = publishing.combined(access.serial_to_edit(db, user, id).plot, edited.additions)
  if publishing.size_problem(whole) is some(problem) { fail calls.invalid(problem) }
  edited.additions.links.retain(link => link.picks.all(pick => whole.has(pick)))
  db.drafts.put(id, Private(id, edited))
}
