// The rules that every change has to follow, whichever mutation made it. If one is broken, nothing
// is saved. state.tests breaks each one on purpose.
part of state

pub State is saved_state.Stored {
  keeps_members = true
  keeps_jobs = true
  staff_role = Role.editor.rank()  // The lowest rank for an export that takes `Staff`.

  fn rules(before: State, after: State, edit tx: saved_state.Tx) {
    State { names, serials, drafts, guesses, promised: _, readings: _ } = after

    only_own_name = names.all_changes(before.names, (member_id, _, _) => member_id == tx.user_id)
    tx.guard_rule(
      "only staff can set someone else's name",
      only_own_name or tx.role >= Role.editor.rank(),
    )

    by_editors = serials.all_changes(before.serials, (id, _, _) => is_editor(before, after, id, tx))
    tx.guard_rule("only its editors change a serial", by_editors)

    drafted_by_editors =
      drafts.all_changes(before.drafts, (id, _, _) => is_editor(before, after, id, tx))
    tx.guard_rule("only a serial's editors change its draft", drafted_by_editors)

    editors_are_vetted = serials.all_changes(before.serials, (id, was, now) => {
      later = now?.editors else return true
      earlier = was?.editors else return later == [tx.user_id]
      may_join = tx.role >= Role.admin.rank() and not before.has_played(id, tx.user_id)
      later == earlier or (may_join and later == earlier + [tx.user_id])
    })

    tx.guard_rule("only an admin who hasn't played can join a serial's editors", editors_are_vetted)

    played_ones_stay = serials.all_changes(
      before.serials,
      (id, _, now) => now is not none or not after.has_guesses(id),
    )
    tx.guard_rule("a serial that has been played is never deleted", played_ones_stay)

    only_grows = all_edits(before, after, (was, now) => {
      was.plot.is_kept_by(now.plot) and begins_with(now.chapters, was.chapters)
    })

    tx.guard_rule("what's published or settled is never changed", only_grows)

    can_end = serials.all_new_values(
      before.serials,
      serial => serial.plot,
      plot => { not possible_endings(plot).is_empty() },
    )
    tx.guard_rule("some ending is always possible", can_end)

    spares_answers = all_edits(before, after, (was, now) => {
      now.plot == was.plot
        or now.chapters.size > was.chapters.size
        or publishing.lost_answers(was.plot, now.plot).is_empty()
    })

    tx.guard_rule("only a chapter rules out an answer", spares_answers)

    are_final = guesses.all_old_rows(before.guesses, _ => false)
    tx.guard_rule("a guess is never changed or taken back", are_final)

    are_own = all_guesses(before, after, (guess, _) => guess.reader_id == tx.user_id)
    tx.guard_rule("nobody guesses in someone else's name", are_own)

    not_by_editors = all_guesses(before, after, (guess, serial) => {
      tx.role < Role.editor.rank() and not serial.editors.has(guess.reader_id)
    })

    tx.guard_rule("an editor never plays", not_by_editors)

    are_on_open_questions = all_guesses(before, after, (guess, serial) => {
      serial.plot.has(guess.bet.pick) and serial.plot.outcome(guess.bet.pick.question) is :open
    })

    tx.guard_rule("a guess is only taken on an open question", are_on_open_questions)

    are_before_closing = all_guesses(before, after, (_, serial) => not serial.is_closed(tx.now))
    tx.guard_rule("no guess is taken once guessing has closed", are_before_closing)

    // The next two rules judge a guess by what came before it, so two at once could dodge them.
    tx.guard_rule("guesses are made one at a time", guesses.size() <= before.guesses.size() + 1)

    are_fairly_priced = all_guesses(before, after, (guess, serial) => {
      guess.bet.price == before.odds(guess.serial_id, serial).price(guess.bet.pick)
        and guess.bet.payout == bets.payout(guess.bet.price, guess.bet.stake)
    })

    tx.guard_rule("a guess is made at the going price", are_fairly_priced)

    are_paid_for = all_guesses(before, after, (guess, serial) => {
      guess.bet.stake <= before.points_to_spend(guess.serial_id, serial, guess.reader_id)
    })

    tx.guard_rule("nobody spends points that they don't have", are_paid_for)
  }

  fn invariants(before: State, after: State, edit checks: saved_state.Checks) {
    adds_up = after.guesses.totals_match(
      before.guesses,
      key: guess => guess.answer_key(),
      amount: guess => guess.bet.payout,
      totals: after.promised,
      totals_before: before.promised,
      total: points => points,
    )
    checks.guard_rule("only guesses change what's promised on an answer", adds_up)
  }
}

// Whether the change is made by an editor of this serial, which it may have started or deleted.
fn is_editor(before: State, after: State, serial_id: Str, tx: saved_state.Tx) -> Bool {
  serial = (after.serials.get(serial_id) else (before.serials.get(serial_id) else return false))
  serial.is_edited_by(tx.user_id, tx.role)
}

// Whether `rule` is true of each serial that was edited, as it was and as it is now.
fn all_edits(before: State, after: State, rule: fn(Serial, Serial) -> Bool) -> Bool {
  after.serials.all_changes(before.serials, (_, was, now) => {
    (some(previous), some(serial)) = (was, now) else return true
    rule(previous, serial)
  })
}

// Whether `rule` is true of each new guess, and of its serial as that was before the change.
fn all_guesses(before: State, after: State, rule: fn(Guess, Serial) -> Bool) -> Bool {
  after.guesses.all_changes(before.guesses, (_, _, now) => {
    guess = now else return true
    before.serials.get(guess.serial_id) is some(serial) and rule(guess, serial)
  })
}

fn begins_with<T: Equal>(list: [T], start: [T]) -> Bool {
  start.size <= list.size and list[..start.size] == start
}
