// The rules that every change has to follow, whichever mutation made it. If one is broken, nothing
// is saved. state.tests breaks each one on purpose.
part of state

pub State is saved_state.Stored {
  keeps_members = true
  keeps_jobs = true
  staff_role = Role.editor.rank()  // The lowest rank for an export that takes `Staff`.

  fn rules(before: State, after: State, edit tx: saved_state.Tx) {
    State { names, serials, drafts } = after

    only_own_name = names.all_changes(before.names, (member_id, _, _) => member_id == tx.user_id)
    tx.guard_rule(
      "only staff can set someone else's name",
      only_own_name or tx.role >= Role.editor.rank(),
    )

    by_editors = serials.all_changes(before.serials, (_, was, now) => {
      now is some(serial) and (was else serial).is_edited_by(tx.user_id, tx.role)
    })

    tx.guard_rule("only its editors change a serial", by_editors)

    drafted_by_editors = drafts.all_changes(before.drafts, (id, _, _) => {
      serials.get(id) is some(serial) and serial.is_edited_by(tx.user_id, tx.role)
    })

    tx.guard_rule("only a serial's editors change its draft", drafted_by_editors)

    only_grows = all_edits(before, after, (was, now) => was.plot.is_kept_by(now.plot))
    tx.guard_rule("what's published or settled is never changed", only_grows)

    can_end = serials.all_new_values(
      before.serials,
      serial => serial.plot,
      plot => { not possible_endings(plot).is_empty() },
    )
    tx.guard_rule("some ending is always possible", can_end)

    spares_answers = all_edits(before, after, (was, now) => {
      now.plot == was.plot or publishing.lost_answers(was.plot, now.plot).is_empty()
    })

    tx.guard_rule("publishing never rules out an answer", spares_answers)
  }
}

// Whether `rule` is true of each serial that was edited, as it was and as it is now.
fn all_edits(before: State, after: State, rule: fn(Serial, Serial) -> Bool) -> Bool {
  after.serials.all_changes(before.serials, (_, was, now) => {
    previous = was else return true
    now is some(serial) and rule(previous, serial)
  })
}
