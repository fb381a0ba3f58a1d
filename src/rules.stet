// The rules that every change has to follow. Each `keeps_rule` and `guard_rule` is checked as a
// change is saved, and state.tests tries it on a bad one. Each `proved require` has `stet prove`
// show that no mutation can break its rule, including any that's added later.
part of state

pub State is saved_state.Stored {
  keeps_members = true
  keeps_jobs = true
  staff_role = Role.editor.rank()  // The lowest rank for an export that takes `Staff`.

  fn rules(before: State, after: State, edit tx: saved_state.Tx) {
    // A new table won't compile until it's listed here, as a reminder to give it a rule.
    State { names, serials: _, drafts: _, guesses: _, promised: _, readings: _ } = after

    may_name = tx.role >= Role.editor.rank()
      or names.all_changes(before.names, (member_id, _, _) => member_id == tx.user_id)
    kept_names = tx.keeps_rule("only staff can set someone else's name", may_name)
    proved require kept_names

    keep_editor_rules(before, after, edit tx)
    keep_story_rules(before, after, edit tx)
    keep_chapter_rules(before, after, edit tx)
    keep_publishing_rules(before, after, edit tx)
    keep_player_rules(before, after, edit tx)
    keep_betting_rules(before, after, edit tx)

    // This one is only proved, since to check it would price every ending again.
    if not tx.skips_proof {
      proved require keeps_charts_current(before, after)
    }
  }

  fn invariants(before: State, after: State, edit checks: saved_state.Checks) {
    adds_up = after.guesses.totals_match(
      before.guesses,
      key: guess => (guess.serial_id, guess.bet.pick.question, guess.bet.pick.answer),
      amount: guess => guess.bet.payout,
      totals: after.promised,
      totals_before: before.promised,
      total: points => points,
    )
    kept_totals = checks.keeps_rule("only guesses change what's promised on an answer", adds_up)
    proved require kept_totals

    // This is only checked. The ids come from the drafts, which a rule can't look inside.
    has_own_ids = after.serials.all_new_values(
      before.serials,
      serial => serial.plot,
      plot => plot.has_distinct_ids(),
    )
    checks.guard_rule("no two questions in a serial have the same id", has_own_ids)
  }
}

// ## Serials

fn keep_editor_rules(before: State, after: State, edit tx: saved_state.Tx) {
  by_editors =
    after.serials.all_changes(before.serials, (id, _, _) => is_editor(before, after, id, tx))
  kept_serials = tx.keeps_rule("only its editors change a serial", by_editors)
  proved require kept_serials

  drafted_by_editors =
    after.drafts.all_changes(before.drafts, (id, _, _) => is_editor(before, after, id, tx))
  kept_drafts = tx.keeps_rule("only a serial's editors change its draft", drafted_by_editors)
  proved require kept_drafts

  are_vetted = after.serials.all_changes(before.serials, (id, was, now) => {
    later = now?.editors else return true
    earlier = was?.editors else return later == [tx.user_id]
    may_join = tx.role >= Role.admin.rank() and not before.has_played(id, tx.user_id)
    later == earlier or (may_join and later == earlier + [tx.user_id])
  })

  kept_editors =
    tx.keeps_rule("only an admin who hasn't played can join a serial's editors", are_vetted)
  proved require kept_editors

  // If another edit opened the guessing, a chapter's first readers could bet on what they know.
  is_deliberate = all_edits(before, after, (was, now) => {
    now.closes_at == was.closes_at
      or now.chapters.size > was.chapters.size
      or now == Serial { ..copy was, closes_at: now.closes_at }
  })

  kept_closing =
    tx.keeps_rule("no edit but a chapter changes the closing time as well", is_deliberate)
  proved require kept_closing
}

// These hold whether a change is a chapter, publishes a draft or does anything else.
fn keep_story_rules(before: State, after: State, edit tx: saved_state.Tx) {
  played_ones_stay = after.serials.all_changes(before.serials, (id, _, now) => {
    now is not none or not after.has_guesses(id)
  })

  kept_played = tx.keeps_rule("a serial that has been played is never deleted", played_ones_stay)
  proved require kept_played

  only_grows = all_edits(before, after, (was, now) => {
    was.plot.is_kept_by(now.plot) and begins_with(now.chapters, was.chapters)
  })

  kept_past = tx.keeps_rule("what's published or settled is never changed", only_grows)
  proved require kept_past

  has_ending =
    after.serials.all_new_values(before.serials, serial => serial.plot, plot => can_end(plot))
  kept_ending = tx.keeps_rule("some ending is always possible", has_ending)
  proved require kept_ending
}

// Whether the change is made by an editor of this serial, which it may have started or deleted.
fn is_editor(before: State, after: State, serial_id: Str, tx: saved_state.Tx) -> Bool {
  serial = after.serials.get(serial_id) else before.serials.get(serial_id) else return false
  serial.is_edited_by(tx.user_id, tx.role)
}

// Whether `rule` is true of each serial that was edited, as it was and as it is now.
fn all_edits(before: State, after: State, rule: fn(Serial, Serial) -> Bool) -> Bool {
  after.serials.all_changes(before.serials, (_, was, now) => {
    (some(previous), some(serial)) = (was, now) else return true
    rule(previous, serial)
  })
}

fn begins_with<T: Equal>(list: [T], start: [T]) -> Bool {
  start.size <= list.size and list[..start.size] == start
}

// ## Chapters

fn keep_chapter_rules(before: State, after: State, edit tx: saved_state.Tx) {
  // A chapter may rule out answers, which publishing may not, so it mustn't publish as well.
  chapters_add_nothing = all_edits(before, after, (was, now) => {
    now.chapters.size == was.chapters.size
      or (now.plot.questions.size == was.plot.questions.size
        and (every i, question in was.plot.questions {
          now.plot.questions[i].wording == question.wording
        })
        and now.plot.links == was.plot.links)
  })

  kept_chapters_add_nothing =
    tx.keeps_rule("a chapter publishes no question, answer or link", chapters_add_nothing)
  proved require kept_chapters_add_nothing

  verdicts_named =
    all_edits(before, after, (was, now) => { now.plot == was.plot or names_its_verdicts(was, now) })

  kept_verdicts_named =
    tx.keeps_rule("a question is only settled by a chapter that names it", verdicts_named)
  proved require kept_verdicts_named

  clearings_named = all_edits(before, after, (was, now) => {
    now.plot == was.plot or names_its_clearings(was, now)
  })

  kept_clearings_named = tx.keeps_rule(
    "an answer is only cleared or brought back by a chapter that names it",
    clearings_named,
  )
  proved require kept_clearings_named
}

fn names_its_verdicts(was: Serial, now: Serial) -> Bool {
  every i in 0..min(was.plot.questions.size, now.plot.questions.size) {
    now.plot.questions[i].outcome == was.plot.questions[i].outcome
      or (now.chapters.size > was.chapters.size
        and now.chapters[now.chapters.size - 1].decided.has(was.plot.questions[i].id))
  }
}

fn names_its_clearings(was: Serial, now: Serial) -> Bool {
  every i in 0..min(was.plot.questions.size, now.plot.questions.size) {
    now.plot.questions[i].cleared == was.plot.questions[i].cleared
      or (now.chapters.size > was.chapters.size
        and are_named(
          was.plot.questions[i],
          now.plot.questions[i],
          now.chapters[now.chapters.size - 1].clearings,
        ))
  }
}

fn are_named(was: Question, now: Question, named: Clearings) -> Bool {
  now.cleared.all(
    answer => was.cleared.has(answer) or named.cleared.has(Pick { question: was.id, answer })
  )
    and was.cleared.all(
      answer => now.cleared.has(answer) or named.brought_back.has(Pick { question: was.id, answer })
    )
}

// ## Publishing

fn keep_publishing_rules(before: State, after: State, edit tx: saved_state.Tx) {
  answers_still_possible = all_edits(before, after, (was, now) => {
    now.plot == was.plot
      or now.chapters.size > was.chapters.size
      or publishing.lost_answers(was.plot, now.plot).is_empty()
  })

  kept_answers_still_possible =
    tx.keeps_rule("only a chapter rules out an answer", answers_still_possible)
  proved require kept_answers_still_possible

  // A link to a contradicted question would be lifted at once, with no warning. One to a question
  // that's never answered could tie two strands that no longer count toward the limit on
  // combinations.
  links_avoid_called_off =
    all_edits(before, after, (was, now) => was.plot.gains_no_called_off_link(now.plot))
  kept_links_avoid_called_off =
    tx.keeps_rule("no new link mentions a question that's been called off", links_avoid_called_off)
  proved require kept_links_avoid_called_off

  no_new_twins = all_edits(before, after, (was, now) => was.plot.gains_no_twin(now.plot))
  kept_no_new_twins =
    tx.keeps_rule("no new answer differs from another only in case or spacing", no_new_twins)
  proved require kept_no_new_twins

  // This is only checked, since the prover can't follow a logarithm.
  new_answers_even = after.serials.all_changes(before.serials, (id, was, now) => {
    (some(previous), some(serial)) = (was, now) else return true
    opens_evenly(after, id, previous.plot, serial)
  })

  tx.guard_rule(
    "a new answer opens at an even share, and no other gets a head start",
    new_answers_even,
  )
}

// This goes by the prices, and not by how the head start was worked out.
fn opens_evenly(after: State, serial_id: Str, was: Plot, now: Serial) -> Bool {
  added =
    now.plot.picks().filter(pick => was.question(pick.question) is not none and not was.has(pick))
  if now.plot.new_answers.map(it => it.pick) != was.new_answers.map(it => it.pick) + added {
    return false
  }

  added.all(new => {
    odds = after.odds(serial_id, now)
    possible = now.plot.picks().count(it => it.question == new.question and odds.price(it) > 0)
    odds.price(new) > 0 and (odds.price(new) * possible - 1_000_000).abs() <= 1_000 * possible
  })
}

// ## Guesses

fn keep_player_rules(before: State, after: State, edit tx: saved_state.Tx) {
  are_final = after.guesses.all_old_rows(before.guesses, _ => false)
  kept_guesses = tx.keeps_rule("a guess is never changed or taken back", are_final)
  proved require kept_guesses

  are_own = all_guesses(before, after, (guess, _) => guess.reader_id == tx.user_id)
  kept_own = tx.keeps_rule("nobody guesses in someone else's name", are_own)
  proved require kept_own

  not_by_editors = all_guesses(before, after, (guess, serial) => {
    tx.role < Role.editor.rank() and not serial.editors.has(guess.reader_id)
  })

  kept_editors_out = tx.keeps_rule("an editor never plays", not_by_editors)
  proved require kept_editors_out
}

fn keep_betting_rules(before: State, after: State, edit tx: saved_state.Tx) {
  are_open = all_guesses(before, after, (guess, serial) => {
    serial.plot.has(guess.bet.pick) and serial.plot.outcome(guess.bet.pick.question) is :open
  })

  kept_open = tx.keeps_rule("a guess is only taken on an open question", are_open)
  proved require kept_open

  are_in_time = all_guesses(before, after, (_, serial) => {
    if serial.closes_at is some(moment) { tx.now < moment } else { true }
  })

  kept_time = tx.keeps_rule("no guess is taken once guessing has closed", are_in_time)
  proved require kept_time

  // The next two rules judge a guess by what came before it, so two at once could dodge them.
  is_alone = after.guesses.size() <= before.guesses.size() + 1
  kept_alone = tx.keeps_rule("guesses are made one at a time", is_alone)
  proved require kept_alone

  are_fair = all_guesses(before, after, (guess, serial) => {
    guess.bet.price == before.odds(guess.serial_id, serial).price(guess.bet.pick)
      and guess.bet.payout == bets.payout(guess.bet.price, guess.bet.stake)
  })

  kept_price = tx.keeps_rule("a guess is made at the going price", are_fair)
  proved require kept_price

  can_win = all_guesses(before, after, (guess, _) => {
    guess.bet.price > 0 and guess.bet.payout > guess.bet.stake
  })

  kept_prize = tx.keeps_rule("a guess always has something to win", can_win)
  proved require kept_prize

  // The going price's payout comes from the code that it checks, so this works backward from it.
  // It's only checked, since the prover can't follow a logarithm.
  are_bought = all_guesses(before, after, (guess, _) => is_what_the_stake_buys(guess.bet))
  tx.guard_rule("a payout is the most that its stake can buy", are_bought)

  are_paid_for = all_guesses(before, after, (guess, serial) => {
    guess.bet.stake <= before.points_to_spend(guess.serial_id, serial, guess.reader_id)
  })

  kept_points = tx.keeps_rule("nobody spends points that they don't have", are_paid_for)
  proved require kept_points
}

// A millionth of a point is allowed for the rounding of floats.
fn is_what_the_stake_buys(bet: Bet) -> Bool {
  cost_over_stake(bet, bet.payout) <= 1e-6 and cost_over_stake(bet, bet.payout + 1) > -1e-6
}

// At a chance of p, the market maker sells a payout for 500 × log2(1 - p + p × 2^(payout / 500)).
// That's rearranged here so that the power can't overflow.
fn cost_over_stake(bet: Bet, payout: Int) -> F64 {
  chance = F64(bet.price) / 1e6
  discount = -500.0 * (chance + (1.0 - chance) * (-F64(payout) / 500.0).exp2()).log2()
  F64(payout - bet.stake) - discount
}

// Whether `rule` is true of each new guess, and of its serial as that was before the change.
fn all_guesses(before: State, after: State, rule: fn(Guess, Serial) -> Bool) -> Bool {
  after.guesses.all_changes(before.guesses, (_, _, now) => {
    guess = now else return true
    before.serials.get(guess.serial_id) is some(serial) and rule(guess, serial)
  })
}

// ## Charts

// Whether each undecided question's chart still ends at its prices. For an open one, Trends shows
// those as "now".
spec fn keeps_charts_current(before: State, after: State) -> Bool {
  every serial_id: Text {
    is_unmoved(before, after, serial_id) or after.is_charted(serial_id)
  }
}

// Whether a serial has the same readings as before, and the same things to price its answers from.
spec fn is_unmoved(before: State, after: State, serial_id: Text) -> Bool {
  (after.serials.row(serial_id)?.plot else Plot {})
      == (before.serials.row(serial_id)?.plot else Plot {})
    and every question: Int, n: Int {
      after.promised.row((serial_id, question, n)) == before.promised.row((serial_id, question, n))
        and after.readings.row((serial_id, question, n))
          == before.readings.row((serial_id, question, n))
    }
}

// Questions with one id would share a chart, but `invariants` refuses those.
pub spec fn State.is_charted(self, serial_id: Str) -> Bool {
  if @serials.row(serial_id) is some(serial)
      and serial.plot.has_distinct_ids()
      and @odds(serial_id, serial) returns odds {
    every question in serial.plot.questions { @chart_ends_at(serial_id, question, odds) }
  }
}

pub spec fn State.chart_ends_at(self, serial_id: Str, question: Question, odds: Odds) -> Bool {
  if question.outcome is :open | :never_answered {
    @last_reading(serial_id, question.id) is some(last) and are_prices(last.prices, question, odds)
  }
}

pub spec fn State.last_reading(self, serial_id: Str, question_id: Int) -> Reading? {
  count = @readings.count_in(:under((serial_id, question_id)))
  if count == 0 or count > Int.max_value() { return none }
  @readings.row((serial_id, question_id, count - 1))
}

pub spec fn are_prices(prices: [Price], question: Question, odds: Odds) -> Bool {
  prices.size == question.wording.answers.size and every i, answer in question.wording.answers {
    if odds.price(Pick { question: question.id, answer: answer.id }) returns price {
      prices[i] == price
    }
  }
}
