// Backing an answer.
import calls { Seen }
import server/backend { Tx, User }
import ../share/bets { Bet, Stake }
import ../share/odds { Price, Promised }
import ../share/plot { Pick }
import ./access
import ./roles { Role }
import ./state { Guess, Serial, State }
import ./trends

pub data Placed { key id: Text, at: Moment, bet: Bet }

// The page prices the answers from this, with the same code as the server.
export query promised(user: User, db: State, id: Text) -> Promised {
  _ = access.serial(db, user, id)
  db.promised_in(id)
}

// The newest comes first.
export query mine(user: User, db: State, id: Text) -> List<Placed> {
  claim if succeeds {
    (every placed in result {
      any row in db.guesses_by(id, user.id) { row.0 == placed.id and row.1.bet == placed.bet }
    })
      and every row in db.guesses_by(id, user.id) {
        any placed in result { placed.id == row.0 }
      }
  }

  _ = access.serial(db, user, id)
  guesses = access.own_guesses(db, user, id)
  guesses.map((guess_id, guess) => Placed { id: guess_id, at: guess.at, bet: guess.bet }).reversed()
}

export mutation place(
  user: User,
  edit db: State,
  edit tx: Tx,
  id: Text,
  pick: Pick,
  seen: Seen<Price>,
  stake: Stake,
) -> Bet {
  // The guess is taken at the price that the reader saw, and only while that's still the price.
  claim if succeeds {
    result.price == seen.value
      and (old db).serials.row(id) is some(saved)
      and seen.value == (old db).odds(id, saved).price(pick)
  }

  // Every fair guess is accepted, and no other.
  claim if (old db).serials.row(id) is some(saved) and saved.plot.has_distinct_ids() {
    succeeds
      == (user.role < Role.editor.rank()
        and not saved.editors.has(user.id)
        and saved.plot.offers(pick)
        and saved.plot.outcome(pick.question) is :open
        and (if saved.closes_at is some(moment) { old tx.now < moment })
        and seen.value == (old db).odds(id, saved).price(pick)
        and stake <= (old db).balance(id, saved, user.id)
        and stake < bets.payout(seen.value, stake))
  }

  // What's saved is what was asked for, and is what the reader is told.
  claim if succeeds {
    result.pick == pick and result.stake == stake and any guess_id: Text {
      (old db).guesses.row(guess_id) is none
        and db.guesses.row(guess_id)
          == Guess { serial_id: id, reader_id: user.id, at: tx.now, bet: result }
    }
  }

  // It costs the reader their stake, and never leaves them owing.
  claim if succeeds and db.serials.row(id) is some(saved) {
    0 <= db.balance(id, saved, user.id) == (old db).balance(id, saved, user.id) - stake
  }

  serial = access.serial_to_play(db, user, id)
  check_is_open(serial, pick, tx.now)
  price = db.odds(id, serial).price(pick)
  if price == 0 { fail calls.invalid("That answer has been ruled out.") }
  seen.check_unchanged(
    price,
    message: "The price has changed since you looked, so nothing was spent. Check the new one, and try again.",
  )

  points = db.points_to_spend(id, serial, user.id)
  if stake > points {
    fail calls.invalid("You only have {points.with_commas()} points to spend.", field: "stake")
  }

  bet = Bet { pick, stake, price, payout: bets.payout(price, stake) }
  if bet.payout <= stake {
    fail calls.invalid("That answer is so likely that there's nothing to win.")
  }

  db.add_guess(tx.new_id(), Guess { serial_id: id, reader_id: user.id, at: tx.now, bet })
  trends.record(edit db, id)
  bet
}

fn check_is_open(serial: Serial, pick: Pick, now: Moment) {
  if not serial.plot.has(pick) { fail calls.not_found("There's no such answer.") }
  match serial.plot.outcome(pick.question) {
    :settled(_) => fail calls.invalid("That question has been settled, so nothing was spent.")
    :contradicted | :never_answered =>
      fail calls.invalid("That question has been called off, so nothing was spent.")
    :open => {}
  }

  if serial.is_closed(now) {
    fail calls.invalid("Guessing has closed until the next chapter is posted.")
  }
}
