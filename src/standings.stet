// Who is ahead, and who was right. An open guess counts for nothing here, so this gives none away.
import fields
import server/backend { User }

import ../share/bets
import ../share/plot { Plot }
import ./access
import ./account
import ./state { Guess, State }

// `winnings` is what came back less what was staked. `right` and `settled` count guesses.
pub data Standing {
  key id: Text,
  rank: Int,
  name: Text,
  winnings: Int,
  right: Int,
  settled: Int,
  is_me: Bool,
}

pub Standing is fields.Fields

// The leader comes first, and readers who are level share a rank.
export query list(user: User, db: State, id: Text) -> List<Standing> {
  claim if succeeds { are_ranked(result) }

  // Each reader with a settled guess is listed once, with the totals of just those guesses.
  claim if succeeds and db.serials.row(id) is some(serial) {
    settled = db.settled_in(id, serial.plot)
    result.all_distinct(row => row.id)
      and (every guess in settled {
        any row in result { row.id == guess.reader_id }
      })
      and every row in result { adds_up(row, settled, serial.plot) }
  }

  plot = access.serial(db, user, id).plot
  guesses = access.settled_guesses(db, user, id)
  rows = totals(user, db, plot, guesses)
  prove every row in rows { adds_up(row, db.settled_in(id, plot), plot) } by {
    order_is_ignored(row, guesses, db.settled_in(id, plot), plot)
  }

  prove every guess in db.settled_in(id, plot) { guesses.has(guess) }
  spec unplaced = rows
  placed = ranked(rows)
  proof ranking_keeps_totals(unplaced, placed, db.settled_in(id, plot), plot)
  placed
}

fn totals(user: User, db: State, plot: Plot, guesses: [Guess]) -> List<Standing> {
  claim result.all_distinct(row => row.id)
  claim every guess in guesses {
    any row in result { row.id == guess.reader_id }
  }

  claim if are_settled(guesses, plot) {
    every row in result { adds_up(row, guesses, plot) }
  }

  groups = guesses.group_by(guess => guess.reader_id)
  prove every reader_id, own in groups {
    identical(own, guesses.filter(guess => guess.reader_id == reader_id))
  }

  groups.map((reader_id, own) => standing(user, db, plot, reader_id, own))
}

fn standing(user: User, db: State, plot: Plot, reader_id: Str, own: [Guess]) -> Standing {
  claim result.id == reader_id
  claim if are_settled(own, plot) { has_totals(result, own, plot) }

  Standing {
    id: reader_id,
    rank: 0,
    name: account.name_of(db, reader_id),
    winnings: own.sum(guess => guess.bet.winnings(plot)),
    right: own.count(guess => guess.bet.fate(plot) is :won),
    settled: own.size,
    is_me: reader_id == user.id,
  }
}

fn ranked(take rows: List<Standing>) -> List<Standing> {
  claim are_ranked(result)
  claim is_permutation(result.map(unranked), (old rows).map(unranked))

  rows.sort_by(row => (-row.winnings, row.name[..]))
  spec sorted = rows
  for i in 0..rows.size {
    invariant rows.size == sorted.size
      and every j in 0..rows.size { unranked(rows[j]) == unranked(sorted[j]) }
    invariant every j in 0..i {
      rows[j].rank == 1 + sorted.count(other => other.winnings > sorted[j].winnings)
    }

    proof first_at_its_level(sorted, i)
    is_level = i > 0 and rows[i].winnings == rows[i - 1].winnings
    rows[i].rank = if is_level { rows[i - 1].rank } else { i + 1 }
  }

  rows
}

// A reader who backed the right answer to a question, and what they gained on that answer.
pub data Winner { question: Int, reader_id: Text, name: Text, gain: Int }

// The largest gain comes first.
export query winners(user: User, db: State, id: Text) -> List<Winner> {
  plot = access.serial(db, user, id).plot
  var gains = Map<(Int, Text), Int>()
  for guess in access.settled_guesses(db, user, id) {
    if guess.bet.fate(plot) is :won {
      gains.get_or_insert((guess.bet.pick.question, guess.reader_id), 0) += guess.bet.winnings(plot)
    }
  }

  found = gains.map((key, gain) => Winner {
    question: key.0,
    reader_id: key.1,
    name: account.name_of(db, key.1),
    gain,
  })

  found.sorted_by(winner => -winner.gain)
}

// ## What's proved

spec fn unranked(row: Standing) -> Standing { Standing { ..row, rank: 0 } }

// The most winnings come first, and a reader's place is one more than the number ahead of them.
spec fn are_ranked(rows: [Standing]) -> Bool {
  (every i in 1..rows.size { rows[i - 1].winnings >= rows[i].winnings }) and every row in rows {
    row.rank == 1 + rows.count(other => other.winnings > row.winnings)
  }
}

spec fn adds_up(row: Standing, guesses: [Guess], plot: Plot) -> Bool {
  own = guesses.filter(guess => guess.reader_id == row.id)
  own.size > 0 and has_totals(row, own, plot)
}

spec fn are_settled(guesses: [Guess], plot: Plot) -> Bool {
  every guess in guesses { plot.outcome(guess.bet.pick.question) is :settled(_) }
}

spec fn has_totals(row: Standing, own: [Guess], plot: Plot) -> Bool {
  row.settled == own.size
    and row.right == own.count(
      guess => plot.outcome(guess.bet.pick.question) == :settled(guess.bet.pick.answer)
    )
    and row.winnings == own.sum(guess => bets.owed(guess.bet, plot) - guess.bet.stake)
}

proof fn first_at_its_level(rows: [Standing], i: Int) {
  require 0 <= i < rows.size
  require every a in 0..rows.size {
    every b in 0..a { rows[b].winnings >= rows[a].winnings }
  }

  claim if i == 0 or rows[i].winnings != rows[i - 1].winnings {
    rows.count(other => other.winnings > rows[i].winnings) == i
  }
}

proof fn order_is_ignored(row: Standing, guesses: [Guess], reordered: [Guess], plot: Plot) {
  require is_permutation(guesses, reordered), adds_up(row, guesses, plot)
  claim adds_up(row, reordered, plot)

  proof permutation_filter(guesses, reordered, guess => guess.reader_id == row.id)
}

proof fn ranking_keeps_totals(rows: [Standing], placed: [Standing], guesses: [Guess], plot: Plot) {
  require is_permutation(placed.map(unranked), rows.map(unranked))
  require rows.all_distinct(row => row.id)
  require every row in rows { adds_up(row, guesses, plot) }
  claim placed.all_distinct(row => row.id)
  claim every row in rows {
    any other in placed { other.id == row.id }
  }

  claim every row in placed { adds_up(row, guesses, plot) }

  proof permutation_distinct(placed.map(unranked), rows.map(unranked), row => row.id)
  prove every row in placed {
    any other in rows { unranked(other) == unranked(row) }
  }
}
