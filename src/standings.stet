// Who is ahead, and who was right. An open guess counts for nothing here, so this gives none away.
import fields
import server/backend { User }

import ../share/bets { Bet }
import ./access
import ./account
import ./state { Guess, State }

// `winnings` is what came back less what was staked. `right` and `settled` count guesses.
pub data Standing {
  key id: Text,
  rank: Int,
  name: Text,
  winnings: Int,
  right: Int,
  settled: Int,
  is_me: Bool,
}

pub Standing is fields.Fields

// The leader comes first, and readers who are level share a rank.
export query list(user: User, db: State, id: Text) -> List<Standing> {
  plot = access.serial(db, user, id).plot
  var rows = List<Standing>()
  for reader_id, bets in by_reader(access.settled_guesses(db, user, id)) {
    rows.push(Standing {
      id: reader_id,
      rank: 0,
      name: account.name_of(db, reader_id),
      winnings: bets.sum(bet => bet.winnings(plot)),
      right: bets.count(bet => bet.fate(plot) is :won),
      settled: bets.size,
      is_me: reader_id == user.id,
    })
  }

  ranked(rows)
}

fn ranked(take rows: List<Standing>) -> List<Standing> {
  rows.sort_by(row => (-row.winnings, row.name[..]))
  for i in 0..rows.size {
    is_level = i > 0 and rows[i].winnings == rows[i - 1].winnings
    rows[i].rank = if is_level { rows[i - 1].rank } else { i + 1 }
  }

  rows
}

fn by_reader(guesses: [Guess]) -> Map<Text, List<Bet>> {
  var grouped = Map<Text, List<Bet>>()
  for guess in guesses { grouped.get_or_insert(guess.reader_id, []).push(guess.bet) }
  grouped
}

// A reader who backed the right answer to a question, and what they gained on that answer.
pub data Winner { question: Int, reader_id: Text, name: Text, gain: Int }

// The largest gain comes first.
export query winners(user: User, db: State, id: Text) -> List<Winner> {
  plot = access.serial(db, user, id).plot
  var gains = Map<(Int, Text), Int>()
  for guess in access.settled_guesses(db, user, id) {
    if guess.bet.fate(plot) is :won {
      gains.get_or_insert((guess.bet.pick.question, guess.reader_id), 0) += guess.bet.winnings(plot)
    }
  }

  found = gains.map((key, gain) => Winner {
    question: key.0,
    reader_id: key.1,
    name: account.name_of(db, key.1),
    gain,
  })

  found.sorted_by(winner => -winner.gain)
}
