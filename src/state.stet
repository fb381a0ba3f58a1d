// What the server saves. Rows are held in memory, and each change is synced to a log on disk before
// the reply is sent.
part rules

import json { Json }
import server/members
import server/private_rows { Private }
import server/saved_state
import server/store
import ../share/bets { Bet }
import ../share/clearing { Clearings }
import ../share/odds { Odds, Price, Promised }
import ../share/plot { Pick, Plot, Question }
import ../share/publishing { Additions }
import ../share/strands { can_end }
import ./roles { Role }

// A form shows the message that follows each `where`.
pub type UserName = Text
  where not it.is_blank() and it.char_count() <= 100, "Enter a name of up to 100 characters."

pub type Title = Text
  where not it.is_blank() and it.char_count() <= 80, "Enter a title of up to 80 characters."

pub type Blurb = Text where it.char_count() <= 600, "Keep this to 600 characters."

pub data Cover { title: Title, blurb: Blurb }

// `decided` has the ids of the questions that it settled or called off.
pub data Chapter {
  title: Title,
  recap: Blurb,
  at: Moment,
  decided: List<Int>,
  clearings: Clearings = Clearings {},
}

// `editors` has everyone who has ever edited it.
pub type Serial {
  pub cover: Cover,
  pub editors: List<Text>,
  pub plot: Plot = Plot {},
  pub chapters: List<Chapter> = [],
  pub readonly closes_at: Moment? = none,
}

pub Serial is store.Row

// These two are the only ways to give a serial its closing time, and main.stet says who may use
// them.
pub fn Serial.new(cover: Cover, editor_id: Str) -> Serial { Serial { cover, editors: [editor_id] } }
pub fn Serial.set_closing_time(edit self, moment: Moment?) { @closes_at = moment }

pub fn Serial.is_closed(self, now: Moment) -> Bool { @closes_at is some(moment) and moment <= now }

pub fn Serial.is_edited_by(self, user_id: Str, role: Int) -> Bool {
  claim result == (role >= Role.editor.rank() and any editor in @editors { editor == user_id })

  role >= Role.editor.rank() and @editors.has(user_id)
}

// The questions, links and answer that haven't been published. Their ids come from `last_id`.
pub data Draft { additions: Additions = Additions {}, last_id: Int = 0 }

// The old name has to stay here, since saved drafts have it.
pub Draft is store.Row { additions as "plot" }

pub fn Draft.take_id(edit self) -> Int {
  @last_id += 1
  @last_id
}

pub data Guess { serial_id: Text, reader_id: Text, at: Moment, bet: Bet }

// A player is a serial's id and a reader's.
pub data GuessIndexes { serial: store.Index<Text>, player: store.Index<(Text, Text)> }

pub GuessIndexes is store.Indexes<Text, Guess> {
  fn add_keys(edit self, _id: Text, guess: Guess) {
    @serial.add(guess.serial_id)
    @player.add((guess.serial_id, guess.reader_id))
  }
}

// The prices of a question's answers at one time, in order. It has none for an answer that came
// later.
pub data Reading { prices: List<Price>, chapter_count: Int }

pub Reading is Json

pub type State {
  // By user id. Show these to others, and not email addresses.
  pub names: store.Table<Text, UserName> = store.Table(),
  pub serials: store.Table<Text, Serial> = store.Table(),  // by id

  // A draft would spoil the story, so it's private. Its key and its owner are its serial's id.
  pub drafts: store.Table<Text, Private<Draft>> = store.Table(),
  pub guesses: store.Table<Text, Guess, store.InMemory, GuessIndexes> = store.Table(),  // by id

  // The sum of the payouts on each answer, by the ids of the serial, the question and the answer.
  promised: store.Table<(Text, Int, Int), Size> = store.Table(),

  // By the ids of the serial and the question, and then counting from 0.
  pub readings: store.Table<(Text, Int, Int), Reading> = store.Table(),
}

pub State is store.Tables

pub const database = saved_state.Database<State>.new()

// Users sign in with an email address that they've shown is theirs. Their session is in a cookie.
pub const store_options: saved_state.Options = saved_state.Options {
  members: members.Options {
    token_transport: :cookie,
    names: :confirmed_emails,
    // So that an admin who leaves can be removed by another.
    top_role: Role.admin.rank(),
  },
}

pub fn State.add_guess(edit self, id: Str, take guess: Guess) {
  key = (guess.serial_id, guess.bet.pick.question, guess.bet.pick.answer)
  @promised.put(key, (@promised.get(key) else 0) + guess.bet.payout)
  @guesses.insert(id, guess)
}

// ## Helpers that the rules and the mutations share

// A mistake in one of these would change both, so only its own claim would notice.

pub fn State.promised_in(self, serial_id: Str) -> Promised {
  claim every pick: Pick {
    result.get(pick) == @promised.row((serial_id, pick.question, pick.answer))
  }

  rows = @promised.all().under(serial_id).to_list()
  Map.of(rows, ((key, points)) => (Pick { question: key.1, answer: key.2 }, Int(points)))
}

pub fn State.odds(self, serial_id: Str, serial: Serial) -> Odds {
  claim identical(result, Odds(serial.plot, @promised_in(serial_id)))

  Odds(serial.plot, @promised_in(serial_id))
}

pub fn State.points_to_spend(self, serial_id: Str, serial: Serial, reader_id: Str) -> Int {
  claim result == @balance(serial_id, serial, reader_id)

  rows = @guesses.all_with_key(it => it.player, (serial_id, reader_id)).to_list()

  // The index finds the same rows as the whole table has, and each of them once.
  spec own = @guesses_by(serial_id, reader_id)
  prove every row in rows { own.has(row) }
  prove every row in own { rows.has(row) }
  prove rows.all_distinct(row => row.0)
  prove own.all_distinct(row => row.0)
  proof same_rows(rows, own)
  bets.points_to_spend(rows.map(row => row.1.bet), serial.plot, serial.chapters.size)
}

pub fn State.has_guesses(self, serial_id: Str) -> Bool {
  claim result == any id: Text {
    @guesses.row(id) is some(guess) and guess.serial_id == serial_id
  }

  @guesses.count_by(it => it.serial, serial_id) > 0
}

pub fn State.has_played(self, serial_id: Str, user_id: Str) -> Bool {
  claim result == any id: Text {
    @guesses.row(id) is some(guess) and guess.serial_id == serial_id and guess.reader_id == user_id
  }

  @guesses.count_by(it => it.player, (serial_id, user_id)) > 0
}

// ## Plain definitions, for the claims

// One reader's guesses in one serial, under their ids.
pub spec fn State.guesses_by(self, serial_id: Str, reader_id: Str) -> [(Text, Guess)] {
  @guesses.entries().filter(row => row.1.serial_id == serial_id and row.1.reader_id == reader_id)
}

pub spec fn State.balance(self, serial_id: Str, serial: Serial, reader_id: Str) -> Int {
  bets.balance(
    @guesses_by(serial_id, reader_id).map(row => row.1.bet),
    serial.plot,
    serial.chapters.size,
  )
}

// With the same guesses and outcomes, only the chapters can make a difference to a reader's points.
pub proof fn points_follow_outcomes(
  before: State,
  after: State,
  serial_id: Str,
  was: Serial,
  now: Serial,
  reader_id: Str,
) {
  require identical(after.guesses, before.guesses)
  require every id: Int { now.plot.outcome(id) == was.plot.outcome(id) }
  claim after.balance(serial_id, now, reader_id)
    == before.balance(serial_id, was, reader_id) + 100 * (now.chapters.size - was.chapters.size)

  spec own = before.guesses_by(serial_id, reader_id).map(row => row.1.bet)
  sum_same(
    own,
    bet => bets.owed(bet, now.plot) - bet.stake,
    bet => bets.owed(bet, was.plot) - bet.stake,
  )
}

pub spec fn State.settled_in(self, serial_id: Str, plot: Plot) -> [Guess] {
  @guesses.entries()
    .filter(row => row.1.serial_id == serial_id)
    .map(row => row.1)
    .filter(guess => plot.outcome(guess.bet.pick.question) is :settled(_))
}

pub proof fn same_rows(found: [(Text, Guess)], wanted: [(Text, Guess)]) {
  require found.all_distinct(row => row.0), wanted.all_distinct(row => row.0)
  require every row in found { wanted.has(row) }
  require every row in wanted { found.has(row) }
  claim is_permutation(found, wanted)
}
