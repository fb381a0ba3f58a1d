// How each question's odds have moved.
import server/backend { User }
import ../share/odds { Odds, certain }
import ../share/plot { Question }
import ../share/strands { can_end }
import ./access
import ./state { Serial, State }

pub type Reading = state.Reading

pub data Trend { question: Question, readings: List<Reading> }

// A chart has no room for more.
const max_readings = 80

// Open questions come first.
export query list(user: User, db: State, id: Text) -> List<Trend> {
  claim if succeeds and db.serials.row(id) is some(serial) {
    is_permutation(result.map(trend => trend.question), serial.plot.questions)
  }

  // Each chart ends at today's prices, so no answer's line ends above one that it requires. The
  // store's rules keep these conditions true.
  claim if succeeds
      and db.serials.row(id) is some(serial)
      and db.is_charted(id)
      and serial.plot.has_distinct_ids()
      and can_end(serial.plot)
      and db.odds(id, serial) returns odds {
    every trend in result { ends_at(trend, odds) }
  }

  serial = access.serial(db, user, id)
  serial.plot.questions
    .sorted_by(question => question.outcome is not :open)
    .map(question => trend_of(db, id, serial, question))
}

// A contradicted question has no prices.
spec fn ends_at(trend: Trend, odds: Odds) -> Bool {
  trend.question.outcome is :contradicted
    or (trend.readings.last() is some(last) and state.are_prices(last.prices, trend.question, odds))
}

fn trend_of(db: State, id: Str, serial: Serial, question: Question) -> Trend {
  claim result.question == question
  spec is_sound =
    serial.plot.questions.has(question) and serial.plot.has_distinct_ids() and can_end(serial.plot)
  claim if is_sound and db.odds(id, serial) returns odds and db.chart_ends_at(id, question, odds) {
    ends_at(result, odds)
  }

  count = db.readings.count_under((id, question.id))
  shown = including(spread(count, max_readings), openings(db, id, serial, question, count))
  var readings = shown.filter_map(n => db.readings.get((id, question.id, n)))

  // Only an undecided question's readings are saved, so this adds the move that settled it.
  if question.outcome is :settled(truth) {
    chapter = serial.chapters.find_where(it => it.decided.has(question.id))
      else panic("only a chapter settles a question")
    readings.push(Reading {
      prices: question.wording.answers.map(answer => if answer.id == truth { certain } else { 0 }),
      chapter_count: chapter + 1,
    })

    prove every answer in question.wording.answers {
      if is_sound {
        db.odds(id, serial).price(question.pick(answer))
          == if answer.id == truth { certain } else { 0 }
      }
    } by {
      if is_sound {
        odds.settling_gives_certainty(serial.plot, db.promised_in(id), question, truth, answer.id)
      }
    }
  }

  Trend { question, readings }
}

// Up to `limit` of the numbers below `count`, evenly spaced from the first to the last.
fn spread(count: Int, limit: Int) -> List<Int> {
  claim if count > 0 and limit > 1 { result.last() == count - 1 }

  if count <= limit { return List.filled_by(count, i => i) }
  List.filled_by(limit, i => i * (count - 1) / (limit - 1))
}

// The reading in which each new answer first has a price, which is where its line begins.
fn openings(db: State, id: Str, serial: Serial, question: Question, count: Int) -> List<Int> {
  var found = List<Int>()
  for i, pick in question.picks() {
    if not serial.plot.new_answers.any(new => new.pick == pick) { continue }
    var low = 0, high = count - 1
    while low < high {
      middle = (low + high) / 2
      reading = db.readings.get((id, question.id, middle)) else panic("readings count from 0")
      if reading.prices.size > i { high = middle } else { low = middle + 1 }
    }

    found.push(low)
  }

  found
}

// Puts each of `more` in its place among the rising `numbers`, if they've skipped it.
fn including(take numbers: List<Int>, more: [Int]) -> List<Int> {
  claim result.last() == (old numbers).last()

  for wanted in more {
    if numbers.find_where(n => n >= wanted) is some(at) and numbers[at] != wanted {
      numbers.insert(at, wanted)
    }
  }

  numbers
}

// Call this after any change that may move a serial's odds. The rules' proof fails if you forget.
pub fn record(edit db: State, id: Str) {
  claim db.is_charted(id)
  claim every key: (Text, Int, Int) {
    key.0 == id or db.readings.row(key) == (old db).readings.row(key)
  }

  serial = db.serials.get(id) else panic("the caller has just found it")
  odds = db.odds(id, serial)
  for done, question in serial.plot.questions {
    invariant every key: (Text, Int, Int) {
      key.0 == id or db.readings.row(key) == (old db).readings.row(key)
    }

    invariant if serial.plot.has_distinct_ids() {
      every i in 0..done { db.chart_ends_at(id, serial.plot.questions[i], odds) }
    }

    if not question.outcome.is_undecided() { continue }
    prices = question.picks().map(pick => odds.price(pick))
    prove state.are_prices(prices, question, odds)
    count = db.readings.count_under((id, question.id))
    if db.readings.get((id, question.id, count - 1))?.prices != prices {
      db.readings.insert((id, question.id, count), Reading {
        prices,
        chapter_count: serial.chapters.size,
      })
    }
  }
}
