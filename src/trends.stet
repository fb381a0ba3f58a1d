// How each question's odds have moved.
import server/backend { User }
import ../share/plot { Question }
import ./access
import ./state { State }

pub type Reading = state.Reading

pub data Trend { question: Question, readings: List<Reading> }

// A chart has no room for more.
const max_readings = 80

// Open questions come first.
export query list(user: User, db: State, id: Text) -> List<Trend> {
  questions = access.serial(db, user, id).plot.questions
  questions.sorted_by(question => question.outcome is not :open).map(question => {
    count = db.readings.count_under((id, question.id))
    readings = spread(count, max_readings).filter_map(n => db.readings.get((id, question.id, n)))
    Trend { question, readings }
  })
}

// Up to `limit` of the numbers below `count`, evenly spaced from the first to the last.
fn spread(count: Int, limit: Int) -> List<Int> {
  if count <= limit { return List.filled_by(count, i => i) }
  List.filled_by(limit, i => i * (count - 1) / (limit - 1))
}

// Call this after any change that may move a serial's odds.
pub fn record(edit db: State, id: Str) {
  serial = db.serials.get(id) else panic("the caller has just found it")
  odds = db.odds(id, serial)
  for question in serial.plot.open_questions() {
    prices = question.picks().map(pick => odds.price(pick))
    count = db.readings.count_under((id, question.id))
    if db.readings.get((id, question.id, count - 1))?.prices != prices {
      db.readings.put((id, question.id, count), Reading {
        prices,
        chapter_count: serial.chapters.size,
      })
    }
  }
}
