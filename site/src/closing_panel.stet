// Where an editor closes the guessing before a chapter comes out.
import calls
import locale
import time
import ../../src/closing { Closing, Schedule }
import ../../src/serials { Listing }
import ./layout { Field }

pub view ClosingPanel(serial: Listing) {
  live schedule = Schedule { chapter_count: serial.chapters.size, closes_at: serial.closes_at }
  live decision = calls.deciding_on(@schedule)

  fn set(wanted: Closing) { await Server.closing.set(serial.id, @decision.seen, wanted) }

  fn close_at(day: time.Date, of_day: time.TimeOfDay) {
    moment = locale.moment_at(day, of_day) else fail calls.invalid("There's no such time.")
    await set(:at(moment))
  }

  <section class="stack">
    <hgroup>
      <h2>"Close the guessing"</h2>
      <p>"Do this before a chapter is out, or its first readers can bet on what they know."</p>
    </hgroup>
    <div class="card stack">
      if serial.is_closed {
        <p>"It opens again when you post the chapter."</p>
        <button on.click={await set(:open)}>"Open it again now"</button>
      } else {
        if serial.closes_at is some(moment) {
          <p>"It will close on " <strong>{locale.date_time(moment)}</strong> "."</p>
          <button on.click={await set(:open)}>"Keep it open"</button>
        } else {
          <form on.submit={await close_at(form)}>
            <div class="when">
              <Field label="Day" name="day" type="date" required/>
              <Field label="Time" name="of_day" type="time" value="18:00" required/>
            </div>
            <button>"Close it then"</button>
          </form>
        }
        <button on.click={await set(:now)}>"Close it now"</button>
      }
    </div>
  </section>
}
