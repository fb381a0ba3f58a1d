// A chart for each question, of how its odds have moved.
import ../../share/figures { Figures }
import ../../share/odds { Odds }
import ../../share/percentage { percent }
import ../../src/guessing
import ../../src/serials
import ../../src/trends { Reading, Trend }
import ./layout { Shell }
import ./serial_header { SerialHeader }

view TrendsScreen(id: Text) at "/serials/{id}/trends" in Shell {
  live serial = await Server.serials.one(id)
  live charts = await Server.trends.list(id)
  live promised = await Server.guessing.promised(id)
  live figures = Figures(@serial.plot, Odds(@serial.plot, @promised))

  <SerialHeader serial={@serial} current={:trends}/>
  if @charts.is_empty() {
    <p class="empty">"There are no questions to chart yet."</p>
  } else {
    <p class="muted">"Each step is a move in the odds, and a dotted line marks a new chapter."</p>
    <p class="muted">
      "Each chart has its own time axis, so only the charts' ends can be compared."
    </p>
  }
  <div class="questions trends">
    for trend in @charts key trend.question.id { <TrendCard trend={trend} figures={@figures}/> }
  </div>
}

view TrendCard(trend: Trend, figures: Figures) {
  live question = trend.question

  <article class="card question">
    <header>
      <h3>{@question.wording.text}</h3>
      match @question.outcome {
        :open => {}
        :settled(_) => <span class="badge">"Settled"</span>
        :contradicted | :never_answered => <span class="badge">"Called off"</span>
      }
    </header>
    <Chart trend={trend}/>
    <ul class="legend">
      for i, answer in @question.wording.answers {
        <li class="line-{i}">
          <span>"{answer.text} "</span>
          if @question.outcome == :settled(answer.id) {
            <span class="badge success">"Right "</span>
          }
          // Only today's figures are given, so that any two on the screen can be compared.
          if @question.outcome is :open {
            <span class="number">"{figures.of(@question.pick(answer)).text()} now"</span>
          }
        </li>
      }
    </ul>
  </article>
}

// The plot is 300 wide and 100 high, so a percent is one unit, and the labels are to its left.
const width = 300

view Chart(trend: Trend) {
  live readings = trend.readings
  live count = @readings.size

  <svg viewBox="-28 -6 332 112" role="img" aria-label="The odds over time">
    for level in [0, 50, 100] {
      <line class="level" x1="0" x2="{width}" y1="{100 - level}" y2="{100 - level}"/>
      <text x="-4" y="{103 - level}">"{level}%"</text>
    }
    for n in 1..@count if @readings[n].chapter_count != @readings[n - 1].chapter_count {
      x = (x_of(n - 1, @count) + x_of(n, @count)) / 2
      <line class="chapter" x1="{x}" x2="{x}" y1="0" y2="100"/>
    }
    for i, answer in trend.question.wording.answers {
      first = @readings.find_where(reading => reading.prices.size > i) else continue
      <polyline class="line-{i}" points={line_through(@readings, first, i)}/>

      // A new answer's line has no length until the odds move.
      if first > 0 {
        <circle
          class="line-{i}"
          cx="{x_of(first, @count)}"
          cy="{y_of(@readings[first], i)}"
          r="2.5"
        />
      }
    }
  </svg>
}

fn x_of(n: Int, count: Int) -> Int { n * width / max(count - 1, 1) }

fn y_of(reading: Reading, answer: Size) -> Int { 100 - percent(reading.prices[answer]) }

// Odds that have never moved are drawn as a level line.
fn line_through(readings: [Reading], first: Size, answer: Size) -> Text {
  heights = readings[first..].map(reading => y_of(reading, answer))
  if readings.size == 1 { return "0,{heights[0]} {width},{heights[0]}" }
  List.filled_by(heights.size, n => "{x_of(first + n, readings.size)},{heights[n]}").join(" ")
}
