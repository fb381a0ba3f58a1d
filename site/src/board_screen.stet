// A serial's main screen: its open questions, with the odds on every answer.
import ../../share/figures { Figures }
import ../../share/odds { Odds }
import ../../share/plot { Pick, Plot }
import ../../share/strands { links_in_play }
import ../../src/guessing
import ../../src/serials { Chapter }
import ./guess_slip { GuessSlip }
import ./layout { Shell }
import ./plot_views { LinkText, PickText }
import ./question_card { QuestionCard }
import ./serial_header { SerialHeader }

view BoardScreen(id: Text) at "/serials/{id}" in Shell {
  live serial = await Server.serials.one(id)
  live promised = await Server.guessing.promised(id)
  live mine = await Server.guessing.mine(id)
  live odds = Odds(@serial.plot, @promised)
  live figures = Figures(@serial.plot, @odds)
  live questions = @serial.plot.open_questions()
  var backing: Pick? = none

  <SerialHeader serial={@serial} current={:odds}/>
  <div class="board">
    <div class="stack">
      if @serial.chapters.last() is some(chapter) { <LatestChapter id={id} chapter={chapter}/> }
      if @questions.is_empty() {
        <p class="empty">"No questions are open. The editor may ask more as the story goes on."</p>
      }
      <div class="questions">
        for question in @questions {
          <QuestionCard
            serial={@serial}
            question={question}
            figures={@figures}
            bets={@mine.map(placed => placed.bet)}
            on.back={@backing = value}
          />
        }
      </div>
      if @serial.points is none {
        <p class="muted">"Editors can't play, so these are just for you to watch."</p>
      }
    </div>
    <aside>
      if not @questions.is_empty() {
        <Endings plot={@serial.plot} odds={@odds} figures={@figures}/>
      }
      <Links plot={@serial.plot}/>
    </aside>
  </div>
  if @backing is some(pick) {
    <GuessSlip
      key={pick}
      serial={@serial}
      promised={@promised}
      odds={@odds}
      figures={@figures}
      pick={pick}
      on.close={@backing = none}
    />
  }
}

view LatestChapter(id: Text, chapter: Chapter) {
  <p class="latest">
    <span class="muted">"Latest: "</span>
    <a href="/serials/{id}/chapters">{chapter.title}</a>
    if not chapter.decided.is_empty() {
      <span class="muted">
        ", which closed {chapter.decided.size.with_noun("question", "questions")}"
      </span>
    }
  </p>
}

view Endings(plot: Plot, odds: Odds, figures: Figures) {
  live likeliest = odds.likeliest_ending()

  <section class="endings">
    <h2>{odds.ending_count().with_noun("possible ending", "possible endings")}</h2>
    if @likeliest is some((ending, price)) {
      <p class="muted">"The likeliest ending, at {figures.of_ending(ending, price).text()}:"</p>
      <ul>
        for pick in ending.sorted_by(it => it.question) key pick.question {
          <li><PickText plot={plot} pick={pick}/></li>
        }
      </ul>
    } else {
      <p class="muted">"There's no clear favorite yet."</p>
    }
  </section>
}

view Links(plot: Plot) {
  live links = links_in_play(plot)

  if not @links.is_empty() {
    <section>
      <h2>"What can't happen"</h2>
      <p class="muted">"The editor says that no ending has these together."</p>
      <ul class="list links">
        for link in @links { <li><LinkText plot={plot} link={link}/></li> }
      </ul>
    </section>
  }
}
