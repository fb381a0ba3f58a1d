// The story so far, and what each chapter settled, cleared and brought back.
import widgets/relative_time { RelativeTime }
import ../../share/plot { Pick, Plot, Question }
import ../../src/serials { Chapter }
import ../../src/standings { Winner }
import ./layout { Shell }
import ./plot_views { PickText }
import ./points { Signed }
import ./serial_header { SerialHeader }

view ChaptersScreen(id: Text) at "/serials/{id}/chapters" in Shell {
  live serial = await Server.serials.one(id)
  live winners = await Server.standings.winners(id)

  <SerialHeader serial={@serial} current={:chapters}/>
  if @serial.chapters.is_empty() {
    <p class="empty">
      "No chapter has been posted yet. Each will be here, with whatever it settles."
    </p>
  }
  <div class="chapters">
    for i, chapter in reverse @serial.chapters key i {
      <ChapterEntry plot={@serial.plot} chapter={chapter} winners={@winners}/>
    }
  </div>
}

view ChapterEntry(plot: Plot, chapter: Chapter, winners: List<Winner>) {
  <article class="chapter">
    <hgroup>
      <h2>{chapter.title}</h2>
      <p><RelativeTime at={chapter.at} is_past={true}/></p>
    </hgroup>
    if not chapter.recap.is_blank() { <p class="recap">{chapter.recap}</p> }
    for question in plot.questions if chapter.decided.has(question.id) {
      <Revelation
        plot={plot}
        question={question}
        winners={winners.filter(it => it.question == question.id)}
      />
    }
    <Named heading="Cleared" plot={plot} picks={chapter.clearings.cleared}/>
    <Named heading="Brought back" plot={plot} picks={chapter.clearings.brought_back}/>
  </article>
}

view Named(heading: Str, plot: Plot, picks: List<Pick>) {
  if not picks.is_empty() {
    <div class="card clearings">
      <h3>{heading}</h3>
      <ul>
        for pick in picks key pick { <li><PickText plot={plot} pick={pick}/></li> }
      </ul>
    </div>
  }
}

view Revelation(plot: Plot, question: Question, winners: List<Winner>) {
  <div class="card revelation">
    <p class="muted">{question.wording.text}</p>
    if question.outcome is :settled(answer) {
      <h3>{plot.answer_text(Pick { question: question.id, answer })}</h3>
      <Winners winners={winners}/>
    } else {
      <h3>"Called off"</h3>
      if question.outcome is :never_answered {
        <p>
          "The story never answers it. Its {what_binds(question)} were kept, and every stake was given back."
        </p>
      } else if question.outcome is :contradicted {
        <p>
          "The story broke one of its links, or gave an answer that wasn't offered. Its {what_binds(question)} were lifted, and every stake was given back."
        </p>
      }
    }
  </div>
}

fn what_binds(question: Question) -> Str {
  if question.cleared.is_empty() { "links" } else { "links and clearings" }
}

const winners_named = 8

view Winners(winners: List<Winner>) {
  <p class="winners">
    <span class="muted">
      if winners.is_empty() { "Nobody saw it coming." } else { "Seen coming by " }
    </span>
    for winner in winners[..min(winners.size, winners_named)] key winner.reader_id {
      <span>"{winner.name} " <Signed points={winner.gain}/> " "</span>
    }
    if winners.size > winners_named {
      <span class="muted">"and {winners.size - winners_named} more"</span>
    }
  </p>
}
