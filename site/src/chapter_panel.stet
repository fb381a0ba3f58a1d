// The form in which an editor posts a chapter and says what it settles, clears and brings back.
import calls
import widgets/dialog
import widgets/toasts
import ../../share/bets
import ../../share/clearing { Clearings }
import ../../share/plot { Answer, Outcome, Pick, Plot, Question }
import ../../share/settling { Verdict }
import ../../share/strands { possible_answers }
import ../../share/warning { Warning }
import ../../src/chapters { Blurb, Title }
import ../../src/serials { Listing }
import ./layout { Field, listed }

pub view ChapterPanel(serial: Listing) {
  var chosen = Map<Int, Outcome>()
  live verdicts = verdicts_of(serial.plot, @chosen)
  var ticked = Clearings {}
  live clearings = still_offered(serial.plot, @ticked)
  live problem = settling.chapter_problem(serial.plot, @verdicts, @clearings)
  live possible = possible_answers(serial.plot)
  live chapter_count: Int = serial.chapters.size
  live decision = calls.deciding_on(@chapter_count)

  // Returns false if the editor thinks better of it.
  fn post(title: Title, recap: Blurb) -> Bool {
    (confirmed, named) = (@verdicts, @clearings)
    shown = Warning(serial.plot, confirmed, named)
    detail = summary(serial.plot, confirmed, named, shown)
    if not await dialog.confirm("Post “{title}”?", detail: detail, accept: "Post it") {
      return false
    }

    await Server.chapters.post(serial.id, @decision.seen, confirmed, title, recap, named, shown)
    @chosen = Map()
    @ticked = Clearings {}
    toasts.show("The chapter has been posted.", kind: :success)
    true
  }

  <section class="stack">
    <hgroup>
      <h2>"Post a chapter"</h2>
      <p>
        "When a chapter is out, say what it revealed. Every reader gets {bets.points_per_chapter} more points."
      </p>
    </hgroup>
    <form class="card" on.submit={if await post(form) { form.reset() }}>
      <Field
        label="Chapter title"
        name="title"
        placeholder="Chapter 4: The Reading of the Will"
        required
      />
      <label>
        "What happened" <textarea name="recap" rows="2" placeholder="Optional"></textarea>
      </label>
      <div class="verdicts">
        for question in serial.plot.open_questions() {
          <div class="verdict">
            <VerdictField
              question={question}
              possible={@possible}
              outcome={@chosen.get(question.id) else :open}
              on.choose={@chosen[question.id] = value}
            />
            for answer in question.wording.answers {
              if question.cleared.has(answer.id) {
                <Tick
                  verb="Bring back"
                  question={question}
                  answer={answer}
                  picks={edit @ticked.brought_back}
                />
              } else {
                <Tick
                  verb="Clear"
                  question={question}
                  answer={answer}
                  picks={edit @ticked.cleared}
                />
              }
            }
          </div>
        }
      </div>
      if @problem is some(problem) { <p class="alert warning" role="status">{problem}</p> }
      <footer>
        <button class="primary" disabled={@problem is not none}>"Post the chapter"</button>
      </footer>
    </form>
  </section>
}

// An answer that's ruled out is still offered, since the same chapter may free it.
view VerdictField(question: Question, possible: List<Pick>, outcome: Outcome, on.choose: Outcome) {
  <label>
    {question.wording.text}
    <select value={option_for(outcome)} on.change={on.choose(outcome_for(value))}>
      <option value="open">"Still open"</option>
      for answer in question.wording.answers {
        <option value={option_for(:settled(answer.id))}>
          if possible.has(question.pick(answer)) {
            {answer.text}
          } else if question.cleared.has(answer.id) {
            "{answer.text} (cleared)"
          } else {
            "{answer.text} (ruled out)"
          }
        </option>
      }
      <optgroup label="Call it off, and refund the stakes">
        <option value="never">"The story never answers it"</option>
        <option value="contradicted">"The story broke a link, or gave another answer"</option>
      </optgroup>
    </select>
  </label>
}

view Tick(verb: Str, question: Question, answer: Answer, edit picks: List<Pick>) {
  live pick = question.pick(answer)

  <label>
    <input
      type="checkbox"
      aria-label="{verb} “{answer.text}”, for “{question.wording.text}”"
      checked={@picks.has(@pick)}
      on.change={
        chosen = @pick
        @picks.retain(other => other != chosen)
        if checked { @picks.push(chosen) }
      }
    />
    "{verb} “{answer.text}”"
  </label>
}

// A colleague's chapter may have taken away the box that was ticked.
fn still_offered(plot: Plot, ticked: Clearings) -> Clearings {
  open = plot.open_questions().flat_map(question => question.picks())
  Clearings {
    cleared: open.filter(pick => ticked.cleared.has(pick) and not plot.is_cleared(pick)),
    brought_back: open.filter(pick => ticked.brought_back.has(pick) and plot.is_cleared(pick)),
  }
}

fn option_for(outcome: Outcome) -> Text {
  match outcome {
    :open => "open"
    :contradicted => "contradicted"
    :never_answered => "never"
    :settled(answer) => "{answer}"
  }
}

fn outcome_for(option: Str) -> Outcome {
  if option.to_int() is some(answer) { return :settled(answer) }
  match option {
    "contradicted" => :contradicted
    "never" => :never_answered
    else => :open
  }
}

fn verdicts_of(plot: Plot, chosen: Map<Int, Outcome>) -> List<Verdict> {
  plot.open_questions().filter_map(question => {
    outcome = try chosen.get(question.id)
    if outcome is :open { none } else { some(Verdict { question: question.id, outcome }) }
  })
}

fn summary(plot: Plot, verdicts: [Verdict], clearings: Clearings, shown: Warning) -> Text {
  links = shown.lifted_links.map(link => link.picks.map(pick => plot.quoted(pick)).join(" with "))
  verdict_summary(plot, verdicts)
    + listed("These answers will be cleared:", quoted(plot, clearings.cleared))
    + listed("These answers will be brought back:", quoted(plot, clearings.brought_back))
    + listed("These links will be lifted:", links)
    + listed("These clearings will be lifted:", quoted(plot, shown.lifted_clearings))
    + listed(
      "These answers are ruled out, and will be possible again:",
      quoted(plot, shown.revived),
    )
    + listed("These answers will be ruled out:", quoted(plot, shown.ruled_out))
    + listed("These answers will be certain:", quoted(plot, shown.made_certain))
}

fn verdict_summary(plot: Plot, verdicts: [Verdict]) -> Text {
  if verdicts.is_empty() { return "It settles nothing, and it can't be taken back." }
  sentences = verdicts.map(verdict => {
    asked = plot.question(verdict.question)?.wording.text else ""
    match verdict.outcome {
      :settled(answer) => "{asked} {plot.answer_text(Pick { question: verdict.question, answer })}."
      :never_answered => "{asked} Called off as never answered, so its links still hold."
      :contradicted => "{asked} Called off, as the story broke a link or gave another answer."
      :open => panic("a verdict closes its question")
    }
  })

  "{sentences.join(" ")} Readers are paid at once, and this can't be undone."
}

fn quoted(plot: Plot, picks: [Pick]) -> List<Text> { picks.map(pick => plot.quoted(pick)) }
