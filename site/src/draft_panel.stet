// The questions, links and answer that an editor hasn't published yet.
import calls
import icons { Icon }
import widgets/dialog
import widgets/toasts
import ../../share/figures { Figures }
import ../../share/odds { Odds, Promised }
import ../../share/plot { Link, Plot, Question }
import ../../share/publishing { Additions, NewAnswer, Shift }
import ../../src/serials { Listing }
import ./answer_forms { NewAnswerDialog, RewordAnswerDialog }
import ./chance_bar { ChanceBar }
import ./layout { listed }
import ./link_form { NewLinkDialog }
import ./plot_views { LinkText, PickText }
import ./question_forms { NewQuestionDialog, RewordDialog }
import ../../src/drafting

pub view DraftPanel(serial: Listing, drafted: Additions, promised: Promised) {
  live whole = publishing.as_published(serial.plot, drafted, promised, serial.chapters.size)
  live figures = Figures(@whole, Odds(@whole, promised))
  var is_asking = false
  var is_answering = false
  var is_linking = false

  <section class="stack">
    <header class="row">
      <hgroup>
        <h2>"Draft"</h2>
        <p>"Readers see none of this until you publish it. After that, it can't be reworded."</p>
      </hgroup>
      <div class="row end">
        <button on.click={@is_asking = true}><Icon name={icons.plus}/>"Add a question"</button>
        if not serial.plot.open_questions().is_empty() {
          <button disabled={drafted.new_answer is not none} on.click={@is_answering = true}>
            <Icon name={icons.list_plus}/>
            "Add a new answer"
          </button>
        }
        <button disabled={@whole.open_questions().size < 2} on.click={@is_linking = true}>
          <Icon name={icons.link}/>
          "Add a link"
        </button>
      </div>
    </header>
    if drafted.is_empty() {
      <p class="empty">"What do you want your readers to wonder about?"</p>
    }
    <div class="questions">
      if drafted.new_answer is some(new) {
        <DraftAnswer
          key={new.answer.id}
          id={serial.id}
          whole={@whole}
          new={new}
          figures={@figures}
        />
      }
      for question in drafted.questions {
        <DraftQuestion id={serial.id} question={question} figures={@figures}/>
      }
    </div>
    if not drafted.links.is_empty() {
      <DraftLinks id={serial.id} whole={@whole} links={drafted.links}/>
    }
    if not drafted.is_empty() {
      <PublishButton
        serial={serial}
        drafted={drafted}
        shifts={publishing.shifts(serial.plot, @whole, promised)}
      />
    }
    if @is_linking {
      <NewLinkDialog
        id={serial.id}
        questions={@whole.open_questions()}
        on.close={@is_linking = false}
      />
    }
    if @is_answering {
      <NewAnswerDialog
        id={serial.id}
        questions={serial.plot.open_questions()}
        on.close={@is_answering = false}
      />
    }
    if @is_asking {
      <NewQuestionDialog id={serial.id} on.close={@is_asking = false}/>
    }
  </section>
}

// The chances are those that it would open at.
view DraftQuestion(id: Text, question: Question, figures: Figures) {
  live text = question.wording.text
  live decision = calls.deciding_on(question)
  var is_rewording = false

  <article class="card question">
    <header>
      <h3>{@text}</h3>
      <button class="ghost icon" aria-label="Edit {@text}" on.click={@is_rewording = true}>
        <Icon name={icons.pencil}/>
      </button>
      <button
        class="ghost icon"
        aria-label="Remove {@text}"
        on.click={
          if await confirm_removing(@text) {
            await Server.drafting.remove_question(id, @decision.seen)
          }
        }
      >
        <Icon name={icons.trash_2}/>
      </button>
    </header>
    <ul class="answers">
      for answer in question.wording.answers {
        <li><ChanceBar text={answer.text} figure={figures.of(question.pick(answer))}/></li>
      }
    </ul>
    if @is_rewording {
      <RewordDialog id={id} question={question} on.close={@is_rewording = false}/>
    }
  </article>
}

view DraftAnswer(id: Text, whole: Plot, new: NewAnswer, figures: Figures) {
  live text = new.answer.text
  live decision = calls.deciding_on(new)
  var is_rewording = false

  <article class="card question new-answer">
    <header>
      <h3>{whole.question_text(new.pick())}</h3>
      <button class="ghost icon" aria-label="Edit {@text}" on.click={@is_rewording = true}>
        <Icon name={icons.pencil}/>
      </button>
      <button
        class="ghost icon"
        aria-label="Remove {@text}"
        on.click={
          if await confirm_removing(@text) {
            await Server.drafting.remove_answer(id, @decision.seen)
          }
        }
      >
        <Icon name={icons.trash_2}/>
      </button>
    </header>
    <ChanceBar text={@text} figure={figures.of(new.pick())}>
      <span class="badge primary">"New answer "</span>
    </ChanceBar>
    if @is_rewording {
      <RewordAnswerDialog id={id} answer={new.answer} on.close={@is_rewording = false}/>
    }
  </article>
}

fn confirm_removing(text: Text) -> Bool {
  detail = "Any links that mention it will go too."
  await dialog.confirm("Remove “{text}”", detail: detail, accept: "Remove", is_destructive: true)
}

view DraftLinks(id: Text, whole: Plot, links: List<Link>) {
  <h3>"Marked as impossible"</h3>
  <ul class="list links">
    for i, link in links {
      <li>
        <LinkText plot={whole} link={link}/>
        <button
          class="ghost icon"
          aria-label="Remove link {i + 1}"
          on.click={await Server.drafting.remove_link(id, link.id)}
        >
          <Icon name={icons.trash_2}/>
        </button>
      </li>
    }
  </ul>
}

view Shifts(plot: Plot, shifts: List<Shift>) {
  <h3>"Publishing will move these odds"</h3>
  <ul class="list shifts">
    for shift in shifts {
      <li>
        <PickText plot={plot} pick={shift.pick}/> <span class="number">
          " {shift.was} → {shift.now}"
        </span>
      </li>
    }
  </ul>
}

view PublishButton(serial: Listing, drafted: Additions, shifts: List<Shift>) {
  live problem = publishing.draft_problem(serial.plot, drafted)
  live decision = calls.deciding_on(drafted)

  if @problem is some(problem) {
    <p class="alert warning" role="status">{problem}</p>
  } else if not shifts.is_empty() {
    <Shifts plot={serial.plot} shifts={shifts}/>
  }
  <div class="row">
    <button
      class="primary"
      disabled={@problem is not none}
      on.click={
        shown = shifts
        moves = shown.map(it => "{serial.plot.quoted(it.pick)} from {it.was} to {it.now}")
        detail = "Readers will see it at once, and it can't be reworded or taken back."
          + listed("These odds will move:", moves)
        if await dialog.confirm("Publish the draft?", detail: detail, accept: "Publish") {
          await Server.drafting.publish(serial.id, @decision.seen, shown)
          toasts.show("The draft has been published.", kind: :success)
        }
      }
    >
      "Publish the draft"
    </button>
  </div>
}
