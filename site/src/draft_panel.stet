// The questions and links that an editor hasn't published yet.
import calls
import icons { Icon }
import widgets/dialog
import ../../share/plot { Plot, Question }
import ../../src/serials { Listing }
import ./question_forms { NewQuestionDialog, RewordDialog }
import ../../src/drafting

pub view DraftPanel(serial: Listing, drafted: Plot) {
  var is_asking = false

  <section class="stack">
    <header class="row">
      <hgroup>
        <h2>"Draft"</h2>
        <p>"Readers see none of this until you publish it. After that, it can't be reworded."</p>
      </hgroup>
      <div class="row end">
        <button on.click={@is_asking = true}><Icon name={icons.plus}/>"Add a question"</button>
      </div>
    </header>
    if drafted.questions.is_empty() {
      <p class="empty">"What do you want your readers to wonder about?"</p>
    }
    <div class="questions">
      for question in drafted.questions { <DraftQuestion id={serial.id} question={question}/> }
    </div>
    if @is_asking {
      <NewQuestionDialog id={serial.id} on.close={@is_asking = false}/>
    }
  </section>
}

view DraftQuestion(id: Text, question: Question) {
  live text = question.wording.text
  live decision = calls.deciding_on(question)
  var is_rewording = false

  <article class="card question">
    <header>
      <h3>{@text}</h3>
      <button class="ghost icon" aria-label="Edit {@text}" on.click={@is_rewording = true}>
        <Icon name={icons.pencil}/>
      </button>
      <button
        class="ghost icon"
        aria-label="Remove {@text}"
        on.click={
          detail = "Any links that mention it will go too."
          if await dialog.confirm(
            "Remove “{@text}”",
            detail: detail,
            accept: "Remove",
            is_destructive: true,
          ) {
            await Server.drafting.remove_question(id, @decision.seen)
          }
        }
      >
        <Icon name={icons.trash_2}/>
      </button>
    </header>
    <ul class="answers">
      for answer in question.wording.answers { <li>{answer.text}</li> }
    </ul>
    if @is_rewording {
      <RewordDialog id={id} question={question} on.close={@is_rewording = false}/>
    }
  </article>
}
