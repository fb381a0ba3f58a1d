// The forms that add a question to the draft, and reword one.
import editing { Draft }
import icons { Icon }
import widgets/dialog
import ../../share/plot { Question, Wording, max_answers }
import ./layout { Field, FormButtons }
import ../../src/drafting

pub view NewQuestionDialog(id: Text, on.close) {
  var wording = Draft<Wording>.blank().preset((edit new) => {
    for answer_id in 1..=2 { new.answers.add().id.set(answer_id) }
  })

  <dialog.AlertDialog aria-label="New question" on.close={on.close()}>
    <h2>"New question"</h2>
    <form
      edits={edit @wording}
      key={id}
      on.submit={
        await Server.drafting.add_question(id, form)
        await on.close()
      }
    >
      <WordingFields wording={edit @wording}/>
      <FormButtons action="Add to the draft" on.cancel={on.close()}/>
    </form>
  </dialog.AlertDialog>
}

pub view RewordDialog(id: Text, question: Question, on.close) {
  var wording = Draft.of(question.wording)

  <dialog.AlertDialog aria-label="Edit the question" on.close={on.close()}>
    <h2>"Edit the question"</h2>
    <form
      edits={edit @wording}
      key={question.id}
      on.submit={
        await Server.drafting.reword_question(id, question.id, form)
        await on.close()
      }
    >
      <WordingFields wording={edit @wording}/>
      <FormButtons action="Save" on.cancel={on.close()}/>
    </form>
  </dialog.AlertDialog>
}

view WordingFields(edit wording: Draft<Wording>) {
  <Field label="Question" value={edit @wording.text} placeholder="Who sent the letter?" autofocus/>
  <fieldset class="stack">
    <legend>"Answers"</legend>
    for i, answer in @wording.answers {
      <div class="answer-field">
        <div><input aria-label="Answer {i + 1}" value={edit @wording.answers[i].text}/></div>
        <button
          type="button"
          class="ghost icon"
          aria-label="Remove answer {i + 1}"
          disabled={@wording.answers.size <= 2}
          on.click={_ = @wording.answers.remove(i)}
        >
          <Icon name={icons.x}/>
        </button>
      </div>
    }
    <small class="muted">
      "Just one will be right. If the story might surprise you, offer “Someone else”."
    </small>
    if @wording.answers.size < max_answers {
      // A removed answer's id isn't used again, or its links would pass to the new one.
      <button
        type="button"
        class="small"
        on.click={@wording.answers.add().id.set(Random.below(1 << 50))}
      >
        "Add an answer"
      </button>
    }
  </fieldset>
}
