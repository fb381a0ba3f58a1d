// The forms that draft a new answer to a published question, and reword it.
import editing { Draft }
import widgets/dialog
import ../../share/plot { Answer, Question }
import ../../src/drafting
import ./layout { Field, FormButtons }

pub view NewAnswerDialog(id: Text, questions: List<Question>, on.close) {
  <dialog.AlertDialog aria-label="New answer" on.close={on.close()}>
    <h2>"New answer"</h2>
    <p class="muted">
      "It will open at an even share. Guesses that have been made will lose if it's right."
    </p>
    <form
      on.submit={
        await Server.drafting.add_answer(id, form)
        form.reset()
        await on.close()
      }
    >
      <label>
        "Question"
        <select name="question_id" required>
          <option value="">"Choose one"</option>
          for question in questions {
            <option value="{question.id}">{question.wording.text}</option>
          }
        </select>
      </label>
      <Field label="Answer" name="text" placeholder="The stranger at the inn" required/>
      <FormButtons action="Add to the draft" on.cancel={on.close()}/>
    </form>
  </dialog.AlertDialog>
}

pub view RewordAnswerDialog(id: Text, answer: Answer, on.close) {
  var text = Draft.of(answer.text)

  <dialog.AlertDialog aria-label="Edit the answer" on.close={on.close()}>
    <h2>"Edit the answer"</h2>
    <form
      edits={edit @text}
      key={answer.id}
      on.submit={
        await Server.drafting.reword_answer(id, answer.id, form)
        await on.close()
      }
    >
      <Field label="Answer" value={edit @text} autofocus/>
      <FormButtons action="Save" on.cancel={on.close()}/>
    </form>
  </dialog.AlertDialog>
}
