// The form that marks a combination of answers as impossible.
import widgets/dialog
import ../../share/plot { Pick, Question, Reason }
import ../../src/drafting
import ./layout { Field, FormButtons }

pub view NewLinkDialog(id: Text, questions: List<Question>, on.close) {
  var picks = List<Pick>()

  fn choose(chosen: Pick, is_chosen: Bool) {
    @picks.retain(pick => pick.question != chosen.question)
    if is_chosen { @picks.push(chosen) }
  }

  action add(reason: Reason) {
    skip if running

    await Server.drafting.add_link(id, @picks, reason)
    await on.close()
  }

  <dialog.AlertDialog class="link-dialog" aria-label="New link" on.close={on.close()}>
    <h2>"What can't happen together?"</h2>
    <p class="muted">"Choose answers to two or more questions. No ending will have all of them."</p>
    <form on.submit={add(form)}>
      for question in questions {
        <fieldset>
          <legend>{question.wording.text}</legend>
          for answer in question.wording.answers {
            pick = question.pick(answer)
            <button
              type="button"
              class="small"
              aria-label="{question.wording.text} {answer.text}"
              aria-pressed={@picks.has(pick)}
              on.click={choose(pick, not @picks.has(pick))}
            >
              {answer.text}
            </button>
          }
        </fieldset>
      }
      <Field label="Why not? Readers will see this." name="reason" placeholder="Optional"/>
      <FormButtons action="Mark as impossible" on.cancel={on.close()}/>
    </form>
  </dialog.AlertDialog>
}
