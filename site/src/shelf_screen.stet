// The first screen, which lists the serials.
import icons { Icon }
import locale
import router
import widgets/dialog
import ../../src/account
import ../../src/serials { Listing }
import ./layout { Field, FormButtons, Shell }

view ShelfScreen() at "/" in Shell {
  live shelf = await Server.serials.shelf()
  live is_editor = await Server.account.is_staff()
  var is_starting = false

  <title>"Serials"</title>
  <header>
    <hgroup><h1>"Serials"</h1> <p>"Pick a story, and say what happens next."</p></hgroup>
    if @is_editor {
      <button
        on.click={
          id = await Server.serials.start_example()
          router.push("/serials/{id}/desk")
        }
      >
        "Start from an example"
      </button>
      <button class="primary" on.click={@is_starting = true}>
        <Icon name={icons.plus}/>
        "New serial"
      </button>
    }
  </header>
  if @shelf.is_empty() {
    <p class="empty">
      if @is_editor {
        "The shelf is empty. Start a serial, and ask your readers what they think will happen."
      } else {
        "No serial has opened yet. It will be here as soon as its editor asks the first questions."
      }
    </p>
  }
  <ul class="shelf">
    for serial in @shelf { <SerialCard serial={serial}/> }
  </ul>
  if @is_starting { <NewSerialDialog on.close={@is_starting = false}/> }
}

view SerialCard(serial: Listing) {
  live is_draft = serial.plot.is_empty()
  live address: Href = if @is_draft and serial.may_edit {
    "/serials/{serial.id}/desk"
  } else {
    "/serials/{serial.id}"
  }

  <li class="card serial-card">
    <h2><a href={@address}>{serial.cover.title}</a></h2>
    <p class="blurb">{serial.cover.blurb}</p>
    <div class="row">
      if @is_draft {
        <span class="badge">"Not published"</span>
      } else {
        <span class="badge primary">
          {serial.plot.open_questions().size.with_noun("open question", "open questions")}
        </span>
      }
      <small class="muted">"Edited by {locale.list(serial.editors)}"</small>
    </div>
  </li>
}

view NewSerialDialog(on.close) {
  <dialog.AlertDialog aria-label="Start a serial" on.close={on.close()}>
    <h2>"Start a serial"</h2>
    <form
      on.submit={
        id = await Server.serials.start(form)
        router.push("/serials/{id}/desk")
      }
    >
      <Field label="Title" name="title" required autofocus/>
      <label>"What it's about" <textarea name="blurb" rows="3"></textarea></label>
      <FormButtons action="Start the serial" on.cancel={on.close()}/>
    </form>
  </dialog.AlertDialog>
}
