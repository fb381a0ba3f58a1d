// The form that changes a serial's title and blurb.
import editing { Draft }
import widgets/dialog
import ../../src/serials { Listing }
import ./layout { Field, FormButtons }

pub view CoverDialog(serial: Listing, on.close) {
  var cover = Draft.of(serial.cover)

  <dialog.AlertDialog aria-label="Edit the cover" on.close={on.close()}>
    <h2>"Edit the cover"</h2>
    <form
      edits={edit @cover}
      key={serial.id}
      on.submit={
        await Server.serials.change_cover(serial.id, form)
        await on.close()
      }
    >
      <Field label="Title" value={edit @cover.title} required autofocus/>
      <label>"What it's about" <textarea rows="3" value={edit @cover.blurb}></textarea></label>
      <FormButtons action="Save" on.cancel={on.close()}/>
    </form>
  </dialog.AlertDialog>
}
