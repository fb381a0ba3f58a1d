// Where an editor runs their serial.
import router
import widgets/dialog
import ./chapter_panel { ChapterPanel }
import ./closing_panel { ClosingPanel }
import ./draft_panel { DraftPanel }
import ./layout { Shell }
import ./serial_header { SerialHeader }
import ../../src/guessing
import ../../src/serials
import ../../src/drafting

view DeskScreen(id: Text) at "/serials/{id}/desk" in Shell {
  live serial = await Server.serials.one(id)
  live drafted = await Server.drafting.draft(id)
  live promised = await Server.guessing.promised(id)

  <SerialHeader serial={@serial} current={:desk}/>
  if not @serial.plot.is_empty() {
    <div class="desk"><ChapterPanel serial={@serial}/> <ClosingPanel serial={@serial}/></div>
  }
  <DraftPanel serial={@serial} drafted={@drafted} promised={@promised}/>
  if @promised.is_empty() { <DeleteButton id={id}/> }
}

view DeleteButton(id: Text) {
  <p class="muted deleting">
    "Nobody has guessed yet, so you can still "
    <button
      class="link"
      on.click={
        detail = "Its questions, links and chapters will be gone for good."
        if await dialog.confirm(
          "Delete this serial?",
          detail: detail,
          accept: "Delete",
          is_destructive: true,
        ) {
          await Server.serials.delete(id)
          router.replace("/")
        }
      }
    >
      "delete this serial"
    </button>
    "."
  </p>
}
