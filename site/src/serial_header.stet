// The top of each of a serial's screens.
import icons { Icon }
import locale
import router
import widgets/dialog
import ../../src/serials { Listing }
import ./cover_form { CoverDialog }

pub table Section | title: Str {
  odds            | "Odds"
  trends          | "Trends"
  guesses         | "Your guesses"
  standings       | "Standings"
  chapters        | "Chapters"
  desk            | "Editor's desk"
}

pub view SerialHeader(serial: Listing, current: Section) {
  var is_editing = false

  <title>"{current.title} · {serial.cover.title}"</title>
  <header class="masthead">
    <hgroup><h1>{serial.cover.title}</h1> <p>{serial.cover.blurb}</p></hgroup>
    if serial.points is some(points) {
      <p class="purse"><strong>{points.with_commas()}</strong> " points to spend"</p>
    }
    if current is :desk {
      <button class="ghost" on.click={@is_editing = true}>
        <Icon name={icons.pencil}/>"Edit the cover"
      </button>
    }
    if serial.may_take_on { <TakeOnButton id={serial.id}/> }
  </header>
  if @is_editing {
    <CoverDialog serial={serial} on.close={@is_editing = false}/>
  }
  <nav class="sections" aria-label="This serial">
    for section in Section.all if is_offered(serial, section) {
      <a href={address(serial.id, section)} aria-current={if section == current { "page" }}>
        {section.title}
      </a>
    }
  </nav>
  if serial.is_closed {
    <p class="alert warning" role="status">
      "Guessing is closed until the next chapter is posted."
    </p>
  } else if serial.closes_at is some(moment) {
    <Deadline key={moment} at={moment}/>
  }
}

view TakeOnButton(id: Text) {
  <button
    on.click={
      detail =
        "You'll see its draft and be able to settle its questions. You can never play it afterward."
      if await dialog.confirm(
        "Become one of this serial's editors?",
        detail: detail,
        accept: "Take it on",
      ) {
        await Server.serials.take_on(id)
        router.push("/serials/{id}/desk")
      }
    }
  >
    "Join as an editor"
  </button>
}

view Deadline(at: Moment) {
  // Nothing is saved when the time comes, so the page has to ask. It keeps asking until this view
  // goes, since the device's clock may be ahead of the server's.
  task notice_closing {
    loop {
      await sleep(max(min(at - Clock.now(), 1h), 3s))
      Server.refresh()
    }
  }

  <p class="deadline">
    <Icon name={icons.hourglass}/>
    "Guessing closes on {locale.date_time(at)}, before the next chapter comes out."
  </p>
}

fn is_offered(serial: Listing, section: Section) -> Bool {
  match section {
    :desk => serial.may_edit
    :guesses => serial.points is not none
    else => true
  }
}

fn address(id: Str, section: Section) -> Href {
  if section is :odds { "/serials/{id}" } else { "/serials/{id}/{section.name}" }
}
