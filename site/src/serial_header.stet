// The top of each of a serial's screens.
import ../../src/serials { Listing }

pub table Section | title: Str {
  odds            | "Odds"
  chapters        | "Chapters"
  desk            | "Editor's desk"
}

pub view SerialHeader(serial: Listing, current: Section) {
  <title>"{current.title} · {serial.cover.title}"</title>
  <header class="masthead">
    <hgroup><h1>{serial.cover.title}</h1> <p>{serial.cover.blurb}</p></hgroup>
    if serial.points is some(points) {
      <p class="purse"><strong>{points.with_commas()}</strong> " points to spend"</p>
    }
  </header>
  <nav class="sections" aria-label="This serial">
    for section in Section.all if is_offered(serial, section) {
      <a href={address(serial.id, section)} aria-current={if section == current { "page" }}>
        {section.title}
      </a>
    }
  </nav>
}

fn is_offered(serial: Listing, section: Section) -> Bool {
  match section {
    :desk => serial.may_edit
    else => true
  }
}

fn address(id: Str, section: Section) -> Href {
  if section is :odds { "/serials/{id}" } else { "/serials/{id}/{section.name}" }
}
