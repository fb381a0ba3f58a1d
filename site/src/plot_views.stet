// Parts of a plot that several screens show.
import ../../share/plot { Link, Pick, Plot }

// An answer such as "Yes" means nothing without its question.
pub view PickText(plot: Plot, pick: Pick) {
  <span class="pick">
    <small>
      "{plot.question_text(pick)} "
      if plot.outcome(pick.question) is :never_answered { "(never answered) " }
    </small>
    <strong>{plot.answer_text(pick)}</strong>
  </span>
}

pub view LinkText(plot: Plot, link: Link) {
  <div class="link-text">
    <div class="picks">
      for i, pick in link.picks key pick.question {
        <span>
          <em>
            if i > 0 { "with " }
          </em>
          <PickText plot={plot} pick={pick}/>
        </span>
      }
    </div>
    if not link.reason.is_blank() { <p>{link.reason}</p> }
  </div>
}
