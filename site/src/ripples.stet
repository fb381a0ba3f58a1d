// How a guess would move the odds on the other questions.
import ../../share/figures { Figures }
import ../../share/odds { Odds, Promised }
import ../../share/percentage { Figure }
import ../../share/plot { Pick, Plot }
import ./plot_views { PickText }

const most_shown = 5

// `is_required` says that the guess can't be right unless this answer is too.
data Ripple { key pick: Pick, was: Figure, now: Figure, is_required: Bool }

pub view Ripples(
  plot: Plot,
  promised: Promised,
  odds: Odds,
  figures: Figures,
  pick: Pick,
  payout: Int,
) {
  live after = Figures(plot, Odds(plot, promising(promised, pick, payout)))
  live moved = ripples(plot, pick, odds, figures, @after)

  if not @moved.is_empty() {
    <h3>"Your guess would move the odds"</h3>
    <ul class="ripples">
      for ripple in @moved[..min(@moved.size, most_shown)] {
        <li>
          <PickText plot={plot} pick={ripple.pick}/>
          <div class="shift">
            if ripple.is_required { <span class="badge">"Must be true too"</span> }
            <span
              class="move number"
              class.success={ripple.now.percent() > ripple.was.percent()}
              class.danger={ripple.now.percent() < ripple.was.percent()}
            >
              "{ripple.was.text()} → {ripple.now.text()}"
            </span>
          </div>
        </li>
      }
    </ul>
    if @moved.size > most_shown {
      <small class="muted">
        "And {(@moved.size - most_shown).with_noun("other answer", "other answers")}."
      </small>
    }
  }
}

// The guess's own answer comes first, then those that it requires, and then the largest shifts.
fn ripples(plot: Plot, backed: Pick, odds: Odds, before: Figures, after: Figures) -> List<Ripple> {
  var found = List<Ripple>()
  for pick in plot.open_questions().flat_map(question => question.picks()) {
    if pick.question == backed.question and pick != backed { continue }
    (was, now) = (before.of(pick), after.of(pick))
    if was.text() == now.text() { continue }
    found.push(Ripple { pick, was, now, is_required: pick != backed and odds.forces(backed, pick) })
  }

  found.sorted_by(
    it => (it.pick != backed, not it.is_required, -(it.now.price - it.was.price).abs())
  )
}

fn promising(take promised: Promised, pick: Pick, payout: Int) -> Promised {
  promised.get_or_insert(pick, 0) += payout
  promised
}
