// The dialog in which a reader backs an answer.
import calls
import widgets/dialog
import widgets/toasts
import ../../share/bets { Stake, min_stake }
import ../../share/figures { Figures }
import ../../share/odds { Odds, Price, Promised }
import ../../share/plot { Pick }
import ../../src/guessing
import ../../src/serials { Listing }
import ./chance_bar { ChanceBar }
import ./ripples { Ripples }

const usual_stakes = [25, 50, 100, 250]

pub view GuessSlip(
  serial: Listing,
  promised: Promised,
  odds: Odds,
  figures: Figures,
  pick: Pick,
  on.close,
) {
  live points = serial.points else 0
  live price = odds.price(pick)

  // These have to outlast the form, which goes while there's an obstacle.
  live decision = calls.deciding_on(@price)
  var typed: Int? = @points.clamp(min_stake, 50)

  action place(stake: Stake) {
    skip if running

    bet = await Server.guessing.place(serial.id, pick, @decision.seen, stake)
    toasts.show(
      "You'll get {bet.payout.with_commas()} points back if you're right.",
      kind: :success,
    )
    await on.close()
  }

  <dialog.Dialog class="slip stack" aria-label="Back an answer" on.close={on.close()}>
    <h2>{serial.plot.question_text(pick)}</h2>
    <ChanceBar text={serial.plot.answer_text(pick)} figure={figures.of(pick)}/>
    if obstacle(serial, pick, @price) is some(reason) {
      <p class="alert warning" role="status">{reason}</p>
      <button on.click={on.close()}>"Back to the odds"</button>
    } else {
      <form on.submit={place(form)}>
        <div class="stake-field">
          <label>
            "Your stake"
            <input
              name="stake"
              inputmode="numeric"
              value={edit @typed}
              data-never-store=""
              autofocus
            />
          </label>
        </div>
        <UsualStakes points={@points} on.choose={@typed = value}/>
        if @typed is some(stake) and min_stake <= stake <= @points {
          payout = bets.payout(@price, stake)
          <Terms stake={stake} payout={payout}/>
          <Ripples
            plot={serial.plot}
            promised={promised}
            odds={odds}
            figures={figures}
            pick={pick}
            payout={payout}
          />
        }
        <footer>
          <button type="button" on.click={on.close()}>"Cancel"</button>
          <button class="primary">"Back it"</button>
        </footer>
      </form>
    }
  </dialog.Dialog>
}

// A chapter may appear while the slip is open.
fn obstacle(serial: Listing, pick: Pick, price: Price) -> Text? {
  if serial.plot.outcome(pick.question) is not :open { return "This question is no longer open." }
  if serial.is_closed { return "Guessing has just closed." }
  if price == 0 { return "This answer has been ruled out." }
  if (serial.points else 0) < min_stake {
    return "You need {min_stake} points to guess. You'll get {bets.points_per_chapter} more with the next chapter."
  }

  none
}

view UsualStakes(points: Int, on.choose: Int) {
  <div class="row stakes">
    for usual in usual_stakes if usual < points {
      <button type="button" class="small" on.click={on.choose(usual)}>"{usual}"</button>
    }
    <button type="button" class="small" on.click={on.choose(points)}>
      "All {points.with_commas()}"
    </button>
  </div>
}

view Terms(stake: Stake, payout: Int) {
  <dl class="terms">
    <div>
      <dt>"If you're right, you get back"</dt><dd>{payout.with_commas()}</dd>
    </div>
    <div>
      <dt>"That's a gain of"</dt><dd class="success">{(payout - stake).with_commas()}</dd>
    </div>
  </dl>
}
