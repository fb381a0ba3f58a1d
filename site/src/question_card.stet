// An open question on the board.
import ../../share/bets { Bet }
import ../../share/figures { Figures }
import ../../share/odds { certain }
import ../../share/plot { Pick, Question }
import ../../src/serials { Listing }
import ./chance_bar { ChanceBar }

// `bets` are the reader's own.
pub view QuestionCard(
  serial: Listing,
  question: Question,
  figures: Figures,
  bets: List<Bet>,
  on.back: Pick,
) {
  <article class="card question">
    <header><h3>{question.wording.text}</h3></header>
    <ul class="answers">
      for answer in question.wording.answers {
        pick = question.pick(answer)
        figure = figures.of(pick)
        price = figure.price
        <li>
          <div class="offer">
            <ChanceBar text={answer.text} figure={figure}>
              if is_new(serial, pick) { <span class="badge primary">"New "</span> }
            </ChanceBar>
            if serial.points is not none and not serial.is_closed {
              <button
                class="small"
                aria-label="Guess {answer.text}, for “{question.wording.text}”"
                disabled={price == 0 or price == certain}
                on.click={on.back(pick)}
              >
                "Guess"
              </button>
            }
          </div>
          if question.cleared.has(answer.id)
              and serial.chapters.last_where(it => it.clearings.cleared.has(pick))
                is some(chapter) {
            <small class="cleared muted">"Cleared in “{chapter.title}”"</small>
          }
          <Holding bets={bets.filter(bet => bet.pick == pick)} is_ruled_out={price == 0}/>
        </li>
      }
    </ul>
  </article>
}

fn is_new(serial: Listing, pick: Pick) -> Bool {
  serial.plot.new_answers.any(it => it.pick == pick and it.chapter_count == serial.chapters.size)
}

view Holding(bets: List<Bet>, is_ruled_out: Bool) {
  live staked = bets.sum(bet => bet.stake).with_commas()
  live payout = bets.sum(bet => bet.payout).with_commas()

  if not bets.is_empty() {
    <small class="holding">
      if is_ruled_out {
        "You staked {@staked}, but it's been ruled out."
      } else {
        "You staked {@staked} to get back {@payout}."
      }
    </small>
  }
}
