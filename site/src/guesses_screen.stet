// A reader's own guesses, and how their points add up.
import fields
import locale
import extra/data_table
import ../../share/bets { Fate }
import ../../share/odds { Price }
import ../../share/percentage { percent_text }
import ../../share/plot { Pick, Plot }
import ../../share/strands { possible_answers }
import ../../src/guessing { Placed }
import ../../src/serials
import ./layout { Shell }
import ./points { Signed }
import ./serial_header { SerialHeader }

data Row {
  id: Text,
  at: Moment,
  question: Text,
  answer: Text,
  price: Price,
  stake: Int,
  payout: Int,
  fate: Fate,
  is_possible: Bool,
  winnings: Int,
}

Row is fields.Fields

fn Row.new(placed: Placed, plot: Plot, possible: [Pick]) -> Row {
  bet = placed.bet
  Row {
    id: placed.id,
    at: placed.at,
    question: plot.question_text(bet.pick),
    answer: plot.answer_text(bet.pick),
    price: bet.price,
    stake: bet.stake,
    payout: bet.payout,
    fate: bet.fate(plot),
    is_possible: possible.has(bet.pick),
    winnings: bet.winnings(plot),
  }
}

view GuessesScreen(id: Text) at "/serials/{id}/guesses" in Shell {
  live serial = await Server.serials.one(id)
  live mine = await Server.guessing.mine(id)
  live possible = possible_answers(@serial.plot)
  live rows = @mine.map(placed => Row(placed, @serial.plot, @possible))

  <SerialHeader serial={@serial} current={:guesses}/>
  if @rows.is_empty() {
    <p class="empty">
      "You haven't backed anything yet. " <a href="/serials/{id}">"See the odds"</a>
    </p>
  } else {
    <Totals rows={@rows} chapter_count={@serial.chapters.size}/>
    <GuessTable rows={@rows}/>
  }
}

view Totals(rows: List<Row>, chapter_count: Size) {
  live waiting = rows.filter(row => row.fate is :waiting)

  <dl class="stats">
    <div>
      <dt>"Free points so far"</dt> <dd>{bets.free_points(chapter_count).with_commas()}</dd>
    </div>
    <div><dt>"Winnings"</dt> <dd><Signed points={rows.sum(row => row.winnings)}/></dd></div>
    <div>
      <dt>"Staked on open questions"</dt> <dd>{@waiting.sum(row => row.stake).with_commas()}</dd>
    </div>
  </dl>
}

view GuessTable(rows: List<Row>) {
  live columns = [
    data_table.column("answer", "Guess", cell_class: "wrap"),
    data_table.column("at", "Made"),
    data_table.column("price", "Chance then"),
    data_table.column("stake", "Stake"),
    data_table.column("payout", "Pays if right"),
    data_table.column("winnings", "Result"),
  ]
  live table = data_table.table(rows, row => row.id, @columns)

  <data_table.Table table={@table} label="Your guesses">
    view cell(row, field) {
      match field {
        "answer" => <span class="guess">
          <small>"{row.question} "</small> <strong>{row.answer}</strong>
        </span>
        "at" => "{locale.moment_date(row.at)}"
        "price" => "{percent_text(row.price)}"
        "stake" => "{row.stake.with_commas()}"
        "payout" => "{row.payout.with_commas()}"
        else => match row.fate {
          :waiting if row.is_possible => <span class="badge">"Open"</span>
          :waiting => <span class="badge warning">"Ruled out"</span>
          :refunded => <span class="badge">"Refunded"</span>
          :won | :lost => <Signed points={row.winnings}/>
        }
      }
    }
  </data_table.Table>
  if @table.page_count > 1 { <data_table.Footer table={@table}/> }
}
