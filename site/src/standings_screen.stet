// Who has read the story best.
import avatar { Avatar }
import extra/data_table
import ../../src/serials
import ../../src/standings
import ./layout { Shell }
import ./points { Signed }
import ./serial_header { SerialHeader }

view StandingsScreen(id: Text) at "/serials/{id}/standings" in Shell {
  live serial = await Server.serials.one(id)
  live rows = await Server.standings.list(id)
  live columns = [
    data_table.column("rank", "Place"),
    data_table.column("name", "Reader"),
    data_table.column("right", "Right guesses"),
    data_table.column("winnings", "Winnings"),
  ]
  live table = data_table.table(@rows, row => row.id, @columns, default_sort: "rank")

  <SerialHeader serial={@serial} current={:standings}/>
  if @rows.is_empty() {
    <p class="empty">"The standings begin when a chapter settles someone's guess."</p>
  } else {
    <div class="stack standings">
      <p class="summary">
        if @rows.first_where(row => row.is_me) is some(me) {
          <strong>"You're in place {me.rank} of {@rows.size}. "</strong>
        }
        <span class="muted">
          "Winnings are what came back from settled guesses, less their stakes."
        </span>
      </p>
      <data_table.Table table={@table} label="Standings" cards={false}>
        view cell(row, field) {
          match field {
            "rank" => <span class="place" class.first={row.rank == 1}>"{row.rank}"</span>
            "name" => {
              <span class="reader">
                <Avatar name={row.name} class="wide-only"/>
                <span class="name">{row.name}</span>
                if row.is_me { <span class="badge primary">"You"</span> }
              </span>
            }
            "right" => <span class="right">"{row.right} of {row.settled}"</span>
            else => <Signed points={row.winnings}/>
          }
        }
      </data_table.Table>
      if @table.page_count > 1 { <data_table.Footer table={@table}/> }
    </div>
  }
}
