// The teams' results over the latest closed trays.
import extra/data_table
import ../../src/league { LeagueRow }
import ./layout { Shell }
import ./standings_table { RankBadge }

view LeagueScreen() at "/league" in Shell {
  live latest = await Server.league.latest()

  <title>"League"</title>
  <hgroup>
    <h1>"League"</h1>
    <p>
      "Over the last ten trays to close: the most solved, and then the fewest weighings over par."
    </p>
  </hgroup>
  if @latest.is_empty() {
    <p class="empty">"The league begins when a tray that someone has played closes."</p>
  } else {
    <LeagueTable rows={@latest}/>
  }
}

view LeagueTable(rows: List<LeagueRow>) {
  live columns = [
    data_table.column("place", "Place", sortable: false, width: 64),
    data_table.column("team_name", "Team", cell_class: "wrap"),
    data_table.column("record.solved", "Solved"),
    data_table.column("record.over_par", "Over par"),
  ]
  live table = data_table.table(rows, it => it.team_id, @columns)

  <data_table.Table table={@table} label="League" cards={false}>
    view cell(row, field) {
      match field {
        "place" => <RankBadge place={row.place}/>
        "team_name" => <strong class.mine={row.is_mine}>
          <a href="/teams/{row.team_id}">{row.team_name}</a>
        </strong>
        "record.solved" => "{row.record.solved} of {row.record.played}"
        else => "{@table.cell_text(row, field)}"
      }
    }
  </data_table.Table>
  if @table.page_count > 1 { <data_table.Footer table={@table}/> }
}
