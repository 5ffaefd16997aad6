// How one team has been doing.
import extra/data_table
import ../../src/results { ResultRow }
import ./layout { Shell }
import ./standings_table { RankBadge }
import ./words

view TeamScreen(id: Text) at "/teams/{id}" in Shell {
  live team = await Server.results.of_team(id)

  <title>{@team.team_name}</title>
  <hgroup>
    <h1>{@team.team_name}</h1>
    if not @team.latest.is_empty() {
      <p>"Solved {@team.solved.with_noun("tray", "trays")}, {@team.on_par} on par"</p>
    }
  </hgroup>
  if @team.latest.is_empty() {
    <p class="empty">"No results yet."</p>
  } else {
    <ResultsTable rows={@team.latest}/>
  }

  // This is always there, or it would tell that a win is being kept back.
  <p class="muted">"A tray that's still open shows here only if you've solved it yourself."</p>
}

view ResultsTable(rows: List<ResultRow>) {
  live columns = [
    data_table.column("title", "Tray", sortable: false, cell_class: "wrap"),
    data_table.column("weighings", "Result", sortable: false),
    data_table.column("place", "Place", sortable: false),
  ]
  live table = data_table.table(rows, it => it.tray_id, @columns)

  <data_table.Table table={@table} label="Latest results" cards={false}>
    view cell(row, field) {
      match field {
        "title" => <a href="/trays/{row.tray_id}">{row.title}</a>
        "weighings" => {
          <b class="score">{words.weighings(row.weighings)}</b>
          <small class="muted against-par">{words.against_par(row.over_par)}</small>
        }
        else => {
          <RankBadge place={row.place}/>
          if row.is_open { <small class="muted">" so far"</small> }
        }
      }
    }
  </data_table.Table>
}
