// How the teams did on one tray.
import extra/data_table
import ../../src/standings { Standing }
import ../../src/trays { ShownTray }
import ./words

pub view StandingsTable(tray: ShownTray, standings: List<Standing>) {
  live columns = [
    data_table.column("place", "Place", sortable: false, width: 64),
    data_table.column("team_name", "Team", sortable: false, cell_class: "wrap"),
    data_table.column("weighings", "Weighings", sortable: false),
  ]
  live table = data_table.table(standings, it => it.team_id, @columns)

  <section>
    <header>
      <h2>
        if tray.is_open { "Standings so far" } else { "Final standings" }
      </h2>
      if tray.is_open {
        <p class="muted">"Other teams' weighings show when the tray closes."</p>
      } else {
        <a class="button" href="/trays/{tray.id}/par">"See a perfect game"</a>
      }
    </header>
    if not tray.is_open and not standings.is_empty() {
      <p class="muted">"Choose a team to see what each of its weighings ruled out."</p>
    }
    <data_table.Table
      table={@table}
      label="Standings"
      empty="No team played this tray."
      cards={false}
    >
      view cell(standing, field) { <Cell tray={tray} standing={standing} field={field}/> }
    </data_table.Table>
    if @table.page_count > 1 { <data_table.Footer table={@table}/> }
  </section>
}

view Cell(tray: ShownTray, standing: Standing, field: Str) {
  match field {
    "place" => <RankBadge place={standing.place}/>
    "team_name" => {
      <strong class.mine={standing.is_mine}>
        if tray.is_open {
          {standing.team_name}
        } else {
          <a
            href="/trays/{tray.id}/teams/{standing.team_id}"
            aria-label="Review {standing.team_name}"
          >
            {standing.team_name}
          </a>
        }
      </strong>
      <small class="muted">{words.name_list(standing.players)}</small>
    }
    else => {
      <b class="score">"{standing.weighings}"</b>
      <small class="muted against-par">
        if standing.place is none {
          "unsolved"
        } else {
          {words.against_par(standing.weighings - tray.par)}
        }
      </small>
    }
  }
}

pub view RankBadge(place: Int?) {
  <span class="place" class.first={place == 1}>
    if place is some(number) { "{number}" } else { "–" }
  </span>
}
