// How the teams did on one tray.
import locale
import extra/data_table
import ../../src/standings { Standing }
import ../../src/trays { ShownTray }
import ./words

pub view StandingsTable(tray: ShownTray, standings: List<Standing>) {
  live columns = [
    data_table.column("place", "Place", width: 90, cell_class: "card-top"),
    data_table.column("team_name", "Team", cell_class: "card-top wrap"),
    data_table.column("weighings", "Weighings", sortable: false),
    data_table.actions_column("Review", width: 100),
  ]
  live table = data_table.table(standings, it => it.team_id, @columns)

  <section>
    <header>
      <h2>
        if tray.is_open { "Standings so far" } else { "Final standings" }
      </h2>
      if tray.is_open {
        <p class="muted">"Other teams' weighings show when the tray closes."</p>
      } else {
        <a class="button" href="/trays/{tray.id}/par">"See a perfect game"</a>
      }
    </header>
    <data_table.Table
      table={@table}
      label="Standings"
      empty="No team played this tray."
      cards={false}
    >
      view cell(standing, field) { <Cell tray={tray} standing={standing} field={field}/> }
    </data_table.Table>
    if @table.page_count > 1 { <data_table.Footer table={@table}/> }
  </section>
}

view Cell(tray: ShownTray, standing: Standing, field: Str) {
  match field {
    "place" => <Place place={standing.place}/>
    "team_name" => {
      <strong class.mine={standing.is_mine}>{standing.team_name}</strong>
      <small class="players muted">{locale.list(standing.players)}</small>
    }
    "weighings" => {
      over_par = words.against_par(standing.weighings - tray.par)
      <span class="score">
        "{standing.weighings}, {if standing.place is none { "unsolved" } else { over_par }}"
      </span>
    }
    else => if not tray.is_open {
      <a href="/trays/{tray.id}/teams/{standing.team_id}" aria-label="Review {standing.team_name}">
        "Review"
      </a>
    }
  }
}

pub view Place(place: Int?) {
  <span class="place" class.first={place == 1}>
    if place is some(number) { "{number}" } else { "–" }
  </span>
}
