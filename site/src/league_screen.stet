// The table of wins and points.
import extra/data_table
import ../../src/league
import ./layout { Shell }
import ./wording

view LeagueScreen() at "/league" in Shell {
  live standings = await Server.league.standings()
  live columns = [
    data_table.column("name", "Player", cell_class: "wrap"),
    data_table.column("wins", "Wins"),
    data_table.column("played", "Games"),
    data_table.column("points", "Points"),
    data_table.column("best_points", "Best slice"),
  ]
  live table = data_table.table(@standings, standing => standing.id, @columns)

  <title>"League"</title>
  <main class="flow league">
    <hgroup>
      <h1>"League"</h1><p>"You and your friends, over every game that you've finished."</p>
    </hgroup>
    <data_table.Table
      table={@table}
      label="League"
      empty="Fill a tray, and its players will appear here."
    >
      view cell(standing, field) {
        match field {
          "best_points" if standing.best_points == 0 => <span class="muted">"None yet"</span>
          "best_points" => <span>
            <span class="slice">{standing.best_slice}</span>
            " {wording.points(standing.best_points)}"
          </span>
          else => "{@table.cell_text(standing, field)}"
        }
      }
    </data_table.Table>
    if @table.page_count > 1 { <data_table.Footer table={@table}/> }
  </main>
}
