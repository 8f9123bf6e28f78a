// The list of a show's runs, and the replay of one.
import extra/data_table
import widgets/relative_time { RelativeTime }
import ../../src/history
import ../../src/shows
import ./directing { SolutionButton }
import ./replay { Replay }
import ./show_layout { ShowLayout }
import ./staging { Staging }

view RunsScreen(id: Text) at "/shows/{id}/runs" in ShowLayout {
  live summaries = await Server.history.list(id)
  live columns = [
    data_table.column("number", "Run"),
    data_table.column("hit", "Cues hit"),
    data_table.column("prompts", "Prompts"),
    data_table.column("ending", "Ending"),
    data_table.column("cast", "Cast"),
    data_table.column("started", "Started"),
  ]
  live table = data_table.table(@summaries, run => "{run.number}", @columns)

  if @summaries.is_empty() {
    <p class="empty">"Each run will be listed here, to replay beat by beat."</p>
  } else {
    <data_table.Table table={@table} label="Runs">
      view cell(run, field) {
        match field {
          "number" => <a class="row-link" href="/shows/{id}/runs/{run.number}">
            "Run {run.number}"
          </a>
          "hit" => "{run.hit} of {run.cues}"
          "prompts" => "{run.prompts}"
          "ending" => <span class="badge" class.success={run.ending is :perfect}>
            {run.ending.label}
          </span>
          "cast" => <div class="names">{run.cast}</div>
          else => <RelativeTime at={run.started} is_past={true}/>
        }
      }
    </data_table.Table>
    if @table.page_count > 1 { <data_table.Footer table={@table}/> }
  }
}

view ReplayScreen(id: Text, number: Int) at "/shows/{id}/runs/{number}" in ShowLayout {
  live show = await Server.shows.playbill(id)
  live run = await Server.history.replay(id, number)

  <Replay staging={Staging.of_run(@run)} title="Run {number}">
    <SolutionButton show={@show} run={@run}/>
  </Replay>
}
