// A show's main screen.
import ../../src/runs
import ../../src/shows
import ./green_room { GreenRoom }
import ./live_run { LiveRun }
import ./show_layout { ShowLayout }
import ./whisper_card { WhisperCard }

// The whispers outlast each run, so that typing isn't interrupted, or taken for an actor's keys.
view StageLayout(id: Text, children: view()) at "/shows/{id}" in ShowLayout {
  <div class="house">
    children()
    <WhisperCard id={id}/>
  </div>
}

view StageScreen(id: Text) at "/shows/{id}" in StageLayout {
  live show = await Server.shows.playbill(id)
  live latest = await Server.runs.latest(id)
  var watched_number: Int? = none

  task notice_a_run {
    restart on @latest?.number

    if @latest is some(run) and not run.is_over { @watched_number = run.number }
  }

  // A run that's over stays up until the director sets a different scene. They may have done so
  // already, so whoever watched it moves on in their own time.
  if @latest is some(run)
      and (not run.is_over
        or run.performance.scene.is_same_as(@show.scene)
        or @watched_number == run.number) {
    <LiveRun key={run.number} show={@show} saved={run} on.move_on={@watched_number = none}/>
  } else {
    <GreenRoom show={@show}/>
  }
}
