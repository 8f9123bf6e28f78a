// Plays back a run or a prompt book, beat by beat.
import icons { Icon }
import ./figures { Costume, Legend }
import ./names { Name }
import ./prompt_views { PromptKey }
import ./run_stage { RunStage, ScoreCard, viewing }
import ./staging { Staging }

// `billing` goes on the stage's plaque, for steps that the company didn't play. `children` go
// beside the Replay button.
pub view Replay(staging: Staging, title: Str, billing: Str? = none, children: view()) {
  live shown = viewing(staging)

  action play_back() {
    restart if running

    for beat in 0..=staging.performance.beat() {
      @shown.look_at(beat)
      await sleep(1s)

      // Choosing another beat ends the replay.
      if @shown.beat != beat { return }
    }
  }

  <div class="house">
    <div class="stack">
      <RunStage staging={staging} shown={@shown} billing={billing}/>
      <div class="card panel">
        <div>
          <h2>{title}</h2>
          <div class="row">
            <small>"With"</small>
            for actor, name in staging.cast key actor {
              <small><Costume actor={actor} cast={staging.cast}/>" " <Name name={name}/></small>
            }
          </div>
        </div>
        children()
        <button class="primary" on.click={play_back()}><Icon name={icons.play}/>"Replay"</button>
      </div>
      <PromptKey prompts={staging.prompts} cast={staging.cast}/>
      <Legend has_me={staging.my_part is not none}/>
    </div>
    <aside><ScoreCard staging={staging} shown={@shown}/></aside>
  </div>
}
