// Plays back a run or a prompt book, beat by beat.
import icons { Icon }
import ../../src/runs { RunView }
import ./figures { Costume, Legend }
import ./names { Name }
import ./prompt_views { PromptKey }
import ./run_stage { RunStage, ScoreCard, viewing }

// `billing` goes on the stage's plaque, for steps that the company didn't play. `children` go
// beside the Replay button.
pub view Replay(run: RunView, title: Str, billing: Str? = none, children: view()) {
  live shown = viewing(run)

  action play_back() {
    restart if running

    for beat in 0..=run.performance.beat() {
      @shown.look_at(beat)
      await sleep(1s)

      // Choosing another beat ends the replay.
      if @shown.beat != beat { return }
    }
  }

  <div class="house">
    <div class="stack">
      <RunStage run={run} shown={@shown} billing={billing}/>
      <div class="card panel">
        <div>
          <h2>{title}</h2>
          <div class="row">
            <small>"With"</small>
            for actor, name in run.cast key actor {
              <small><Costume actor={actor} cast={run.cast}/>" " <Name name={name}/></small>
            }
          </div>
        </div>
        children()
        <button class="primary" on.click={play_back()}><Icon name={icons.play}/>"Replay"</button>
      </div>
      <PromptKey prompts={run.prompts} cast={run.cast}/>
      <Legend has_me={run.my_part is not none}/>
    </div>
    <aside><ScoreCard run={run} shown={@shown}/></aside>
  </div>
}
