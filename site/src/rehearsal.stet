// Trying a scene alone, by moving every actor in turn. No step is sent to the server, so each
// can be taken back.
import icons { Icon }
import widgets/toasts
import ../../share/performance { end_of, Performance }
import ../../share/prompt_book { Book }
import ../../share/scene { Scene }
import ../../share/square { Square }
import ../../src/runs { RunView }
import ./curtain_call { CurtainCall }
import ./figures { Costume, Legend }
import ./names { Name }
import ./run_stage { RunStage, ScoreCard, viewing }
import ./understudies { with_understudies }

// Understudies play the parts that `names` doesn't cover. `children` go under the cues, and
// `ovation` is drawn once every cue has been hit.
pub view Rehearsal(
  scene: Scene,
  names: List<Text>,
  me: Size? = none,
  ovation: view(Book),
  children: view(),
) {
  var moments: List<Performance> = []  // The performance after each step.
  var preferred: Size = 0

  live cast = with_understudies(names, scene.entrances.size)
  live played = @moments.last() else Performance(scene, scene.entrances.size)
  live run = RunView {
    number: 0,
    cast: @cast,
    performance: @played,
    routes: @played.tracks,
    my_part: if me is some(part) and part < @cast.size { part } else { none },
    is_over: @played.is_finished(),
  }

  live shown = viewing(@run)
  live due = @played.actors_due()
  live mover: Size = if @due.has(@preferred) { @preferred } else { @due[0] }
  live here = end_of(@played.tracks[@mover])
  live beat: Size = @played.tracks[@mover].size

  fn walk(to: Square) {
    var next = copy @played
    next.step(@mover, @beat, to) catch refusal { return toasts.show(refusal.message(to, @cast)) }
    @moments.push(next)
    @preferred = 0
    @shown.follow()
  }

  <div class="house">
    <div class="stack">
      <RunStage
        run={@run}
        shown={@shown}
        offered={@here.neighbors().filter(to => @played.refusal(@mover, @beat, to) is none)}
        is_pickable={not @run.is_over}
        on.pick={walk(value)}
      />
      <div class="card panel" tabindex="-1">
        if @run.is_over {
          <CurtainCall played={@played}/>
        } else {
          <div role="status">
            <h2>
              <Costume actor={@mover} cast={@cast}/>" "
              <span><Name name={@cast[@mover]}/> "'s step for beat {@beat}"</span>
            </h2>
            <small>"Pick a blue square."</small>
          </div>
        }
        <div class="row">
          for actor in @due if actor != @mover and not @run.is_over {
            <button
              class="icon ghost"
              aria-label="Move {@cast[actor]} first"
              title="Move {@cast[actor]} first"
              on.click={@preferred = actor}
            >
              <Costume actor={actor} cast={@cast}/>
            </button>
          }
          if @played.score() == scene.cues.size { ovation(Book { tracks: @played.tracks }) }
          if not @run.is_over { <button on.click={walk(@here)}>"Stand still"</button> }
          <button disabled={@moments.is_empty()} on.click={_ = @moments.pop()}>
            <Icon name={icons.undo_2}/>
            "Undo"
          </button>
          <button class="ghost" disabled={@moments.is_empty()} on.click={@moments.clear()}>
            "Start over"
          </button>
        </div>
      </div>
      <Legend has_me={@run.my_part is not none}/>
    </div>
    <aside class="stack">
      <ScoreCard run={@run} shown={@shown}/>
      children()
    </aside>
  </div>
}
