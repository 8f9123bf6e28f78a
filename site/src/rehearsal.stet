// Trying a scene alone, by moving every actor in turn. No step is sent to the server, so each
// can be taken back.
import icons { Icon }
import widgets/toasts
import ../../share/performance { end_of, Performance }
import ../../share/prompt_book { Book }
import ../../share/scene { Scene }
import ../../share/square { Square }
import ./curtain_call { CurtainCall }
import ./figures { Costume, Legend }
import ./names { Name }
import ./run_stage { RunStage, ScoreCard, viewing }
import ./staging { Staging }
import ./understudies { with_understudies }

// Understudies play the parts that `names` doesn't cover. `children` go under the cues, and
// `ovation` is drawn once every cue has been hit.
pub view Rehearsal(
  scene: Scene,
  names: List<Text>,
  me: Size? = none,
  ovation: view(Book),
  children: view(),
) {
  var moments: List<Performance> = []  // The performance after each step.
  var preferred: Size = 0

  live cast = with_understudies(names, scene.entrances.size)
  live played = @moments.last() else Performance(scene, scene.entrances.size)
  live my_part: Size? = if me is some(part) and part < @cast.size { part } else { none }
  live staging = Staging.of_steps(@played, @cast, @my_part)
  live shown = viewing(@staging)
  live due = @played.actors_due()
  live mover: Size = if @due.has(@preferred) { @preferred } else { @due[0] }
  live here = end_of(@played.tracks[@mover])
  live beat: Size = @played.tracks[@mover].size

  fn walk(to: Square) {
    var next = copy @played
    next.step(@mover, @beat, to) catch refusal { return toasts.show(refusal.message(to, @cast)) }
    @moments.push(next)
    @preferred = 0
    @shown.follow()
  }

  <div class="house">
    <div class="stack">
      <RunStage
        staging={@staging}
        shown={@shown}
        offered={@here.neighbors().filter(to => @played.refusal(@mover, @beat, to) is none)}
        is_pickable={not @staging.is_over}
        on.pick={walk(value)}
      />
      <div class="card panel" tabindex="-1">
        if @staging.is_over {
          <CurtainCall played={@played}/>
        } else {
          <div role="status">
            <h2>
              <Costume actor={@mover} cast={@cast}/>" "
              <span><Name name={@cast[@mover]}/> "'s step for beat {@beat}"</span>
            </h2>
            <small>"Pick a blue square."</small>
          </div>
        }
        <div class="row">
          for actor in @due if actor != @mover and not @staging.is_over {
            <button
              class="icon ghost"
              aria-label="Move {@cast[actor]} first"
              title="Move {@cast[actor]} first"
              on.click={@preferred = actor}
            >
              <Costume actor={actor} cast={@cast}/>
            </button>
          }
          if @played.is_won() { ovation(Book.of(@played)) }
          if not @staging.is_over { <button on.click={walk(@here)}>"Stand still"</button> }
          <button disabled={@moments.is_empty()} on.click={_ = @moments.pop()}>
            <Icon name={icons.undo_2}/>
            "Undo"
          </button>
          <button class="ghost" disabled={@moments.is_empty()} on.click={@moments.clear()}>
            "Start over"
          </button>
        </div>
      </div>
      <Legend has_me={@my_part is not none}/>
    </div>
    <aside class="stack">
      <ScoreCard staging={@staging} shown={@shown}/>
      children()
    </aside>
  </div>
}
