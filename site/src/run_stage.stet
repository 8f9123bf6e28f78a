// Shows a run, a rehearsal or a book on any beat: as it was played, or as the routes forecast it.
import icons { Icon }
import ../../share/forecast
import ../../share/performance { Performance }
import ../../share/scene { Cue }
import ../../share/square { Square }
import ./cue_sheet { CueSheet }
import ./figures { Figures, RouteLine }
import ./prompt_views { PromptLines }
import ./stage { Stage }
import ./staging { Staging }

// Which beat of a run is on show. It follows the run unless someone has chosen a beat to look at.
pub helper viewing(staging: Staging) {
  var chosen: Int? = none
  live latest = staging.performance.beat()

  pub live expected = forecast.following(staging.routes, staging.performance)
  pub live last_shown: Int = if staging.is_over { @latest } else { @expected.scene.last_beat() }
  pub live beat = min(@chosen else @latest, @last_shown)

  // While it follows a run, the marks that matter are those still to come.
  live looks_ahead = @chosen is none and not staging.is_over
  pub live cue = @expected.scene.next_cue(if @looks_ahead { @beat + 1 } else { @chosen else @beat })

  pub fn look_at(wanted: Int) { @chosen = wanted }
  pub fn follow() { @chosen = none }

  pub fn go_to(wanted: Int) {
    if wanted == @latest { follow() } else { look_at(wanted) }
  }

  task linger_on_a_cue {
    restart on @latest

    played = @latest
    if @expected.scene.cue_on(played) is not none {
      @chosen = played
      await sleep(2s)
      if @chosen != played { return }
    }

    @chosen = none
  }
}

pub view RunStage(
  staging: Staging,
  shown: viewing,
  offered: [Square] = [],
  is_pickable: Bool = false,
  billing: Str? = none,
  on.pick: Square,
) {
  live played = staging.performance
  live filled: List<Square> = if shown.cue is some(cue) and cue.beat == shown.beat {
    forecast.filled_marks(shown.expected, cue)
  } else {
    []
  }

  <Stage
    scene={@played.scene}
    cue={shown.cue}
    filled={@filled}
    offered={offered}
    prompts={staging.prompts}
    cast={staging.cast}
    is_pickable={is_pickable}
    on.pick={on.pick(value)}
  >
    <svg
      class="routes"
      viewBox="0 0 {@played.scene.columns * 100} {@played.scene.rows * 100}"
      preserveAspectRatio="none"
      aria-hidden="true"
    >
      for actor, route in staging.routes key actor {
        if shown.beat < @played.beat() { continue }
        <RouteLine
          route={route}
          actor={actor}
          beat={@played.beat()}
          committed={@played.tracks[actor].size}
        />
      }
    </svg>
    <Figures
      expected={shown.expected}
      played={@played}
      cast={staging.cast}
      beat={shown.beat}
      me={staging.my_part}
    />
    <p class="plaque" class.previewing={shown.beat > @played.beat()}>
      if billing is some(words) { "{words} · " }
      if shown.beat > @played.beat() { "Preview of beat {shown.beat}" } else { "Beat {shown.beat}" }
    </p>
    if @played.is_won() and shown.beat == @played.beat() { <Roses/> }
  </Stage>
  <Timeline played={@played} shown={shown}/>
}

// The audience throws these when every cue has been hit.
view Roses() {
  <div class="roses" aria-hidden="true">
    for rose in 0..18 {
      <span
        style.left="{rose * 37 % 95}%"
        style.bottom="{rose * 7 % 12}%"
        style.animation-delay="{rose * 90}ms"
      >
        <Icon name={icons.rose}/>
      </span>
    }
  </div>
}

view Timeline(played: Performance, shown: viewing) {
  <div class="timeline" role="group" aria-label="Look at a beat">
    for beat in 0..=played.scene.last_beat() {
      verdict = played.scene.cue_on(beat).map(cue => played.verdict(cue))
      <button
        class="plain beat"
        class.played={played.is_played(beat)}
        class.has-cue={verdict is not none}
        class.hit={verdict is some(:hit)}
        class.missed={verdict is some(:missed)}
        aria-label="Look at beat {beat}"
        aria-pressed={beat == shown.beat}
        disabled={beat > shown.last_shown}
        on.click={shown.go_to(beat)}
      >
        "{beat}"
      </button>
    }
  </div>
}

// `unprompted` goes under each cue that has no prompt, and `children` go above them all.
pub view ScoreCard(staging: Staging, shown: viewing, unprompted: view(Cue), children: view()) {
  live scene = staging.performance.scene

  <section class="card stack">
    <div class="row">
      <h2>"Cues"</h2>
      <strong class="end score">"{staging.performance.score()} of {@scene.cues.size} hit"</strong>
    </div>
    children()
    <CueSheet scene={@scene} shown={shown.cue} on.pick={shown.look_at(value.beat)}>
      view status(cue) {
        <CueStatus staging={staging} expected={shown.expected} cue={cue}/>
      }
      view notes(cue) {
        if staging.prompts.first_where(it => it.beat == cue.beat) is some(given) {
          <PromptLines given={given} staging={staging}/>
        } else {
          unprompted(cue)
        }
      }
    </CueSheet>
  </section>
}

view CueStatus(staging: Staging, expected: Performance, cue: Cue) {
  match staging.performance.verdict(cue) {
    :hit => <span class="badge success"><Icon name={icons.check}/>"Hit"</span>
    :missed => <span class="badge danger"><Icon name={icons.x}/>"Missed"</span>
    :to_come if staging.is_over => <span class="badge">"Not played"</span>
    :to_come => {
      planned = forecast.filled_marks(expected, cue).size
      <span class="badge" class.primary={planned == cue.marks.size}>
        "{planned}/{cue.marks.size} planned"
      </span>
    }
  }
}
