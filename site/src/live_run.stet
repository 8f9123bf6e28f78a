// A show's latest run, from the first beat to the curtain call.
import icons { Icon }
import widgets/menus
import widgets/shortcuts
import ../../share/forecast
import ../../share/performance { end_of, Performance }
import ../../src/pencil
import ../../src/runs { RunView }
import ../../src/shows { Playbill }
import ./acting { ActorPanel, pencilling }
import ./book_status { BookStatus }
import ./curtain_call { CurtainCall }
import ./directing { DirectorButtons, PromptButton, SolutionButton, StartButton, WhyNoPrompts }
import ./figures { Costume, Legend }
import ./names { Name, Names }
import ./prompt_views { PromptKey }
import ./run_stage { RunStage, ScoreCard, viewing }
import ./staging { Staging }

pub view LiveRun(show: Playbill, saved: RunView, on.move_on) {
  live run = acting.with_route(saved, Server.pencil.draw.pending_for(show.id)?.route)
  live staging = Staging.of_run(@run)
  live shown = viewing(@staging)
  live hand = pencilling(show.id, @run, on.draw: @shown.go_to(value), on.commit: @shown.follow())
  live is_directing = show.is_director and not @run.is_over
  live is_current_scene = @run.performance.scene.is_same_as(show.scene)
  var listener = shortcuts.Listener()

  <div
    class="on-stage"
    on.keydown={
      if @hand.part is none { return }
      if @listener.press(event, acting.keys) is some(key) and not event.repeat { @hand.press(key) }
    }
  >
    <div class="stack">
      <RunStage
        staging={@staging}
        shown={@shown}
        offered={@hand.offered}
        is_pickable={@hand.part is not none}
        on.pick={@hand.add(value)}
      />
      <div class="card panel" tabindex="-1">
        if @run.is_over {
          <CurtainCall played={@run.performance}>
            if @is_current_scene { <BookStatus show={show}/> }
          </CurtainCall>
          <SolutionButton show={show} run={@run}/>
          if not @is_current_scene {
            <button class="primary" on.click={on.move_on()}>"See the next scene"</button>
          } else if show.is_director {
            <a class="button" href="/shows/{show.id}/scene">"Set a new scene"</a>
            <StartButton show={show} label="Run it again"/>
          }
        } else if @hand.part is some(me) {
          <ActorPanel run={@run} me={me} hand={@hand}/>
        } else {
          <Waiting run={@run}/>
          if show.is_director {
            <DirectorButtons id={show.id} run={@run}/>
          } else {
            <span class="badge">"You're in the next run"</span>
          }
        }
      </div>
      <div class="row footnotes">
        <PromptKey prompts={@run.prompts} cast={@run.cast}/>
        <Legend has_me={@run.my_part is not none}/>
        if @hand.part is not none { <KeyHelp/> }
      </div>
    </div>
    <aside class="stack">
      if not @run.is_over { <CallBoard run={@run} expected={@shown.expected}/> }
      <ScoreCard staging={@staging} shown={@shown}>
        view unprompted(cue) {
          if @is_directing and @run.has_book and not @run.performance.is_played(cue.beat) {
            <PromptButton id={show.id} number={@run.number} cue={cue}/>
          }
        }
        if @is_directing and not @run.has_book { <WhyNoPrompts show={show} run={@run}/> }
      </ScoreCard>
    </aside>
  </div>
}

view KeyHelp() {
  <menus.Popover popup_label="Keys" class="ghost small wide-only">
    view label() { <Icon name={icons.keyboard}/> "Keys" }
    <shortcuts.Sheet commands={acting.keys}/>
  </menus.Popover>
}

view Waiting(run: RunView) {
  <div role="status">
    <h2>"Waiting for " <Names names={still_to_step(run)}/></h2>
    <small>"Beat {run.performance.beat() + 1} is played once everyone has stepped."</small>
  </div>
}

fn still_to_step(run: RunView) -> List<Text> {
  run.performance.actors_due().map(actor => run.cast[actor])
}

// Who has stepped for the coming beat.
view CallBoard(run: RunView, expected: Performance) {
  <section class="card stack">
    <h2>"Steps for beat {run.performance.beat() + 1}"</h2>
    for actor, name in run.cast key actor {
      <div class="row call">
        <Costume actor={actor} cast={run.cast}/>
        <span class="names"><Name name={name}/></span>
        if run.my_part == actor { <small class="muted">"you"</small> }
        if run.performance.has_stepped(actor) {
          <span class="end badge success">
            "Claimed {end_of(run.performance.tracks[actor]).name()}"
          </span>
        } else {
          <span class="end badge">"Thinking"</span>
        }
      </div>
    }
    if forecast.first_clash(expected) is some(clash) {
      <p class="alert warning">{clash.message(run.cast)}</p>
    }
  </section>
}
