// The director's controls.
import widgets/dialog
import ../../share/scene { Cue }
import ../../src/prompts
import ../../src/runs { RunView }
import ../../src/shows { Playbill }

pub view StartButton(show: Playbill, label: Str) {
  <button class="primary" on.click={await Server.runs.start(show.id)}>{label}</button>
}

pub view DirectorButtons(id: Text, run: RunView) {
  // The beat is the one that was coming when they asked. If it's played while the question is up,
  // the server refuses, and doesn't call the next.
  action call_beat(beat: Size) {
    skip if running

    detail = "Whoever hasn't stepped will stand still, and that's final."
    if await dialog.confirm("Call beat {beat} now?", detail, accept: "Call it") {
      await Server.runs.call_beat(id, run.number, beat)
    }
  }

  action stop_run() {
    skip if running

    detail = "It can't be picked up again, but you can start another."
    if await dialog.confirm("Stop this run?", detail, accept: "Stop it", is_destructive: true) {
      await Server.runs.stop(id, run.number)
    }
  }

  live coming = run.performance.beat() + 1

  <div class="row">
    <button class="ghost" on.click={stop_run()}>"Stop the run"</button>
    <button on.click={call_beat(@coming)}>"Call beat {@coming}"</button>
  </div>
}

pub view PromptButton(id: Text, number: Int, cue: Cue) {
  <button
    class="small prompt-button"
    aria-label="Prompt {cue.name} on beat {cue.beat}"
    on.click={await Server.prompts.give(id, number, cue.beat)}
  >
    "Prompt"
  </button>
}

// The director can show the solution to a run that's over, and then anyone can open it.
pub view SolutionButton(show: Playbill, run: RunView) {
  action show_solution() {
    skip if running

    detail = "The whole company will be able to replay this run's prompt book, and that's final."
    if await dialog.confirm("Show the solution?", detail, accept: "Show it") {
      await Server.prompts.show_solution(show.id, run.number)
    }
  }

  if run.has_solution {
    <a class="button" href="/shows/{show.id}/runs/{run.number}/solution">"See the solution"</a>
  } else if show.is_director and run.has_book and run.is_over {
    <button on.click={show_solution()}>"Show the solution"</button>
  }
}

// The show's book may have changed since the curtain rose, so this speaks of each in turn.
pub view WhyNoPrompts(show: Playbill, run: RunView) {
  <small class="muted no-prompts">
    "You can't prompt, since the curtain rose with no prompt book for "
    "{run.cast.size.with_noun("actor", "actors")}."
    if show.book_actors is some(count) and count != run.cast.size {
      " The book is for {count.with_noun("actor", "actors")}."
    }
  </small>
}
