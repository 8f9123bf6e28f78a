// An actor's controls. They pencil steps first, and then commit them one beat at a time, so a stray
// click is never final.
import icons { Icon }
import widgets/shortcuts { Command }
import widgets/toasts
import ../../share/forecast
import ../../share/performance { end_of, Refusal, shadow_delay, Track }
import ../../share/square { Direction, Square }
import ../../src/pencil
import ../../src/runs { RunView }

pub type Key = toward(Direction) | stand_still | rub_out | commit

// These are heard even when nothing has the focus, so Commit's isn't one that a whisper could have.
pub const keys: List<Command<Key>> = [
  Command { id: :toward(:up), label: "Pencil a step up", keys: "up" },
  Command { id: :toward(:down), label: "Pencil a step down", keys: "down" },
  Command { id: :toward(:left), label: "Pencil a step left", keys: "left" },
  Command { id: :toward(:right), label: "Pencil a step right", keys: "right" },
  Command { id: :stand_still, label: "Pencil a beat of standing still", keys: "s" },
  Command { id: :rub_out, label: "Rub out the last step", keys: "backspace" },
  Command { id: :commit, label: "Commit the next step", keys: "mod+enter" },
]

// Adds any pencilling that's still on its way to the server, so that it shows at once.
pub fn with_route(take run: RunView, route: Track?) -> RunView {
  if run.my_part is some(me)
      and route is some(drawn)
      and forecast.fits(drawn, run.performance, me) {
    run.routes[me] = drawn
  }

  run
}

// `on.draw` is given the beat that the route now ends on. For someone who is only watching, this
// offers nothing and does nothing.
pub helper pencilling(id: Text, run: RunView, on.draw: Int, on.commit) {
  pub live part: Size? = if run.is_over { none } else { run.my_part }
  live route: List<Square> = if @part is some(me) { run.routes[me] } else { [] }
  live scene = run.performance.scene

  pub live next_beat: Size = if @part is some(me) { run.performance.tracks[me].size } else { 0 }
  pub live next_step: Square? = @route.get(@next_beat)

  pub live offered: List<Square> = if @route.last() is some(end)
      and @route.size <= @scene.last_beat() {
    end.neighbors().filter(to => @scene.is_open(to))
  } else {
    []
  }

  fn draw(squares: List<Square>) {
    Server.pencil.draw(id, run.number, copy squares)
    on.draw(squares.size - 1)
  }

  // A square that only follows from where the actor really stands begins the route again.
  pub fn add(to: Square) {
    end = @route.last() else return
    if not @scene.is_open(to) {
      toasts.show(Refusal.not_open.message(to, run.cast))
    } else if to.is_a_step_from(end) and @route.size <= @scene.last_beat() {
      draw(@route + [to])
    } else if to.is_a_step_from(end) {
      toasts.show("Your route already reaches the last cue.")
    } else if to.is_a_step_from(@route[@next_beat - 1]) {
      draw(@route[..@next_beat] + [to])
    } else {
      toasts.show(Refusal.too_far.message(to, run.cast))
    }
  }

  pub fn press(key: Key) {
    end = @route.last() else return
    match key {
      :toward(direction) => if end.toward(direction) is some(to) and @scene.contains(to) { add(to) }
      :stand_still => add(end)
      :rub_out => if @next_step is not none { draw(@route[..@route.size - 1]) }
      :commit => if @next_step is some(to) { commit(@next_beat, to) }
    }
  }

  action commit(beat: Size, to: Square) {
    skip if running

    await Server.runs.step(id, run.number, beat, to)
    await on.commit()

    // This step may have played the beat, and a second press would then take the next one too.
    await sleep(500ms)
  }
}

pub view ActorPanel(run: RunView, me: Size, hand: pencilling) {
  live has_stepped = run.performance.has_stepped(me)
  live refusal = if hand.next_step is some(to) {
    run.performance.refusal(me, hand.next_beat, to)
  } else {
    none
  }

  <div role="status">
    if @has_stepped {
      <h2>"You've claimed {end_of(run.performance.tracks[me]).name()}"</h2>
      <small>"Pencil ahead while the others step."</small>
    } else {
      <h2>"Your step for beat {hand.next_beat}"</h2>
      match (hand.next_step, @refusal) {
        (none, _) => <small>"Pick a blue square to pencil it in."</small>
        (some(to), some(reason)) => <span class="warning">{reason.message(to, run.cast)}</span>
        (some(to), none) => <small>{consequence(run, hand.next_beat, to)}</small>
      }
    }
  </div>
  <div class="row">
    <button class="ghost" on.click={hand.press(:stand_still)}>"Stand still"</button>
    <button class="ghost" disabled={hand.next_step is none} on.click={hand.press(:rub_out)}>
      <Icon name={icons.eraser}/>
      "Rub out"
    </button>
    <button
      class="primary"
      disabled={hand.next_step is none or @refusal is not none}
      on.click={hand.press(:commit)}
    >
      if hand.next_step is some(to) { "Commit {to.name()}" } else { "Commit" }
    </button>
  </div>
}

fn consequence(run: RunView, beat: Int, to: Square) -> Text {
  shadow_beat = beat + shadow_delay
  if shadow_beat > run.performance.scene.last_beat() { return "Committing it is final." }
  "Committing it is final. Your shadow will fall on {to.name()} on beat {shadow_beat}."
}
