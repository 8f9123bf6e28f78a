// What a visitor sees: how the game works, a scene to practice on, and the sign-in form.
import icons { Icon }
import ../../share/improvise { Level }
import ../../share/performance { Performance }
import ../../share/scene { Cue, Scene }
import ../../share/square { Column, Row, Square }
import ./figures { Figures }
import ./layout { Brand, Layout }
import ./rehearsal { Rehearsal }
import ./sign_in { SignInForm }
import ./stage { Stage }

fn spot(column: Column, row: Row) -> Square { Square { column, row } }

const lesson = Scene {
  columns: 5,
  rows: 3,
  scenery: [spot(1, 0), spot(0, 2)],
  entrances: [spot(0, 1)],
  cues: [
    Cue { name: "Leave a shadow behind", beat: 2, marks: [spot(0, 1), spot(2, 1)] },
    Cue { name: "Cross a mark two beats early", beat: 5, marks: [spot(2, 0), spot(4, 0)] },
    Cue { name: "Wait for your moment", beat: 10, marks: [spot(2, 2), spot(4, 2)] },
  ],
}

const first_cue_hit = Performance { scene: lesson, tracks: [[spot(0, 1), spot(1, 1), spot(2, 1)]] }

pub view Welcome() {
  <main class="flow welcome">
    <hgroup>
      <h1>"The Late Shadow"</h1>
      <p>"A stage puzzle for friends, in which your shadow is always two beats behind you."</p>
    </hgroup>
    <div class="house">
      <div class="stack">
        <div class="tableau" aria-hidden="true">
          <Stage scene={lesson} cue={lesson.cues[0]} filled={lesson.cues[0].marks}>
            <Figures expected={first_cue_hit} played={first_cue_hit} cast={["Viola"]} beat={2}/>
          </Stage>
        </div>
        <HowToPlay/>
      </div>
      <aside class="stack">
        <SignInForm/>
        <a class="button" href="/practice"><Icon name={icons.footprints}/>"Try it alone first"</a>
      </aside>
    </div>
  </main>
}

view HowToPlay() {
  <dl class="how">
    <div>
      <dt>"One step a beat"</dt>
      <dd>"Move a square or stand still. A committed step is final, and claims its square."</dd>
    </div>
    <div>
      <dt>"Your shadow is late"</dt>
      <dd>"It stands where you stood two beats ago, and fills a mark as well as you do."</dd>
    </div>
    <div>
      <dt>"Hit cues together"</dt>
      <dd>"A cue counts if all of its marks hold an actor or a shadow on its exact beat."</dd>
    </div>
  </dl>
}

view Practice() at "/practice" in Layout {
  var scene = lesson

  <title>"Practice · The Late Shadow"</title>
  <div class="shell">
    <header><Brand/><a class="button end" href="/">"Play with friends"</a></header>
    <main class="flow">
      <header>
        <h1>"Practice"</h1>
        <div class="row">
          <span class="muted">"A new scene for two:"</span>
          for level in Level.all {
            <button class="small" on.click={@scene = improvise.at_random(2, level).scene}>
              {level.label}
            </button>
          }
        </div>
      </header>
      <Rehearsal key={@scene} scene={@scene} names={[]}>
        <div class="card"><HowToPlay/></div>
      </Rehearsal>
    </main>
  </div>
}
