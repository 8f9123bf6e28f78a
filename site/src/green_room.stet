// Before the curtain rises, the company can study the scene.
import ../../share/bidi
import ../../src/shows { Playbill }
import ./book_status { BookStatus }
import ./cue_sheet { CueSheet }
import ./directing { StartButton }
import ./figures { Entrances }
import ./invitation { InvitationCard }
import ./stage { Stage }

pub view GreenRoom(show: Playbill) {
  var beat = 0
  live cue = show.scene.next_cue(@beat)

  <div class="on-stage">
    <div class="stack">
      <Stage scene={show.scene} cue={@cue}>
        <Entrances
          entrances={show.scene.entrances}
          cast={show.cast.map(actor => actor.name)}
          me={show.my_part}
        />
      </Stage>
      <div class="card panel">
        <div role="status">
          <h2>"The curtain is down"</h2>
          <small>{readiness(show)}</small>
          <BookStatus show={show}/>
        </div>
        if show.is_director { <StartButton show={show} label="Raise the curtain"/> }
      </div>
    </div>
    <aside class="stack">
      if show.is_director { <InvitationCard id={show.id}/> }
      <section class="card stack">
        <h2>"Cues"</h2>
        <CueSheet scene={show.scene} shown={@cue} on.pick={@beat = value.beat}/>
      </section>
    </aside>
  </div>
}

fn readiness(show: Playbill) -> Text {
  (actors, parts) = (show.cast.size, show.scene.entrances.size)
  if show.scene.casting_problem(actors) is some(problem) { return problem }
  if actors < parts {
    return "With {actors} of {parts} parts cast, some cues may be out of reach."
  }

  if show.is_director {
    "Every part is cast."
  } else {
    "Waiting for {bidi.isolated_name(show.director)} to raise it."
  }
}
