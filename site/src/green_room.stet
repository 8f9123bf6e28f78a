// Before the curtain rises, the company can study the scene.
import ../../src/shows { Playbill }
import ./cue_sheet { CueSheet }
import ./figures { Entrances }
import ./invitation { InvitationCard }
import ./stage { Stage }

pub view GreenRoom(show: Playbill) {
  var beat = 0
  live cue = show.scene.next_cue(@beat)

  <div class="house">
    <div class="stack">
      <Stage scene={show.scene} cue={@cue}>
        <Entrances entrances={show.scene.entrances} cast={show.cast.map(actor => actor.name)}/>
      </Stage>
    </div>
    <aside class="stack">
      if show.is_director { <InvitationCard id={show.id}/> }
      <section class="card stack">
        <h2>"Cues"</h2>
        <CueSheet scene={show.scene} shown={@cue} on.pick={@beat = value.beat}/>
      </section>
    </aside>
  </div>
}
