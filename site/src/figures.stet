// Draws the actors, their shadows and their routes, inside a Stage.
import ../../share/performance { Performance, shadow_on, Track }
import ../../share/square { Square }
import ./labels { labels_for }

// Shows where each actor will start. An entrance that has no actor yet shows its number.
pub view Entrances(entrances: [Square], cast: [Text], me: Size? = none) {
  live labels = labels_for(cast)

  for actor, place in entrances key actor {
    label: Text = @labels.get(actor) else "{actor + 1}"
    <Figure
      kind={:actor}
      actor={actor}
      label={label}
      place={place}
      spoken="Entrance {actor + 1}"
      is_me={me == actor}
    />
  }
}

// Shows everyone as they stand, or are expected to, on one beat, and where each shadow falls next.
pub view Figures(
  expected: Performance,
  played: Performance,
  cast: [Text],
  beat: Int,
  me: Size? = none,
) {
  live labels = labels_for(cast)

  for actor, track in expected.tracks key actor {
    (name, label) = (cast[actor], @labels[actor])
    if beat < expected.scene.last_beat() and shadow_on(track, beat + 1) is some(place) {
      <Figure
        kind={:next_shadow}
        actor={actor}
        label={label}
        place={place}
        spoken="{name}'s next shadow"
      />
    }
    if shadow_on(track, beat) is some(place) {
      <Figure kind={:shadow} actor={actor} label={label} place={place} spoken="{name}'s shadow"/>
    }
    if track.get(beat) is some(place) {
      kind: Kind = if beat < played.tracks[actor].size { :actor } else { :pencilled }
      <Figure
        kind={kind}
        actor={actor}
        label={label}
        place={place}
        spoken={name}
        is_me={me == actor}
      />
    }
  }
}

// Draws a route from the beat that was last played, and numbers each step by its beat. Those within
// the first `committed` squares are claimed.
pub view RouteLine(route: Track, actor: Int, beat: Int, committed: Int) {
  live points =
    route[beat..].map(place => "{center(place.column, actor)},{center(place.row, actor)}")

  <g class="route costume-{actor}">
    <polyline points={@points.join(" ")}/>
    for step, place in route key step {
      if step <= beat { continue }

      // A square that's visited again has its numbers side by side.
      x = center(place.column, actor) + route[beat + 1..step].count(it => it == place) % 3 * 20
      y = min(center(place.row, actor), place.row * 100 + 41)  // This is above a shadow's label.
      <g class.claimed={step < committed}>
        <circle cx={x} cy={y} r="12"/>
        <text x={x} y={y + 5}>"{step}"</text>
      </g>
    }
  </g>
}

// Each actor's line is a little off a square's center, so that two don't hide each other.
fn center(index: Int, actor: Int) -> Int { index * 100 + [44, 58, 30, 51, 37, 65][actor] }

// An actor's color and label, to go beside their name.
pub view Costume(actor: Int, cast: [Text]) {
  <span class="costume costume-{actor}" aria-hidden="true">{labels_for(cast)[actor]}</span>
}

pub view Legend(has_me: Bool) {
  <ul class="legend costume-0" aria-label="What the figures mean">
    for kind in Kind.all {
      <li>
        <svg class={kind.name} viewBox="0 0 100 84" aria-hidden="true"><Silhouette/></svg>
        {kind.label}
      </li>
    }
    if has_me {
      <li><svg viewBox="25 -3 50 50" aria-hidden="true"><Star/></svg>"You"</li>
    }
  </ul>
}

table Kind    | label: Str {
  actor       | "Actor"
  pencilled   | "In pencil"
  shadow      | "Shadow"
  next_shadow | "Next beat's shadow"
}

view Figure(kind: Kind, actor: Int, label: Str, place: Square, spoken: Str, is_me: Bool = false) {
  <div
    class="figure {kind.name} costume-{actor}"
    style.--column={place.column}
    style.--row={place.row}
  >
    <span class="sr-only">"{spoken} on {place.name()}"</span>
    <svg viewBox="0 0 100 84" aria-hidden="true">
      <Silhouette/>
      <text x="50" y="71">{label}</text>
    </svg>
    if is_me {
      <svg class="me" viewBox="0 0 100 84" role="img" aria-label="You"><Star/></svg>
    }
  </div>
}

view Silhouette() {
  <path d="M43 31a13 13 0 1 1 14 0c23 3 29 22 30 42c0 10-74 10-74 0c1-20 7-39 30-42z"/>
}

// This takes the place of a figure's head.
view Star() {
  <polygon points="50,3 57,14 70,17 61,27 62,40 50,35 38,40 39,27 30,17 43,14"/>
}
