// Draws the actors and their shadows, inside a Stage.
import ../../share/square { Square }

// Shows where each actor will start. An entrance that has no actor yet shows its number.
pub view Entrances(entrances: [Square], cast: [Text]) {
  for actor, place in entrances key actor {
    name: Text = cast.get(actor) else "{actor + 1}"
    <Figure kind={:actor} actor={actor} name={name} place={place} label="Entrance {actor + 1}"/>
  }
}

// An actor's color and initial, to go beside their name.
pub view Costume(actor: Int, name: Str) {
  <span class="costume costume-{actor}" aria-hidden="true">{initial(name)}</span>
}

type Kind = actor

view Figure(kind: Kind, actor: Int, name: Str, place: Square, label: Str) {
  <svg
    class="figure {kind.name} costume-{actor}"
    viewBox="0 0 100 100"
    role="img"
    aria-label="{label} on {place.name()}"
    style.--column={place.column}
    style.--row={place.row}
  >
    <g>
      <path d="M43 43a13 13 0 1 1 14 0c10 4 14 22 15 38c0 8-44 8-44 0c1-16 5-34 15-38z"/>
      <text x="50" y="75">{initial(name)}</text>
    </g>
  </svg>
}

fn initial(name: Str) -> Text {
  for letter in name.trim().chars { return "{letter}".upper_ascii() }
  "?"
}
