// The first screen lists a member's shows, and lets them start another.
import router
import ../../share/improvise { ActorCount, Level }
import ../../share/scene { max_actors, Scene }
import ../../src/shows { Playbill, Standing, Title }
import ./book_status { BookStatus }
import ./invitation { CodeForm }
import ./layout { Field, MemberLayout }
import ./names { Name }

view Home() at "/" in MemberLayout {
  live posters = await Server.shows.mine()

  <header><h1>"Your shows"</h1><a class="button" href="/practice">"Learn to play"</a></header>
  <div class="house">
    if @posters.is_empty() {
      <div class="empty">
        <h2>"The stage is dark"</h2>
        <p>"Direct a show and invite your friends to act in it, or join theirs with a code."</p>
      </div>
    } else {
      <ul class="posters">
        for poster in @posters key poster.show.id {
          <Poster show={poster.show} standing={poster.standing}/>
        }
      </ul>
    }
    <aside class="stack">
      <NewShowForm/>
      <CodeForm/>
    </aside>
  </div>
}

view Poster(show: Playbill, standing: Standing) {
  <li class="card poster">
    <FloorPlan scene={show.scene}/>
    <h2><a href="/shows/{show.id}"><bdi>{show.title}</bdi></a></h2>
    <p class="muted">
      if show.is_director { "You direct" } else { "Directed by " <Name name={show.director}/> }
      " · {show.scene.cues.size.with_noun("cue", "cues")}"
      " · {show.cast.size.with_noun("actor", "actors")}"
    </p>
    <BookStatus show={show}/>
    match standing {
      :not_run => <span class="badge">"Not run yet"</span>
      :my_step => <span class="badge primary">"Your step"</span>
      :under_way => <span class="badge success">"The curtain is up"</span>
      :ended(hit, cues) => <span class="badge">"Last run: {hit} of {cues} hit"</span>
    }
  </li>
}

view FloorPlan(scene: Scene) {
  <svg class="floor-plan" viewBox="0 0 {scene.columns * 10} {scene.rows * 10}" aria-hidden="true">
    for place in scene.squares() key place.name() {
      <rect
        x={place.column * 10}
        y={place.row * 10}
        width="10"
        height="10"
        class.blocked={not scene.is_open(place)}
        class.lit={scene.cues.any(cue => cue.marks.has(place))}
      />
    }
    for actor, place in scene.entrances key actor {
      <circle class="costume-{actor}" cx={place.column * 10 + 5} cy={place.row * 10 + 5} r="3.2"/>
    }
  </svg>
}

view NewShowForm() {
  action create(title: Title, actors: ActorCount, level: Level) {
    skip if running

    improvised = improvise.at_random(actors, level)
    id = await Server.shows.create(title, improvised.scene, improvised.book)
    router.push("/shows/{id}")
  }

  <form class="card" on.submit={create(form)}>
    <h2>"Direct a show"</h2>
    <Field label="Title" name="title" required autocomplete="off" placeholder="A Midnight Errand"/>
    <div class="pair">
      <label>
        "Actors, besides you"
        <select name="actors" value="2">
          for count in 1..=max_actors { <option value="{count}">"{count}"</option> }
        </select>
      </label>
      <label>
        "Difficulty"
        <select name="level">
          for level in Level.all { <option value={level.name}>{level.label}</option> }
        </select>
      </label>
    </div>
    <small class="muted">
      "You start with a scene that can be solved, and can change all of it."
    </small>
    <button class="primary">"Start the show"</button>
  </form>
}
