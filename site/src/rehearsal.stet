// Trying a scene alone, by moving every actor in turn. No step is sent to the server, so each
// can be taken back.
import icons { Icon }
import widgets/dialog
import widgets/toasts
import ../../share/performance { end_of, Performance }
import ../../share/prompt_book { Book }
import ../../share/scene { Scene }
import ../../share/square { Square }
import ../../src/books
import ../../src/runs { RunView }
import ../../src/shows { Playbill }
import ./book_status { BookStatus }
import ./figures { Costume, Legend }
import ./live_run { CurtainCall }
import ./names { Name }
import ./run_stage { RunStage, ScoreCard, viewing }
import ./show_layout { ShowLayout }

view RehearsalScreen(id: Text) at "/shows/{id}/rehearse" in ShowLayout {
  live show = await Server.shows.playbill(id)

  <Rehearsal
    key={@show.scene}
    scene={@show.scene}
    names={@show.cast.map(actor => actor.name)}
    me={@show.my_part}
  >
    view ovation(book) {
      if @show.is_director { <KeepButton show={@show} book={book}/> }
    }
    <BookStatus show={@show}/>
    <p class="muted">
      "Work the scene out by yourself. Nobody else sees this, and it isn't saved"
      if @show.is_director { " unless you win, and keep it as the prompt book." } else { "." }
    </p>
  </Rehearsal>
}

view KeepButton(show: Playbill, book: Book) {
  // The screen may be behind, so the server can name another book to ask about.
  action keep(rehearsed: Book) {
    skip if running

    actors = rehearsed.tracks.size
    var replacing = show.book_actors else actors
    loop {
      if replacing != actors and not await confirm_replacing(replacing, actors) { return }
      replacing = (await Server.books.keep(show.id, rehearsed, replacing)) else break
    }

    toasts.show("That's the prompt book now.")
  }

  <button class="primary" on.click={keep(book)}>"Keep as the prompt book"</button>
}

fn confirm_replacing(old_count: Size, new_count: Size) -> Bool {
  (was, now) = (old_count.with_noun("actor", "actors"), new_count.with_noun("actor", "actors"))
  detail = "The book is for {was}, and this rehearsal has {now}."
    + " If you replace it, only a run with {now} can be prompted."
  await dialog.confirm("Replace the prompt book?", detail, accept: "Replace it")
}

const understudies: List<Text> = ["Viola", "Puck", "Rosalind", "Oberon", "Miranda", "Touchstone"]

// An understudy who has an actor's name gives way to another.
pub fn with_understudies(names: List<Text>, part_count: Size) -> List<Text> {
  in_turn = understudies[names.size..] + understudies[..names.size]
  (names + in_turn.filter(name => not names.has(name)))[..part_count]
}

// Understudies play the parts that `names` doesn't cover. `children` go under the cues, and
// `ovation` is drawn once every cue has been hit.
pub view Rehearsal(
  scene: Scene,
  names: List<Text>,
  me: Size? = none,
  ovation: view(Book),
  children: view(),
) {
  var moments: List<Performance> = []  // The performance after each step.
  var preferred: Size = 0

  live cast = with_understudies(names, scene.entrances.size)
  live played = @moments.last() else Performance(scene, scene.entrances.size)
  live run = RunView {
    number: 0,
    cast: @cast,
    performance: @played,
    routes: @played.tracks,
    my_part: if me is some(part) and part < @cast.size { part } else { none },
    is_over: @played.is_finished(),
  }

  live shown = viewing(@run)
  live due = @played.actors_due()
  live mover: Size = if @due.has(@preferred) { @preferred } else { @due[0] }
  live here = end_of(@played.tracks[@mover])
  live beat: Size = @played.tracks[@mover].size

  fn walk(to: Square) {
    var next = copy @played
    next.step(@mover, @beat, to) catch refusal { return toasts.show(refusal.message(to, @cast)) }
    @moments.push(next)
    @preferred = 0
    @shown.follow()
  }

  <div class="house">
    <div class="stack">
      <RunStage
        run={@run}
        shown={@shown}
        offered={@here.neighbors().filter(to => @played.refusal(@mover, @beat, to) is none)}
        is_pickable={not @run.is_over}
        on.pick={walk(value)}
      />
      <div class="card panel" tabindex="-1">
        if @run.is_over {
          <CurtainCall played={@played}/>
        } else {
          <div role="status">
            <h2>
              <Costume actor={@mover} cast={@cast}/>" "
              <span><Name name={@cast[@mover]}/> "'s step for beat {@beat}"</span>
            </h2>
            <small>"Pick a blue square."</small>
          </div>
        }
        <div class="row">
          for actor in @due if actor != @mover and not @run.is_over {
            <button
              class="icon ghost"
              aria-label="Move {@cast[actor]} first"
              title="Move {@cast[actor]} first"
              on.click={@preferred = actor}
            >
              <Costume actor={actor} cast={@cast}/>
            </button>
          }
          if @played.score() == scene.cues.size { ovation(Book { tracks: @played.tracks }) }
          if not @run.is_over { <button on.click={walk(@here)}>"Stand still"</button> }
          <button disabled={@moments.is_empty()} on.click={_ = @moments.pop()}>
            <Icon name={icons.undo_2}/>
            "Undo"
          </button>
          <button class="ghost" disabled={@moments.is_empty()} on.click={@moments.clear()}>
            "Start over"
          </button>
        </div>
      </div>
      <Legend has_me={@run.my_part is not none}/>
    </div>
    <aside class="stack">
      <ScoreCard run={@run} shown={@shown}/>
      children()
    </aside>
  </div>
}
