// Where the director replays the prompt book, and the company a run's solution.
import ../../src/books
import ../../src/prompts
import ../../src/shows
import ./names { Name }
import ./replay { Replay }
import ./show_layout { ShowLayout }
import ./staging { Staging }
import ./understudies { with_understudies }

view BookScreen(id: Text) at "/shows/{id}/book" in ShowLayout {
  live show = await Server.shows.playbill(id)
  live book = await Server.books.current(id)

  if not @show.is_director {
    <p class="empty">"Only " <Name name={@show.director}/> " can read the prompt book."</p>
  } else if @book is some(book) {
    cast = with_understudies(@show.cast.map(actor => actor.name), book.tracks.size)
    staging = Staging.of_steps(book.performed(@show.scene), cast)
    <Replay staging={staging} title="The prompt book" billing="Prompt book"/>
  } else {
    <div class="empty">
      <h2>"No prompt book yet"</h2>
      <p>"Hit every cue in a rehearsal and keep it, or improvise a scene, which brings its own."</p>
    </div>
  }
}

view SolutionScreen(id: Text, number: Int) at "/shows/{id}/runs/{number}/solution" in ShowLayout {
  live solution = await Server.prompts.solution(id, number)

  <Replay
    staging={Staging.of_run(@solution)}
    title="The solution to run {number}, not what was played"
    billing="Solution"
  >
    <a class="button" href="/shows/{id}/runs/{number}">"See what was played"</a>
  </Replay>
}
