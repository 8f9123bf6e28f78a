// Where a member of the company rehearses their show's scene.
import ../../src/shows
import ./book_status { BookStatus }
import ./keep_button { KeepButton }
import ./rehearsal { Rehearsal }
import ./show_layout { ShowLayout }

view RehearsalScreen(id: Text) at "/shows/{id}/rehearse" in ShowLayout {
  live show = await Server.shows.playbill(id)

  <Rehearsal
    key={@show.scene}
    scene={@show.scene}
    names={@show.cast.map(actor => actor.name)}
    me={@show.my_part}
  >
    view ovation(book) {
      if @show.is_director { <KeepButton show={@show} book={book}/> }
    }
    <BookStatus show={@show}/>
    <p class="muted">
      "Work the scene out by yourself. Nobody else sees this, and it isn't saved"
      if @show.is_director { " unless you win, and keep it as the prompt book." } else { "." }
    </p>
  </Rehearsal>
}
