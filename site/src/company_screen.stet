// Who is in a show.
import router
import widgets/dialog
import ../../src/company
import ../../src/shows { Actor }
import ./figures { Costume }
import ./invitation { InvitationCard }
import ./show_layout { ShowLayout }

view CompanyScreen(id: Text) at "/shows/{id}/company" in ShowLayout {
  live show = await Server.shows.playbill(id)
  var asked_about: Actor? = none

  action dismiss(actor_id: Text) {
    overlap if running

    await Server.company.dismiss(id, actor_id)
  }

  <div class="house">
    <section class="stack">
      <h2>"The cast"</h2>
      if @show.cast.is_empty() { <p class="empty">"Nobody has joined yet."</p> }
      <ul class="list cast" tabindex="-1">
        for index, actor in @show.cast {
          <li>
            <Costume actor={index} cast={@show.cast.map(it => it.name)}/>
            <div>
              <b>{actor.name}</b>
              <small>
                match @show.scene.entrances.get(index) {
                  some(entrance) => "Enters on {entrance.name()}"
                  none => "Needs an entrance"
                }
              </small>
            </div>
            if @show.is_director {
              <button
                class="ghost"
                aria-label="Dismiss {actor.name}"
                on.click={@asked_about = actor}
              >
                "Dismiss"
              </button>
            }
          </li>
        }
      </ul>
    </section>
    <aside class="stack">
      if @show.is_director {
        <InvitationCard id={id}/>
        <CloseButton id={id}/>
      } else {
        <LeaveButton id={id}/>
      }
    </aside>
  </div>
  if @asked_about is some(actor) {
    <DismissalQuestion
      name={actor.name}
      on.answer={
        if value { dismiss(actor.id) }
        @asked_about = none
      }
    />
  }
}

// This stays up if the actor leaves, where `dialog.confirm` would go along with their row.
view DismissalQuestion(name: Str, on.answer: Bool) {
  <dialog.AlertDialog aria-label="Dismiss {name}?" on.close={on.answer(false)}>
    <h2>"Dismiss {name}?"</h2>
    <p class="muted">
      "The invitation code will change, so that they can't rejoin. A run that they're in will stop."
    </p>
    <footer>
      <button on.click={on.answer(false)}>"Cancel"</button>
      <button class="danger" on.click={on.answer(true)}>"Dismiss"</button>
    </footer>
  </dialog.AlertDialog>
}

view LeaveButton(id: Text) {
  action leave() {
    skip if running

    detail = "You'll need the invitation code to come back. A run that you're in will stop."
    if await dialog.confirm("Leave the company?", detail, accept: "Leave", is_destructive: true) {
      await Server.company.leave(id)
      router.replace("/")
    }
  }

  <button on.click={leave()}>"Leave the company"</button>
}

view CloseButton(id: Text) {
  action close() {
    skip if running

    detail = "It will be deleted for the whole company, with all of its runs."
    if await dialog.confirm("Close this show?", detail, accept: "Close it", is_destructive: true) {
      await Server.shows.close(id)
      router.replace("/")
    }
  }

  <button on.click={close()}>"Close the show for good"</button>
}
