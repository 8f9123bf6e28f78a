// Who is in a show.
import router
import widgets/dialog
import ../../src/company
import ../../src/copies
import ../../src/shows { Actor, Playbill, Title }
import ./figures { Costume }
import ./invitation { InvitationCard }
import ./layout { Field }
import ./names { Name }
import ./show_layout { ShowLayout }

view CompanyScreen(id: Text) at "/shows/{id}/company" in ShowLayout {
  live show = await Server.shows.playbill(id)
  var asked_about: Actor? = none

  action dismiss(actor_id: Text) {
    overlap if running

    await Server.company.dismiss(id, actor_id)
  }

  <div class="house">
    <section class="stack">
      <h2>"The cast"</h2>
      if @show.cast.is_empty() { <p class="empty">"Nobody has joined yet."</p> }
      <ul class="list cast" tabindex="-1">
        for index, actor in @show.cast {
          <li>
            <Costume actor={index} cast={@show.cast.map(it => it.name)}/>
            <div>
              <b><Name name={actor.name}/></b>
              <small>
                match @show.scene.entrances.get(index) {
                  some(entrance) => "Enters on {entrance.name()}"
                  none => "Needs an entrance"
                }
              </small>
            </div>
            if @show.is_director {
              <button
                class="ghost"
                aria-label="Dismiss {actor.name}"
                on.click={@asked_about = actor}
              >
                "Dismiss"
              </button>
            }
          </li>
        }
      </ul>
    </section>
    <aside class="stack">
      if @show.is_director { <InvitationCard id={id}/> }
      <CopyButton show={@show}/>
      if @show.is_director { <CloseButton id={id}/> } else { <LeaveButton id={id}/> }
    </aside>
  </div>
  if @asked_about is some(actor) {
    <DismissalQuestion
      name={actor.name}
      on.answer={
        if value { dismiss(actor.id) }
        @asked_about = none
      }
    />
  }
}

// This stays up if the actor leaves, where `dialog.confirm` would go along with their row.
view DismissalQuestion(name: Str, on.answer: Bool) {
  <dialog.AlertDialog aria-label="Dismiss {name}?" on.close={on.answer(false)}>
    <h2>"Dismiss " <Name name={name}/> "?"</h2>
    <p class="muted">
      "The invitation code will change, so that they can't rejoin. A run that they're in will stop."
    </p>
    <footer>
      <button on.click={on.answer(false)}>"Cancel"</button>
      <button class="danger" on.click={on.answer(true)}>"Dismiss"</button>
    </footer>
  </dialog.AlertDialog>
}

view CopyButton(show: Playbill) {
  var is_asking = false

  action make_copy(title: Title) {
    skip if running

    id = await Server.copies.make(show.id, title)
    @is_asking = false  // This screen stays up while the next one loads.
    router.push("/shows/{id}")
  }

  // Once the copy has been asked for, it's too late to cancel it.
  fn cancel() {
    if not make_copy.running { @is_asking = false }
  }

  <button on.click={@is_asking = true}>"Copy the show"</button>
  if @is_asking {
    <dialog.Dialog aria-label="Copy this show" on.close={cancel()}>
      <h2>"Copy this show"</h2>
      <p class="muted">
        "You'll direct the copy. It has the scene as it's saved, and no cast, runs or whispers."
        if not show.is_director and show.book_actors is not none {
          " The prompt book is the director's secret, so the copy only gets one if the company has"
          " won this scene or been shown its solution."
        }
      </p>
      <form on.submit={make_copy(form)}>
        <Field label="Title" name="title" value={show.title} required autocomplete="off"/>
        <footer>
          <button type="button" disabled={make_copy.running} on.click={cancel()}>"Cancel"</button>
          <button class="primary">"Make the copy"</button>
        </footer>
      </form>
    </dialog.Dialog>
  }
}

view LeaveButton(id: Text) {
  action leave() {
    skip if running

    detail = "You'll need the invitation code to come back. A run that you're in will stop."
    if await dialog.confirm("Leave the company?", detail, accept: "Leave", is_destructive: true) {
      await Server.company.leave(id)
      router.replace("/")
    }
  }

  <button on.click={leave()}>"Leave the company"</button>
}

view CloseButton(id: Text) {
  action close() {
    skip if running

    detail = "It will be deleted for the whole company, with all of its runs."
    if await dialog.confirm("Close this show?", detail, accept: "Close it", is_destructive: true) {
      await Server.shows.close(id)
      router.replace("/")
    }
  }

  <button on.click={close()}>"Close the show for good"</button>
}
