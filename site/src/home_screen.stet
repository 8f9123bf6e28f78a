// The first screen lists a member's shows.
import ../../src/shows
import ./layout { Field, MemberLayout }

view Home() at "/" in MemberLayout {
  live posters = await Server.shows.mine()

  <h1>"Your shows"</h1>
  <ul class="list">
    for poster in @posters { <li>{poster.title}</li> }
  </ul>
  <form class="card" on.submit={_ = await Server.shows.create(form)}>
    <Field label="Title" name="title" required/>
    <button class="primary">"Start the show"</button>
  </form>
}
