// Goes around each of a show's screens.
import router
import ../../share/bidi
import ../../src/shows
import ./layout { MemberLayout }
import ./names { Name }

pub view ShowLayout(id: Text, children: view()) at "/shows/{id}" in MemberLayout {
  live show = await Server.shows.playbill(id)

  <title>"{bidi.isolated(@show.title)} · The Late Shadow"</title>
  <header class="marquee">
    <hgroup>
      <h1><bdi>{@show.title}</bdi></h1>
      <p>
        if @show.is_director { "You direct" } else { "Directed by " <Name name={@show.director}/> }
      </p>
    </hgroup>
    <nav aria-label="This show">
      <ScreenLink screen="" href="/shows/{id}">"Stage"</ScreenLink>
      if @show.is_director {
        <ScreenLink screen="scene" href="/shows/{id}/scene">"Scene"</ScreenLink>
        <ScreenLink screen="book" href="/shows/{id}/book">"Book"</ScreenLink>
      }
      <ScreenLink screen="rehearse" href="/shows/{id}/rehearse">"Rehearse"</ScreenLink>
      <ScreenLink screen="runs" href="/shows/{id}/runs">"Runs"</ScreenLink>
      <ScreenLink screen="company" href="/shows/{id}/company">"Company"</ScreenLink>
    </nav>
  </header>
  children()
}

view ScreenLink(screen: Str, children: view(), ...a) {
  <a aria-current={if (router.segments().get(2) else "") == screen { "page" }} ...>
    children()
  </a>
}
