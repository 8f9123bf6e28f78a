// Handing out a show's invitation code, and using one.
import browser
import icons { Icon }
import router
import unicode
import widgets/toasts
import ../../src/company
import ./layout { MemberLayout }
import ./names { Name, Names }

// Only a director is shown this.
pub view InvitationCard(id: Text) {
  live found = Server.company.code(id)

  action copy_link(code: Text) {
    skip if running

    if await Clipboard.write("{window.origin}/join/{code}") {
      toasts.show("The link is copied. Send it to your friends.", kind: :success)
    } else {
      toasts.show("Your browser wouldn't copy the link. Send the code instead.", kind: :warning)
    }
  }

  <section class="card stack">
    <h2>"Invite your friends"</h2>
    if @found is some(code) {
      <output class="ticket" aria-label="Invitation code">{code}</output>
      <div class="row">
        <button on.click={copy_link(code)}><Icon name={icons.link}/>"Copy the link"</button>
        <button class="ghost" on.click={await Server.company.renew_code(id)}>"New code"</button>
      </div>
      <small class="muted">"Anyone who has it can join the cast, until you make a new one."</small>
    }
  </section>
}

// A whole link may be given for its code. The rest of it is ignored, including its site.
fn code_in(typed: Str) -> Text {
  segments = typed.cut('#').0.cut('?').0.split('/').list()
  if segments.find_last_where(it => it == "join") is some(at)
      and segments.get(at + 1) is some(code) {
    return unicode.trim(code.percent_decode() else code)
  }

  unicode.trim(typed)
}

// The code becomes part of an address, which can't be blank or just dots.
type TypedCode = Text
  where code_in(it).bytes.any(byte => byte is '0'..='9' | 'A'..='Z' | 'a'..='z'),
    "Enter the code that you were sent."

pub view CodeForm() {
  fn open_invitation(code: TypedCode) { router.push("/join/{code_in(code)}") }

  <form class="card" on.submit={open_invitation(form)}>
    <h2>"Join a friend's show"</h2>
    <div class="one-line">
      <div>
        <input
          name="code"
          aria-label="Invitation code"
          placeholder="Invitation code"
          required
          autocomplete="off"
        />
      </div>
      <button>"Find it"</button>
    </div>
  </form>
}

view JoinScreen(code: Text) at "/join/{code}" in MemberLayout {
  live invited = await Server.company.invitation(code)

  <title>"You're invited"</title>
  <article class="card stack invited">
    <p class="muted"><Name name={@invited.director}/> " invites you to act in"</p>
    <h1><bdi>{@invited.title}</bdi></h1>
    if not @invited.cast.is_empty() {
      <p class="muted">"With " <Names names={@invited.cast}/></p>
    }
    if @invited.joined_show_id is some(id) {
      <a class="button primary" href="/shows/{id}">"Go to your show"</a>
    } else {
      <button
        class="primary"
        on.click={
          id = await Server.company.join(code)
          router.replace("/shows/{id}")
        }
      >
        "Join the cast"
      </button>
    }
  </article>
}
