// The company's chat.
import icons { Icon }
import widgets/relative_time { RelativeTime }
import ../../src/whispers
import ./names { Name }

pub view WhisperCard(id: Text) {
  live found = Server.whispers.recent(id)

  <section class="card stack">
    <h2>"Stage whispers"</h2>
    <div class="whispers" role="log" aria-label="Whispers" tabindex="0">
      if @found is some(said) {
        if said.is_empty() {
          <small class="muted">"Agree here on who takes which mark."</small>
        }
        for whisper in said {
          <div>
            <small class="muted">
              if whisper.is_directors { <DirectorsMark/> }
              <b><Name name={whisper.author}/></b>
              <RelativeTime at={whisper.sent} is_past={true}/>
            </small>
            <p>{whisper.text}</p>
          </div>
        }
      }
    </div>
    <form
      on.submit={
        await Server.whispers.send(id, form)
        form.reset()
      }
    >
      <div class="one-line">
        <div>
          <input
            name="text"
            aria-label="Whisper"
            placeholder="Whisper to the company"
            required
            autocomplete="off"
          />
        </div>
        <button class="icon" aria-label="Send"><Icon name={icons.send_horizontal}/></button>
      </div>
    </form>
  </section>
}

// A name is only ever plain text, so it can't pass for this picture, even to a screen reader.
view DirectorsMark() {
  <span class="badge primary" role="img" aria-label="Director">
    <Icon name={icons.megaphone}/>
    "Director"
  </span>
}
