// Draws a prompt: its lines under the cue, its tags on the marks, and the key to those.
import ../../share/performance { shadow_delay }
import ../../share/prompt { Filler, Prompt }
import ./labels { labels_for }
import ./staging { Staging }
import ./tags { LabelledTag, TagKind }

pub view PromptLines(given: Prompt, staging: Staging) {
  <ul class="prompt-lines" aria-label="The prompt for beat {given.beat}">
    for filler in given.fillers key filler.mark.name() {
      <li>
        <FillerLabel filler={filler} cast={staging.cast}/>
        <span class="names">"{filler.mark.name()}: {filler.who(staging.cast)}"</span>
        if filler.is_too_late(staging.performance, given.beat) {
          <span class="badge danger">"too late"</span>
        }
      </li>
    }
  </ul>
}

// Once a mark has been prompted, its tag has its filler's label.
pub view PromptTag(kind: TagKind, beat: Int, filler: Filler, cast: [Text], ...span) {
  <LabelledTag kind={kind} beat={beat} ...><FillerLabel filler={filler} cast={cast}/></LabelledTag>
}

// Says what a prompt's tags mean, if there's a prompt. Its examples come from the first.
pub view PromptKey(prompts: [Prompt], cast: [Text]) {
  given = prompts.first() else return
  example = given.fillers.first() else return
  label = labels_for(cast)[example.actor]
  beat = max(given.beat, shadow_delay)  // Until then, shadows are in the wings.

  <ul class="prompt-key" aria-label="What a prompt's tags mean">
    for is_shadow in [false, true] {
      who = if is_shadow { "{label}'s shadow" } else { "actor {label}" }
      filler = Filler { ..example, is_shadow }
      <li>
        <PromptTag kind={:chalk} beat={beat} filler={filler} cast={cast} aria-hidden="true"/>
        <span class="meaning">"Example prompt: {who} fills that mark on beat {beat}"</span>
      </li>
    }
  </ul>
}

// An actor's label, which is dark and leans if it stands for their shadow.
view FillerLabel(filler: Filler, cast: [Text]) {
  <span class="filler costume-{filler.actor}" class.by-shadow={filler.is_shadow} aria-hidden="true">
    {labels_for(cast)[filler.actor]}
  </span>
}
