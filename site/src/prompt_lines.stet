// What the company reads of a prompt.
import ../../share/prompt { Filler, Prompt }
import ../../src/runs { RunView }
import ./labels { labels_for }

pub view PromptLines(given: Prompt, run: RunView) {
  <ul class="prompt-lines" aria-label="The prompt for beat {given.beat}">
    for filler in given.fillers key filler.mark.name() {
      <li>
        <FillerLabel filler={filler} cast={run.cast}/>
        <span class="names">"{filler.mark.name()}: {filler.who(run.cast)}"</span>
        if filler.is_too_late(run.performance, given.beat) {
          <span class="badge danger">"too late"</span>
        }
      </li>
    }
  </ul>
}

// An actor's label, which is dark and leans if it stands for their shadow.
pub view FillerLabel(filler: Filler, cast: [Text]) {
  <span class="filler costume-{filler.actor}" class.by-shadow={filler.is_shadow} aria-hidden="true">
    {labels_for(cast)[filler.actor]}
  </span>
}
