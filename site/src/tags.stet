// The tags on a stage's marks, which say what beat each is wanted on.
import ../../share/scene { Cue }

// The cue at hand is `due`, and the one after it is chalked in.
pub table TagKind | word: Str {
  due             | "beat"
  chalk           | "then"
}

pub data TaggedCue { key kind: TagKind, cue: Cue }

pub view Tag(kind: TagKind, beat: Int) {
  <span class={kind.name}><span class="word">"{kind.word} "</span>"{beat}"</span>
}

// `children` take the word's place.
pub view LabelledTag(kind: TagKind, beat: Int, children: view(), ...span) {
  <span class="{kind.name} labelled" ...>children()<span class="word">" {beat}"</span></span>
}

// Spells the tags out under a stage whose squares are too small for their words.
pub view TagWords(cues: [TaggedCue]) {
  <div class="tag-words" aria-hidden="true">
    <div>
      for tagged in cues {
        <span class={tagged.kind.name}>"{tagged.kind.word} {tagged.cue.beat}"</span>
      }
    </div>
  </div>
}
