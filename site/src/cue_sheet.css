.cues { display: grid; gap: 2px; margin: 0 -0.5rem; padding: 0; list-style: none }

.cue {
  display: flex;
  align-items: center;
  gap: 0.7rem;
  width: 100%;
  padding: 0.35rem 0.5rem;
  border-radius: var(--radius);
  text-align: start;
}

.cue:hover, .cue[aria-pressed=true] { background: var(--muted) }
.cue small { display: block; color: var(--muted-foreground) }
.cue-words { flex: 1; min-width: 0; overflow-wrap: anywhere; white-space: normal }
.cue-words b { font-weight: 500 }

.cue-beat { flex: 0 0 2rem; font: 1.3rem/1 var(--font-heading); text-align: center }
.cue-beat small { font: 0.65rem/1.3 var(--font-sans) }
[aria-pressed=true] .cue-beat { color: var(--primary-text) }
