.routes { position: absolute; z-index: 3; inset: 0; width: 100%; height: 100%; pointer-events: none }

/* This hangs on the valance, above the boards. */
.plaque {
  position: absolute;
  inset: auto auto calc(100% + 0.25rem) 50%;
  margin: 0;
  padding: 0.1rem 1rem;
  translate: -50%;
  border: 2px solid #d9a441;
  border-radius: 1rem;
  background: #24140c;
  color: #ffe9ad;
  font: 600 1rem/1.4 var(--font-heading);
  white-space: nowrap;
}

.plaque.previewing { border-color: #9cc8ff; background: #14335c; color: #fff }

.timeline { display: flex; flex-wrap: wrap; justify-content: center; gap: 0.25rem }

.beat {
  display: grid;
  place-content: center;
  width: 2rem;
  height: 2rem;
  min-height: 0;
  border: 1.5px solid transparent;
  border-radius: 50%;
  color: var(--muted-foreground);
  font-size: 0.85rem;
}

.beat.played, .beat:enabled:hover { background: var(--muted); color: var(--foreground) }
.beat.has-cue { border-color: var(--primary); color: var(--primary-text) }
.beat.has-cue.hit { border-color: #52c47d; background: #14532d; color: #fff }
.beat.has-cue.missed { border-color: #f0707f; background: #6e1221; color: #fff }
.beat[aria-pressed=true] { box-shadow: 0 0 0 1.5px var(--background), 0 0 0 3.5px var(--foreground) }

/* A second row of beats would push the controls out of the window. */
@media (width > 72rem) {
  .timeline { flex-wrap: nowrap }
  .beat { flex: 0 1 2rem; min-width: 0; height: auto; aspect-ratio: 1 }
}

.score { color: var(--primary-text); font: 500 1.15rem var(--font-heading) }

.roses { position: absolute; z-index: 5; inset: 0; overflow: hidden; pointer-events: none }
.roses span { position: absolute; color: #7a1424; animation: thrown 1.2s ease-in backwards }
.roses span:nth-child(odd) { rotate: -70deg }
.roses :global(svg) { width: 5cqw; height: 5cqw; fill: #e23b5a; stroke-width: 1.5 }

@keyframes thrown {
  from { translate: 0 -100cqw; rotate: 300deg; opacity: 0 }
}

@media (prefers-reduced-motion: reduce) {
  .roses span { animation: none }
}
