.figure {
  position: absolute;
  inset: 0 auto auto 0;
  width: calc(100% / var(--columns));
  height: calc(100% / var(--rows));
  translate: calc(var(--column) * 100%) calc(var(--row) * 100%);
  border: 1px solid transparent;
  container: square / inline-size;
  transition: translate 0.45s ease-in-out;
  pointer-events: none;
}

.figure text { font: 700 33px var(--font-sans); text-anchor: middle; fill: #fff }

.figure svg { position: absolute; top: var(--strip); width: 100%; height: calc(100% - 2 * var(--strip)) }

@container square (width < 60px) {
  .figure svg { height: calc(100% - var(--strip)) }
  :global(.prompted) .figure svg { height: calc(100% - 2 * var(--strip)) }
}

.actor, .pencilled { z-index: 3 }
.actor path { fill: var(--costume); stroke: #fff; stroke-width: 3 }
.pencilled path { fill: #fff; stroke: var(--costume); stroke-width: 4 }
.pencilled text, .next_shadow text { fill: var(--costume) }
polygon { fill: #ffd84a; stroke: #3d230c; stroke-width: 3; stroke-linejoin: round }

/* Shadows lean away from the footlights, so that one still shows behind an actor on its square. */
.shadow { z-index: 2 }
.shadow path, .next_shadow path { transform: skewX(24deg) scale(1.08, 1); transform-origin: 50px 64px }
.shadow path { fill: color-mix(in srgb, var(--costume) 32%, #000) }
.next_shadow text { stroke: #f6e3bd; stroke-width: 8; stroke-linejoin: round; paint-order: stroke }
.next_shadow path { fill: #0001; stroke: var(--costume); stroke-width: 3; stroke-dasharray: 6 4 }
.shadow text, .next_shadow text { translate: -3px 0 }

.route polyline { fill: none; stroke: var(--costume); stroke-width: 4; stroke-dasharray: 0 9; stroke-linecap: round }
.route circle { fill: #fff; stroke: var(--costume); stroke-width: 2.5 }
.route text { fill: var(--costume); font: 700 15px var(--font-sans); text-anchor: middle }
.claimed circle { fill: var(--costume); stroke: #fff }
.claimed text { fill: #fff }

.legend {
  display: flex;
  flex-wrap: wrap;
  justify-content: center;
  gap: 0.3rem 1.1rem;
  padding: 0;
  color: var(--muted-foreground);
  font-size: 0.8rem;
}

.legend li { display: flex; align-items: center; gap: 0.4rem }
.legend svg { width: 1.6rem; height: 1.6rem; border-radius: 0.25rem; background: #d9ac70 }

.costume {
  display: inline-grid;
  flex: none;
  place-items: center;
  width: 1.9rem;
  height: 1.9rem;
  border: 1.5px solid #fff;
  border-radius: 50%;
  background: var(--costume);
  color: #fff;
  font: 700 0.8rem var(--font-sans);
  white-space: nowrap;
}

@media (prefers-reduced-motion: reduce) {
  .figure { transition: none }
}
