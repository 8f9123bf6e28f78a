.figure {
  position: absolute;
  inset: 0 auto auto 0;
  width: calc(100% / var(--columns));
  height: calc(100% / var(--rows));
  translate: calc(var(--column) * 100%) calc(var(--row) * 100%);
  transition: translate 0.45s ease-in-out;
  pointer-events: none;
}

.figure text { font: 700 24px var(--font-sans); text-anchor: middle; fill: #fff }

.actor { z-index: 3 }
.actor path { fill: var(--costume); stroke: #fff; stroke-width: 3 }

.costume {
  display: inline-grid;
  flex: none;
  place-items: center;
  width: 1.6rem;
  height: 1.6rem;
  border: 1.5px solid #fff;
  border-radius: 50%;
  background: var(--costume);
  color: #fff;
  font-size: 0.8rem;
  font-weight: 700;
}

@media (prefers-reduced-motion: reduce) {
  .figure { transition: none }
}
