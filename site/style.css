@import "stet/look";

/* A dark house, with brass and candlelight. */
@palette { color: #e2ad4a; gray: warm }

:root {
  --font-heading: "Iowan Old Style", "Palatino Linotype", Palatino, Georgia, serif;
  --font-size: 15px;
}

.brand { font-family: var(--font-heading); font-size: 1.15rem }

h1 { font-size: 1.8rem; font-weight: 500 }
h2 { font-family: var(--font-heading); font-size: 1.15rem; font-weight: 500 }

/* A name can be a hundred letters with no space. */
p, h2, .list > li > div, .toasts, .names { overflow-wrap: anywhere }

/* A stage or a list, with a column of cards beside it. */
.house { display: grid; grid-template-columns: minmax(0, 1fr) 22rem; gap: 1.5rem; align-items: start }
.house, .house form { max-width: none }
.house .card { padding: 1rem; --gap: 0.65rem }
.one-line { display: grid; grid-template-columns: minmax(0, 1fr) auto; gap: 0.5rem }
.one-line input { width: 100% }
.pair { display: grid; grid-template-columns: 1fr 1fr; gap: 0.75rem }

@media (max-width: 56rem) {
  .house { grid-template-columns: minmax(0, 1fr) }
}

/* What there is to do next, under the stage. */
.panel { display: flex; flex-wrap: wrap; align-items: center; gap: 0.6rem 1rem }
.panel > :first-child { flex: 1 1 14rem; overflow-wrap: anywhere }
.panel > * { margin: 0 }
.panel small { display: block; color: var(--muted-foreground) }
.footnotes { justify-content: center }

/* Each actor's color. */
.costume-0 { --costume: #c92a4b }
.costume-1 { --costume: #1668c7 }
.costume-2 { --costume: #0b7f62 }
.costume-3 { --costume: #7c3fcf }
.costume-4 { --costume: #c2500a }
.costume-5 { --costume: #b3239a }

.sign-in { width: 100%; max-width: 24rem; margin-inline: auto }
.signed-out { visibility: hidden }
.sign-in-again { width: 26rem; border: 0; background: none; box-shadow: none }
.sign-in-again[open] { display: grid; gap: 1rem }
.sign-in-again > .row { order: -1 }
.sign-in-again::backdrop { background: var(--background) }
fieldset[name=code] { display: contents }
