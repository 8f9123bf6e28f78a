.cue-fields { display: grid; grid-template-columns: 1fr 4.5rem auto; gap: 0.5rem; align-items: end }

/* Save stays in the window however many cues there are, and so does the reason that it's refused. */
@media (width > 56rem) {
  .saving, form > :global(.form-error) { position: sticky; z-index: 6; bottom: 0 }
  .saving { --gap: 0.5rem; margin-block: -0.6rem; padding-block: 0.6rem; background: var(--background) }
  .card :global(:is(input, select, button)) { scroll-margin-bottom: 8rem }

  form > :global(.form-error) { grid-area: 1 / 1; align-self: end; bottom: 0.6rem }
  form:has(> :global(.form-error)) > div.stack { grid-area: 1 / 1; padding-bottom: 4rem }
}
