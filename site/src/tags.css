/* --tag-size and --strip come from the stage, or from the prompt's key. */
.due, .chalk { position: absolute; z-index: 4; font-size: var(--tag-size); line-height: var(--strip); text-align: center }

.due {
  inset: 0 0 auto auto;
  padding: 0 0.3em;
  border-radius: 0 0 0 0.5em;
  background: #7a1424;
  color: #fff;
  font-weight: 600;
}

:global(.filled) .due { background: #157a3c }

.chalk {
  inset: auto 0 0 auto;
  padding: 0 0.35em;
  border: 1px dashed #7a1424;
  border-radius: 0.4em;
  background: #f6e3bd;
  color: #7a1424;
  line-height: calc(var(--strip) - 2px);
}

.labelled { display: flex; padding-left: 0; overflow: hidden; white-space: pre }

/* This is as wide as a square, so that it can tell when they're small. */
.tag-words { position: absolute; inset: 100% auto auto 0; width: calc(100% / var(--columns) - 2px); container: square / inline-size }
.tag-words div { display: none; gap: 0.4rem; width: max-content; padding: 2px 0.4rem 0 0; background: #24140c }
.tag-words span { position: static }

/* A small square has one strip, where its tags are just numbers. Their words go under the stage. */
@container square (width < 60px) {
  :global(.square) :is(.due, .chalk) { inset: 0 0 auto auto; width: 12px; padding: 0; border-inline: 0; border-radius: 2px }
  :global(.square) .due:not(:last-child) { right: 12px }
  .word { font-size: 0; line-height: 0 }
  .tag-words div { display: flex }

  :global(.prompted .square) :is(.due, .chalk) { right: 0; width: auto; min-width: 12px }
  :global(.prompted .square) .chalk { inset: auto 0 0 auto; border-inline: 1px dashed }
  .chalk.labelled .word { font-size: inherit; line-height: inherit }
}
