.prompt-lines { display: grid; gap: 0.2rem; margin: 0.25rem 0.5rem 0.5rem 3.2rem; padding: 0; list-style: none }
.prompt-lines li { display: flex; align-items: baseline; gap: 0.45rem }
.prompt-lines .filler { min-width: 1.7rem; box-shadow: 0 0 0 1px #fff8; font-size: 0.8rem }
.badge { flex: none }

.filler {
  display: inline-block;
  flex: none;
  padding: 0 0.2em;
  border-radius: 3px;
  background: var(--costume);
  color: #fff;
  font-weight: 700;
  text-align: center;
  white-space: nowrap;
}

.by-shadow { background: color-mix(in srgb, var(--costume) 32%, #000); font-style: italic }
:global(.labelled) .filler { min-width: 1.4em; border-radius: 0; font-size: max(11px, 1em) }

.prompt-key {
  --tag-size: 12px;
  --strip: 18px;
  display: flex;
  flex-wrap: wrap;
  justify-content: center;
  gap: 0.3rem 1.1rem;
  width: 100%;
  padding: 0;
  color: var(--muted-foreground);
  font-size: 0.8rem;
}

.prompt-key li { display: flex; align-items: center; gap: 0.4rem }
.prompt-key :global(.chalk) { position: static; flex: none; box-shadow: 0 0 0 2px #d9ac70 }
