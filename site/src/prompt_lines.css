.prompt-lines { display: grid; gap: 0.2rem; margin: 0.25rem 0.5rem 0.5rem 3.2rem; padding: 0; list-style: none }
li { display: flex; align-items: baseline; gap: 0.45rem }
li .filler { min-width: 1.7rem; box-shadow: 0 0 0 1px #fff8; font-size: 0.8rem }
.badge { flex: none }

.filler {
  display: inline-block;
  flex: none;
  padding: 0 0.2em;
  border-radius: 3px;
  background: var(--costume);
  color: #fff;
  font-weight: 700;
  text-align: center;
  white-space: nowrap;
}

.by-shadow { background: color-mix(in srgb, var(--costume) 32%, #000); font-style: italic }
