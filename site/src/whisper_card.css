/* A reversed column stays scrolled to the bottom, where the newest whisper is. */
.whispers {
  display: flex;
  flex-direction: column-reverse;
  gap: 0.5rem;
  max-height: 11rem;
  overflow-y: auto;
  overflow-wrap: anywhere;
}

b { margin-inline-end: 0.5rem; color: var(--primary-text) }
p { margin: 0 }
.badge { margin-inline-end: 0.4rem; vertical-align: middle }
