.ticket {
  padding: 0.6rem;
  border: 2px dashed var(--primary);
  border-radius: var(--radius);
  color: var(--primary-text);
  font: 600 1.25rem ui-monospace, monospace;
  letter-spacing: 0.08em;
  text-align: center;
  user-select: all;
}

.invited {
  width: min(30rem, 100%);
  margin: 8vh auto 0;
  padding: 3rem 2rem;
  border: 4px double var(--primary);
  text-align: center;
  overflow-wrap: anywhere;
}

.invited > * { margin: 0 auto }
