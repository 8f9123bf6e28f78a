.marquee { align-items: end; border-bottom: 1px solid var(--border) }
hgroup { display: flex; flex-wrap: wrap; align-items: baseline; gap: 0 0.9rem; padding-bottom: 0.5rem }
h1 { overflow-wrap: anywhere }
nav { display: flex; flex-wrap: wrap; gap: 0 clamp(0.9rem, 2vw, 1.5rem) }

a {
  padding: 0.6rem 0;
  border-bottom: 2px solid transparent;
  color: var(--muted-foreground);
  font-weight: 500;
  text-decoration: none;
}

a:hover, a[aria-current] { color: var(--foreground) }
a[aria-current] { border-color: var(--primary) }
