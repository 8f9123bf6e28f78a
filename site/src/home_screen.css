.posters {
  display: grid;
  grid-template-columns: repeat(auto-fill, minmax(14rem, 1fr));
  gap: 1rem;
  margin: 0;
  padding: 0;
  list-style: none;
}

.poster { position: relative; display: grid; gap: 0.4rem; align-content: start; justify-items: start }
.poster :is(h2, p, .badge) { margin: 0 }
.poster:hover { border-color: var(--primary) }
.poster a { color: inherit; text-decoration: none; overflow-wrap: anywhere }
.poster a::after { content: ""; position: absolute; inset: 0 }

.floor-plan {
  width: 100%;
  height: 8.5rem;
  margin-bottom: 0.5rem;
  padding: 0.8rem;
  border-radius: var(--radius);
  background: repeating-linear-gradient(90deg, #3c0912 0, #701623 9px, #4a0c16 16px);
}

rect { fill: #cd9e61; stroke: #a87b43; stroke-width: 0.3 }
.lit { fill: #fbefd0 }
.blocked { fill: #3a2112 }
circle { fill: var(--costume); stroke: #fff; stroke-width: 0.6 }
