.proscenium {
  --velvet: repeating-linear-gradient(90deg, #4a0b16 0, #8c1c2c 9px, #5d0f1c 16px);
  --wing: clamp(0.6rem, 3.5%, 1.75rem);
  position: relative;
  width: 100%;
  /* The whole stage stays in the window, along with the controls under it. */
  max-width: calc(max(17rem, 100dvh - 25rem) * var(--columns) / var(--rows) + 3rem);
  margin-inline: auto;
  padding: 1.9rem var(--wing) 1.1rem;
  border-radius: 1rem 1rem 0.4rem 0.4rem;
  background:
    radial-gradient(circle, #ffe9ad 0 2.5px, #ffcf6b55 4px, transparent 8px) bottom / 10% 1.1rem repeat-x,
    linear-gradient(#24140c, #24140c) bottom / 100% 1.1rem no-repeat,
    var(--velvet);
  box-shadow: 0 1rem 3rem #0008;
}

/* The valance. */
.proscenium::before {
  content: "";
  position: absolute;
  inset: 0 0 auto;
  height: 1.9rem;
  border-radius: 1rem 1rem 0 0;
  background: radial-gradient(50% 85% at 50% 0, #a32336, #6e1221 86%, #d9a441 88% 97%, transparent 100%) 0 0 / 12.5% 100%;
}

.boards {
  position: relative;
  display: grid;
  grid-template: repeat(var(--rows), minmax(0, 1fr)) / repeat(var(--columns), minmax(0, 1fr));
  aspect-ratio: var(--columns) / var(--rows);
  container-type: inline-size;
  direction: ltr;
  background:
    radial-gradient(90% 90% at 50% 60%, #fff2cf55, transparent 55%, #3a1a0866),
    repeating-linear-gradient(#d9ac70 0 15px, #cd9e61 15px 16px, #d4a568 16px 31px, #c8985b 31px 32px);
}

/* A square's name and tags keep to a strip along its top and its bottom, which figures stay off.
   These are used inside a square or a figure, where 100cqw is one square's width. */
.boards { --tag-size: clamp(9px, 14cqw, 12px); --strip: calc(var(--tag-size) + 3px) }

.square {
  position: relative;
  container: square / inline-size;
  width: 100%;
  height: 100%;
  min-height: 0;
  padding: 0;
  border: 1px solid #4a2a1030;
  border-radius: 0;
  background: none;
  color: #3d230c;
  opacity: 1;
  transition: background-color 0.25s;
}

.square:disabled { cursor: default }
.square:enabled:hover:not(.mark) { background-color: #fff3 }
.square:focus-visible { outline: 3px solid #1b1209; outline-offset: -3px }

.name {
  position: absolute;
  z-index: 4;
  inset: 0 auto auto 0;
  padding: 0 0.3em;
  border-radius: 0 0 0.3em;
  font-size: var(--tag-size);
  line-height: var(--strip);
  text-align: center;
}

:is(.filled, .offered) .name { background: #fffbe8 }

.square.mark { background-color: #fffbe8b0; box-shadow: inset 0 0 0 3px #fff, 0 0 1.2rem #fff6d0 }
.square.filled { background-color: #9ff0b4d0; box-shadow: inset 0 0 0 3px #157a3c, 0 0 1.4rem #b6ffc9 }

/* A prompt's labels need both strips, so the smallest squares grow taller to fit a figure between. */
.prompted { width: 100%; min-height: calc(var(--rows) * 56px) }

@container square (width < 60px) {
  .name { padding: 0 }
}

.offered::after {
  content: "";
  position: absolute;
  inset: 1px;
  border: 2px solid #1558b0;
  border-radius: 6%;
  box-shadow: inset 0 0 30cqw #2f8cffc0;
}

.scenery .name { opacity: 0 }

.prop {
  position: absolute;
  inset: 4%;
  display: grid;
  place-items: center;
  border-radius: 10%;
  background: linear-gradient(#5a3720, #3a2112);
  box-shadow: 0 3px 5px #0006;
  color: #d8b27c;
}

.prop :global(svg) { width: 52%; height: 52%; stroke-width: 1.4 }
