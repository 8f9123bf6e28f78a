.cue-fields { display: grid; grid-template-columns: 1fr 4.5rem auto; gap: 0.5rem; align-items: end }
