.matrix-screen { display: grid; gap: 1rem; }

.sheet { display: flex; flex-direction: column; min-width: 0; max-height: 88dvh; overflow: hidden; }

@media screen and (min-width: 64rem) {
  .matrix-screen { grid-template: minmax(0, 1fr) / minmax(0, 1fr) 18.5rem; height: 100%; min-height: 26rem; }
  .sheet { max-height: none; }
}
