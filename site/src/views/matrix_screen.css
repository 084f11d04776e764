.matrix-screen { display: grid; gap: 1rem; }

.sheet { display: flex; flex-direction: column; min-width: 0; max-height: 84dvh; overflow: hidden; }

.sheet > header > .title {
  flex: 0 1 auto;
  field-sizing: content;
  width: auto;
  max-width: 100%;
  margin: 0 0 0 -0.4rem;
  padding-inline: 0.4rem;
  background: none;
  font-family: var(--font-heading);
  font-size: 1.2rem;
  font-weight: 700;
}

.title:not(:hover, :focus) { border-color: transparent; box-shadow: none; }

#totals { margin: 0 auto 0 0; font-size: 0.85rem; }

.empty { flex: 3; margin: 1rem; }

@media screen and (min-width: 64rem) {
  .matrix-screen { grid-template: minmax(0, 1fr) / minmax(0, 1fr) 18.5rem; height: 100%; min-height: 26rem; }
  .sheet { max-height: none; }
}
