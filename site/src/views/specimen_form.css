.panel { padding-bottom: 0.75rem; }

.muted { margin: 0.6rem 1rem; font-size: 0.85rem; }

footer { margin: 0.5rem 1rem 0.25rem; }

.trait {
  display: grid;
  grid-template-columns: 7.25rem auto minmax(0, 1fr) 2rem;
  align-items: center;
  gap: 0.5rem;
  min-height: 2.9rem;
  padding: 0.2rem 0.6rem 0.2rem 1rem;
}

label { display: block; margin: 0; font-weight: 600; overflow-wrap: anywhere; }

.dependent label::before { content: "↳ " / ""; color: var(--muted-foreground); font-weight: 400; }

.trait:has(.locked) label { color: var(--muted-foreground); font-weight: 400; }

.locked { grid-column: span 2; margin: 0; color: var(--muted-foreground); font-size: 0.8rem; font-style: italic; }

.trait > input { width: 100%; min-width: 0; margin: 0; }

.trait :global(.multi-select) { margin: 0; }
.trait :global(.multi-select input) { min-width: 2rem; flex-basis: 2rem; }
.trait :global(.chip) { border-radius: 1rem; background: var(--resin-light); color: var(--resin-ink); }
.trait :global(.chip-remove) { color: inherit; }
.trait :global(.floating-panel) { max-width: min(26rem, 100vw - 1.25rem); }
.trait :global([role="option"]) { overflow-wrap: anywhere; white-space: normal; }

@media (max-width: 40rem) {
  .trait { grid-template-columns: 5.75rem auto minmax(0, 1fr) 2rem; }
}
