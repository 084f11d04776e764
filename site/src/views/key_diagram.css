.diagram {
  --line: color-mix(in srgb, var(--input) 65%, transparent);
  position: relative;
  display: flex;
  align-items: center;
  justify-content: safe center;
  padding: 1.25rem;
  overflow-x: auto;
  font-size: 0.85rem;
  overflow-wrap: anywhere;
}

.diagram > * { flex: none; }

ul { position: relative; flex: none; margin: 0; padding: 0 0 0 1.1rem; list-style: none; }

li { position: relative; display: flex; align-items: center; margin: 0; padding-left: 1.1rem; }

/* These draw the stem out of a question, the upright beside its leads, and the twig to each. */
ul::before,
li::before,
li::after { content: ""; position: absolute; left: 0; }

ul::before,
li::after { top: calc(50% - 1px); width: 1.1rem; border-top: 2px solid var(--line); }

li::before { top: 0; bottom: 0; border-left: 2px solid var(--line); }
li:first-child::before { top: 50%; }
li:last-child::before { bottom: 50%; }

.lead { display: flex; flex: none; align-items: center; margin-block: 0.15rem; }
.lead > :global(*) { max-width: 12rem; width: max-content; }
.lead :global(.value) { border-radius: 0.6rem; white-space: normal; }
.lead::after { content: ""; flex: none; width: 1.1rem; border-top: 2px solid var(--line); }

.question,
.ending { flex: none; max-width: 22rem; margin-block: 0.35rem; padding: 0.25rem 0.7rem; }

.question {
  display: flex;
  align-items: center;
  gap: 0.4rem;
  border: 1.5px solid var(--input);
  border-radius: 0.45rem;
  background: var(--card);
  font-weight: 600;
}

.ending {
  border-radius: 0.9rem;
  background: linear-gradient(160deg, var(--resin-light), var(--resin));
  color: var(--resin-ink);
  font-weight: 600;
}

.ending.shared {
  border: 1.5px dashed var(--warning-mark);
  background: var(--resin-wash);
  color: var(--foreground);
}

.following :is(.question, .ending):not(.lit),
.following li:not(.lit) > .lead { opacity: 0.35; }

li.lit::after,
li.lit > .lead::after,
.question.lit + ul::before { border-color: var(--ring); }

.question.lit { border-color: var(--ring); }
.ending.lit { box-shadow: 0 0 0.8rem var(--resin); }

/* On a phone or on paper, the tree runs down the page as an outline. */
@media (max-width: 48rem), print {
  .diagram { display: block; padding: 0.75rem; }
  .diagram > .question { width: max-content; }

  /* A route that's too deep to leave room for its words scrolls sideways. */
  ul { flex-basis: 100%; min-width: 10rem; padding-left: 0.4rem; }
  ul::before { display: none; }

  li { flex-wrap: wrap; padding-left: 0.6rem; }
  li::after { top: 1.1rem; width: 0.6rem; }
  li:first-child::before { top: 0; }
  li:last-child::before { bottom: auto; height: 1.1rem; }

  .lead { max-width: 100%; min-height: 2.3rem; margin: 0; padding-block: 0.15rem; }
  .lead::after { width: 0.5rem; }

  .question,
  .ending { max-width: 100%; margin-block: 0.15rem; }
}
