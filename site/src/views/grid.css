.scroller {
  flex: 1;
  min-height: 0;
  overflow: auto;
  /* This keeps the current cell from scrolling under the headings that stay in place. */
  scroll-padding: 4.5rem 0 0 var(--names-width);
  --names-width: 10rem;
}

table {
  display: table;
  width: 100%;
  margin: 0;
  border-collapse: separate;
  border-spacing: 0;
  font-size: 0.8125rem;
}

th,
td {
  padding: 0.2rem 0.4rem;
  border: 0;
  border-bottom: 1px solid var(--border);
  text-align: start;
  vertical-align: middle;
}

thead th {
  position: sticky;
  top: 0;
  z-index: 2;
  padding-block: 0.45rem;
  background: var(--resin-wash);
  color: var(--foreground);
  vertical-align: bottom;
  white-space: nowrap;
}

tbody th,
thead .corner {
  position: sticky;
  left: 0;
  width: var(--names-width);
  min-width: var(--names-width);
  padding-inline-start: 1rem;
  border-right: 1px solid var(--border);
}

thead .corner { z-index: 3; font-weight: 600; white-space: normal; }

tbody th {
  z-index: 1;
  height: 2.4rem;
  background: var(--card);
  color: var(--foreground);
  line-height: 1.2;
  overflow-wrap: anywhere;
  white-space: normal;
}

.name { display: block; min-height: 0; padding: 0; font: inherit; font-weight: 600; text-align: start; white-space: inherit; }
.name:hover { background: none; color: var(--primary-text); text-decoration: underline; }

.rating { width: auto; min-height: 1.4rem; margin-inline-start: -0.3rem; padding: 0 0.3rem; border-radius: 0.3rem; }

small {
  display: block;
  color: var(--muted-foreground);
  font-size: 0.6875rem;
  font-weight: 400;
}

tbody small { font-style: italic; }

table:focus-visible { outline: 0; }

td { position: relative; cursor: cell; user-select: none; }
td[aria-selected="true"] { background: color-mix(in srgb, var(--resin) 14%, transparent); }
td.current { box-shadow: inset 0 0 0 1px var(--input); }
table:focus-within td.current { box-shadow: inset 0 0 0 2px var(--ring); }

td input {
  position: absolute;
  inset: 0;
  width: 100%;
  height: 100%;
  min-height: 0;
  padding: 0 0.5rem;
  border-radius: 0;
  background: var(--card);
  outline: 2px solid var(--ring);
  outline-offset: -2px;
}

.moot { padding-inline: 0.45rem; color: var(--input); }

.unknown {
  padding: 0.05rem 0.55rem;
  border: 1px dashed var(--warning-mark);
  border-radius: 1rem;
  color: var(--warning);
  font-weight: 700;
}

.ignored { background: var(--destructive-soft); }
.ignored :global(.value) { text-decoration: line-through; }

@media (max-width: 40rem) {
  .scroller { --names-width: 7rem; }
  tbody th, thead .corner { padding-inline-start: 0.6rem; }
}
