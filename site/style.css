@import "stet/look";

@palette { color: #b45f06; gray: warm }

:root {
  --font-heading: "Iowan Old Style", "Palatino Linotype", Palatino, Georgia, serif;
  --paper: light-dark(#f7f0e3, #17120d);
  --resin-wash: light-dark(#fdf5e2, #2a2115);
  --resin: #f3a521;
  --resin-light: #ffdf7e;
  --resin-ink: #351a06;
}

body { background: var(--paper); }

.app { display: flex; flex-direction: column; min-height: 100dvh; }
.app > main { flex: 1; min-height: 0; padding: 1rem; }

/* On a large screen the page fills the window, and its panels scroll by themselves. */
@media screen and (min-width: 64rem) {
  .app { height: 100dvh; }
  .app > main { overflow: auto; }
}

.masthead {
  display: flex;
  flex-wrap: wrap;
  align-items: center;
  gap: 0.5rem 0.75rem;
  padding: 0.6rem 1rem;
  background: radial-gradient(40rem 9rem at 2.5rem 50%, #6b3608, transparent), #24150a;
  color: #fbefd9;
}

.masthead h1 { margin: 0; font-size: 1.2rem; line-height: 1.2; }

.screens {
  gap: 0.25rem;
  margin: 0 0 0 1.5rem;
  padding: 0.2rem;
  border: 0;
  border-radius: 2rem;
  background: #ffffff14;
  box-shadow: none;
}

.screens [role="tab"] {
  min-height: 2.1rem;
  margin: 0;
  padding: 0 1.1rem;
  border: 0;
  border-radius: 2rem;
  box-shadow: none;
  color: #f0dcba;
  font-weight: 600;
}

.screens [role="tab"][aria-selected="true"] {
  background: linear-gradient(160deg, var(--resin-light), var(--resin));
  color: var(--resin-ink);
}

[role="tabpanel"] { height: 100%; margin: 0; padding: 0; }

.toolbar { display: flex; align-items: center; gap: 0.15rem; margin-inline-start: auto; background: none; }

@media (max-width: 68rem) {
  .roomy { display: none; }
  .toolbar button { padding-inline: 0.5rem; }
}

@media (max-width: 56rem) {
  .masthead { gap: 0.4rem 0.5rem; padding-inline: 0.6rem; }
  .masthead img { width: 2.25rem; height: 2.25rem; }
  .masthead h1 { flex: 1 1 7rem; font-size: 1rem; }
  .toolbar { gap: 0; }
  .screens { order: 1; width: 100%; margin: 0; }
  .screens [role="tab"] { flex: 1; justify-content: center; padding-inline: 0.5rem; }
  .app > main { padding: 0.5rem; }
}

.panel {
  border: 1px solid var(--border);
  border-radius: 0.75rem;
  background: var(--card);
  box-shadow: 0 1px 3px #4a260812;
}

.panel > header {
  display: flex;
  flex-wrap: wrap;
  align-items: center;
  gap: 0.5rem;
  min-height: 3.25rem;
  padding: 0.5rem 1rem;
  border-bottom: 1px solid var(--border);
}

.panel > header h2 { font-family: var(--font-heading); font-size: 1.2rem; font-weight: 700; }
.panel > header > :first-child { margin: 0 auto 0 0; }

dialog footer .apart { margin-inline-end: auto; }

/* A trait's values */

.chips { display: inline-flex; flex-wrap: wrap; gap: 0.1rem 0.2rem; position: relative; }

.value {
  padding: 0.05rem 0.45rem;
  border-radius: 1rem;
  background: var(--tint);
  color: var(--ink);
  font-size: 0.78rem;
  font-weight: 500;
  line-height: 1.3;
  white-space: nowrap;
}

/* A value as a button, which has its color while it's chosen. */
.choice {
  max-width: 100%;
  min-height: 1.9rem;
  padding: 0 0.75rem;
  border-radius: 1rem;
  font-size: 0.85rem;
  white-space: normal;
}

.choice[aria-pressed="true"] {
  border-color: var(--ink);
  background: var(--tint);
  box-shadow: inset 0 0 0 1px var(--ink);
  color: var(--ink);
}

.tint-0 { --tint: var(--secondary); --ink: var(--muted-foreground); }
.tint-1 { --tint: light-dark(#fcebc4, #47350f); --ink: light-dark(#6b4200, #fbdc94); }
.tint-2 { --tint: light-dark(#dcecd5, #263c22); --ink: light-dark(#2c5320, #bfe3b2); }
.tint-3 { --tint: light-dark(#d8e9f1, #1e3946); --ink: light-dark(#1c4d64, #b0daee); }
.tint-4 { --tint: light-dark(#f9ddd2, #4b2a1f); --ink: light-dark(#80311a, #f8c2ae); }
.tint-5 { --tint: light-dark(#e9def2, #392b49); --ink: light-dark(#543477, #dcc6f2); }
.tint-6 { --tint: light-dark(#d2eee7, #193e37); --ink: light-dark(#11564a, #a5e4d6); }

/* How easily a feature is seen */

.ease { display: inline-flex; gap: 2px; vertical-align: middle; }

.ease i {
  width: 7px;
  height: 7px;
  border: 1px solid var(--warning-mark);
  border-radius: 50%;
}

.ease .lit { background: var(--warning-mark); }

@media print {
  body { background: none; }
  .masthead { display: none; }
  .panel { border: 0; box-shadow: none; }
}
