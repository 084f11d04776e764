ol {
  max-width: 46rem;
  margin: 0 auto;
  padding: 1rem 0.5rem;
  font-family: var(--font-heading);
  font-size: 1.05rem;
  list-style: none;
}

li {
  display: grid;
  grid-template-columns: minmax(3.5rem, max-content) minmax(0, 1fr);
  gap: 0.5rem;
  margin: 0;
  padding: 0.45rem 0.75rem;
  border-radius: 0.5rem;
  break-inside: avoid;
}

li:focus { background: var(--resin-wash); }

li > b { color: var(--primary-text); }

.line { display: flex; align-items: baseline; gap: 0.4rem; margin: 0; }
.line > :first-child { flex: none; max-width: 65%; }
.leader { flex: 1; min-width: 1rem; border-bottom: 2px dotted var(--input); }

strong { text-align: end; }

button { min-width: 1.5rem; text-align: end; font: inherit; }
