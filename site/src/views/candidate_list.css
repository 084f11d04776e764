ul { margin: 0; list-style: none; overflow-wrap: anywhere; }
li { margin: 0; }

.gems {
  display: grid;
  grid-template-columns: repeat(auto-fill, minmax(9.5rem, 1fr));
  gap: 0.7rem;
  padding: 1rem;
}

/* Each candidate is a polished piece of amber, and no two neighbors have quite the same shape. */
.gem {
  display: flex;
  flex-direction: column;
  justify-content: center;
  min-height: 4.6rem;
  padding: 0.7rem 1rem;
  border-radius: 1.9rem 1.2rem 2.2rem 1.3rem / 1.5rem 1.7rem 1.6rem 1.9rem;
  background: radial-gradient(ellipse at 30% 20%, #ffeaa8, #fbc653 55%, #eb9c1e);
  box-shadow: inset 0 -3px 8px #a94e0645, inset 0 2px 3px #ffffff90, 0 2px 5px #4a260825;
  color: var(--resin-ink);
  line-height: 1.3;
  text-align: center;
}

.gem:nth-child(3n) { border-radius: 1.2rem 2.1rem 1.3rem 1.9rem / 1.6rem 1.9rem 1.4rem 1.5rem; }
.gem:nth-child(4n + 2) { border-radius: 2.2rem 1.6rem 1.1rem 1.7rem / 1.9rem 1.3rem 1.5rem 1.4rem; }

.gem b { font-family: var(--font-heading); font-size: 1.05rem; }
.gem :is(i, small) { color: inherit; font-size: 0.75rem; }

h3 { margin: 0; padding: 0.6rem 1rem 0.3rem; color: var(--muted-foreground); font-size: 0.85rem; }

.ruled-out { padding: 0 1rem 0.75rem; font-size: 0.85rem; }

.ruled-out li {
  display: grid;
  grid-template-columns: minmax(6.5rem, 1fr) 3fr;
  gap: 0.5rem;
  padding: 0.3rem 0;
  border-top: 1px solid var(--border);
}

.ruled-out b { font-weight: 500; }
.ruled-out span { color: var(--muted-foreground); }
