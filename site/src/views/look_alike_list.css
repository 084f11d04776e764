aside { display: flex; flex-direction: column; min-height: 0; }

.body { position: relative; padding: 0.75rem 1rem 1rem; overflow: auto; overflow-wrap: anywhere; }

ul { margin: 0; padding: 0; list-style: none; }

p { margin: 0.25rem 0; font-size: 0.8125rem; }

.all-clear { display: flex; align-items: center; gap: 0.5rem; font-size: 0.9rem; }

.pair {
  margin: 0 0 0.6rem;
  padding: 0.65rem 0.75rem;
  border-radius: 0.6rem;
  background: var(--resin-wash);
}

.pair h3 { margin: 0; font-family: var(--font-sans); font-size: 0.9rem; }
.pair p { color: var(--muted-foreground); }

.alike { color: var(--warning); }

.gap {
  display: flex;
  align-items: center;
  justify-content: space-between;
  gap: 0.5rem;
  width: 100%;
  margin-top: 0.3rem;
  padding: 0.3rem 0.55rem;
  border: 1px dashed var(--warning-mark);
  border-radius: 0.45rem;
  background: var(--card);
  font-size: 0.8125rem;
  text-align: start;
}

.gap:hover { border-style: solid; }

.subheading { margin: 1.25rem 0 0; font-family: var(--font-heading); font-size: 1.1rem; }

.close-call { margin: 0; padding: 0.4rem 0; border-top: 1px solid var(--border); font-size: 0.85rem; }
.close-call:first-child { margin-top: 0.5rem; }
.close-call small { display: block; color: var(--muted-foreground); }
