.next-look {
  padding: 1.1rem 1.4rem 1.25rem;
  border-radius: 0.75rem;
  background:
    url(/amber.svg) right -1.5rem top -1.75rem / 8.5rem no-repeat,
    radial-gradient(30rem 16rem at 100% 0, #85460b, transparent),
    #2c190a;
  color: #fbefd9;
  overflow-wrap: anywhere;
}

p { max-width: 34rem; margin: 0.6rem 0 0; color: #e5cfa9; font-size: 0.875rem; }

.lead-in {
  margin: 0;
  color: var(--resin);
  font-size: 0.75rem;
  font-weight: 700;
  letter-spacing: 0.08em;
  text-transform: uppercase;
}

h2 { margin: 0; color: inherit; font-family: var(--font-heading); font-size: 2rem; line-height: 1.25; }

.subject { display: flex; flex-wrap: wrap; align-items: baseline; gap: 0 1rem; padding-right: 5rem; }
.subject > span { color: #e5cfa9; font-size: 0.85rem; }

.answers { display: flex; flex-wrap: wrap; gap: 0.5rem; margin-top: 1.1rem; }

form { display: flex; flex-direction: row; align-items: stretch; gap: 0.5rem; max-width: 22rem; margin-top: 1.1rem; }
form input { flex: 1; min-width: 0; }

.problem { color: #ffb4a1; }

.answer {
  display: flex;
  flex-direction: column;
  align-items: center;
  justify-content: center;
  gap: 0;
  width: auto;
  min-width: 6rem;
  padding: 0.45rem 0.9rem;
  border: 1px solid #f3a52190;
  border-radius: 0.7rem;
  background: #3d230c;
  color: inherit;
}

.answers > .answer { max-width: 100%; text-align: center; white-space: normal; }

.answer small { color: inherit; opacity: 0.8; }
.answer:hover { background: var(--resin); color: var(--resin-ink); }

.skip { flex-direction: row; gap: 0.4rem; border-style: dashed; background: none; }

@media (max-width: 40rem) {
  .next-look { background-size: 6rem, auto, auto; }
}
