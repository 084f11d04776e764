.identify {
  display: grid;
  grid-template-columns: minmax(0, 1fr);
  align-items: start;
  gap: 1rem;
  max-width: 80rem;
  margin-inline: auto;
}

@media (min-width: 56rem) {
  .identify { grid-template: auto 1fr / 28rem minmax(0, 1fr); }
  .specimen { grid-area: 1 / 1 / span 2; }
}
