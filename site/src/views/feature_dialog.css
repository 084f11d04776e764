.values { gap: 0.25rem; }
.values :global(li) { margin: 0; padding: 0; border: 0; background: none; box-shadow: none; }

.value-row { display: flex; flex: 1; align-items: center; gap: 0.5rem; min-width: 0; }
.value-row input { flex: 1; min-width: 0; }
.value-row small { min-width: 4rem; color: var(--muted-foreground); text-align: end; white-space: nowrap; }

.segmented { justify-self: start; align-self: start; }

.hint { margin: -0.5rem 0 0; color: var(--muted-foreground); font-size: 0.8rem; }
