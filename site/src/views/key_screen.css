.panel { max-width: 88rem; margin-inline: auto; }

hgroup p { margin: 0; font-size: 0.85rem; }

select { width: 9.75rem; }

.start { display: flex; align-items: center; gap: 0.5rem; white-space: nowrap; }

.alert,
.empty { margin: 1rem; }

@media print {
  .start,
  .controls,
  .unmet-choice { display: none; }
}
