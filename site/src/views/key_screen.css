.panel { max-width: 88rem; margin-inline: auto; }

hgroup p { margin: 0; font-size: 0.85rem; }

select { width: 9.75rem; }

.alert,
.empty { margin: 1rem; }

@media print {
  .controls { display: none; }
}
