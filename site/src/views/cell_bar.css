/* Its height is steady, so that the grid doesn't jump as the cursor moves. */
.cell-bar {
  flex: none;
  min-height: 4.6rem;
  padding: 0.6rem 1rem;
  border-top: 1px solid var(--border);
  background: var(--resin-wash);
  overflow-wrap: anywhere;
}

.choices { display: flex; flex-wrap: wrap; align-items: center; gap: 0.35rem; }

#cell-name { margin: 0 0.5rem 0 0; }

#cell-hint { margin: 0.35rem 0 0; color: var(--muted-foreground); font-size: 0.8rem; }

@media (max-width: 40rem) {
  .cell-bar { min-height: 9.5rem; }
  #cell-name { width: 100%; }
}
