/* Its height is steady, so that the grid doesn't jump as the cursor moves. */
.cell-bar {
  flex: none;
  min-height: 4.6rem;
  padding: 0.6rem 1rem;
  border-top: 1px solid var(--border);
  background: var(--resin-wash);
  overflow-wrap: anywhere;
}

/* The buttons and the hint can each list every value, so they scroll, and leave the grid its room.
   A row that's cut in half shows that there are more. The padding is for the focus ring. */
.choices {
  display: flex;
  flex-wrap: wrap;
  align-items: center;
  gap: 0.35rem;
  max-height: 10.25rem;
  margin: -0.25rem;
  padding: 0.25rem;
  overflow-y: auto;
}

#cell-name { margin: 0 0.5rem 0 0; }

#cell-hint {
  max-height: 4.2rem;
  margin: 0.35rem 0 0;
  overflow-y: auto;
  color: var(--muted-foreground);
  font-size: 0.8rem;
}

@media (max-width: 40rem) {
  .cell-bar { min-height: 9.5rem; }
  #cell-name { width: 100%; }
}
