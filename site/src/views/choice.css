fieldset { display: block; min-width: 0; margin: 0; padding: 0; border: 0 }
legend { margin-bottom: 0.35rem; padding: 0; color: var(--muted-foreground); font-size: 0.85rem; font-weight: 600 }

.tiles { display: grid; grid-auto-columns: minmax(0, 1fr); grid-auto-flow: column; gap: 0.4rem }

.tile {
  --portrait-size: 2.6rem;
  position: relative;
  display: flex;
  flex-direction: column;
  align-items: center;
  justify-content: center;
  gap: 0;
  width: auto;
  min-height: 2.75rem;
  padding: 0.35rem 0.2rem;
  border: 1px solid var(--border);
  border-radius: var(--radius);
  font-size: 0.9rem;
  text-align: center;
  transition: background-color 120ms;
}

.tile:hover { background: var(--muted) }
.tile:has(:focus-visible) { outline: 2px solid var(--ring); outline-offset: 2px }

.tile:has(:checked) {
  border-color: var(--ring);
  background: var(--selected);
  box-shadow: inset 0 0 0 1px var(--ring);
  color: var(--primary-text);
  font-weight: 700;
}

.tile input { position: absolute; inset: 0; width: 100%; height: 100%; margin: 0; opacity: 0; cursor: pointer }
