.pet-tabs {
  display: grid;
  grid-template-columns: repeat(3, minmax(0, 1fr));
  gap: 0.5rem;
  overflow: visible;
  border: 0;
  box-shadow: none;
}

.pet-tabs :global([role="tab"]) {
  --portrait-size: 4.6rem;
  display: flex;
  flex-direction: column;
  gap: 0;
  height: auto;
  margin: 0;
  padding: 0.4rem;
  border: 2px solid transparent;
  border-radius: 0.9rem;
  background: var(--paper);
  box-shadow: none;
  color: var(--foreground);
}

.pet-tabs :global([aria-selected="true"]) { border-color: var(--ring); background: var(--selected) }

.tab-name { max-width: 100%; margin-top: 0.2rem; overflow: hidden; text-overflow: ellipsis; white-space: nowrap }
.empty { --portrait-size: 7rem }
