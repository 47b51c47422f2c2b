.panel.progress { display: flex; grid-column: 1 / -1; align-items: start; border-color: var(--primary) }

.doing { flex: 1; min-width: 0; overflow-wrap: anywhere }
.doing h2 { color: var(--primary-text); font-size: 0.85rem }
.current { font: 700 1.25rem/1.3 var(--font-heading) }
.pace { display: flex; flex: none; gap: 0.5rem }
.pace button { flex: auto; min-height: 3rem; padding-inline: 1.1rem; font-size: 1.05rem; font-weight: 700 }

@media (max-width: 44rem) {
  .current { font-size: 1.05rem }

  /* The buttons go on top, so that they stay under her thumb as the words change. */
  .panel.progress { flex-direction: column-reverse; align-items: stretch }
}
