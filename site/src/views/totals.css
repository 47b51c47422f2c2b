.totals {
  --totals-inset: 1.4rem;
  position: sticky;
  top: 0.5rem;
  z-index: 5;
  overflow: hidden;
  border-radius: var(--panel-radius);
  background: var(--deep);
  color: white;
  box-shadow: 0 6px 20px #0b333326;
}

.summary { display: flex; align-items: center; gap: 0.5rem; padding: 0.7rem var(--totals-inset) }

dl { display: grid; flex: 1; grid-template-columns: repeat(3, auto); gap: 1rem; margin: 0 }
dl > div { display: flex; flex-wrap: wrap; align-items: baseline; column-gap: 0.6rem }
dt { display: flex; align-items: center; gap: 0.35rem; width: 100% }
dd { margin: 0 }
dt, .detail { color: #b5dcd8; font-size: 0.85rem; font-weight: 400 }
.figure { font: 700 1.9rem/1.15 var(--font-heading) }

.show-quote { flex: none; min-height: 3rem; padding-inline: 1.5rem; background: var(--sunny); color: #2b2100; font-size: 1.05rem; font-weight: 700 }
.show-quote:hover:enabled { filter: brightness(1.06) }
.show-quote:focus-visible { outline-color: white }

/* On a phone the totals stay at the bottom, under the thumb. */
@media (max-width: 44rem) {
  .totals { --totals-inset: 0.8rem; order: 1; top: auto; bottom: 0.5rem }
  dl { gap: 0.5rem }
  dl > div { display: block }
  dt { font-size: 0.75rem }
  .figure { font-size: 1.05rem }
  .detail, dt :global(svg) { display: none }
  .show-quote { min-height: 2.75rem; padding-inline: 0.7rem; font-size: 0.9rem }
}
