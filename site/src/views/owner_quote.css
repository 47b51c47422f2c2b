.quote { width: 50rem; max-width: calc(100vw - 1rem); border-radius: var(--panel-radius) }

.heading { display: flex; align-items: start; justify-content: space-between }
h2 { font-size: 1.6rem }

.tickets { display: grid; grid-template-columns: repeat(auto-fit, minmax(13rem, 1fr)); gap: 0.7rem }

.ticket {
  --portrait-size: 8.5rem;
  display: grid;
  align-content: start;
  justify-items: center;
  gap: 0.2rem;
  padding: 0.8rem 1rem;
  border-radius: var(--panel-radius);
  background: var(--paper);
  break-inside: avoid;
}

h3 { font-size: 1.15rem; overflow-wrap: anywhere }
.price { color: var(--primary-text); font: 700 2rem/1.1 var(--font-heading) }
.back strong { white-space: nowrap }
.price, .back { text-align: center }

.was { color: var(--muted-foreground); font: 400 0.85rem var(--font-sans); white-space: nowrap }
.item .amount { text-align: end }
h3 .badge { vertical-align: middle }
.dropped { font-weight: 600; overflow-wrap: anywhere }

details { width: 100%; margin-top: 0.4rem; border: 0; border-top: 1px dashed var(--input); font-size: 0.85rem }
summary { padding-block: 0.5rem 0.2rem; color: var(--muted-foreground); font-weight: 400 }

.item { display: flex; justify-content: space-between; gap: 0.5rem }
.total { font: 700 1.7rem/1.4 var(--font-heading) }

@media screen and (max-width: 34rem) {
  .ticket { --portrait-size: 3.6rem; grid-template-columns: auto 1fr auto; align-items: center; justify-items: start; gap: 0 0.6rem }
  .picture { grid-row: span 2 }
  .price { font-size: 1.5rem; text-align: end }
  .price .was { display: block }
  .back { grid-column: 2 / -1; text-align: start }
  .ticket, details { grid-column: 1 / -1 }
}

@media print {
  button { display: none }
}
