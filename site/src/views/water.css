.gauge {
  position: relative;
  display: flex;
  align-items: center;
  height: 2.6rem;
  margin-bottom: 0.3rem;
  overflow: hidden;
  border-radius: var(--radius);
  background: var(--secondary);
}

.remaining { position: absolute; height: 100%; background: var(--water) }
.share { position: relative; height: 45%; border-radius: 1rem; background: var(--water-needed) }
.short .share { background: var(--destructive) }
.shares { overflow-wrap: anywhere }

.level { display: flex; flex-wrap: wrap; align-items: center; justify-content: space-between; gap: 0.5rem }
.level input { width: 5.2rem }

.shortfall {
  display: flex;
  flex-wrap: wrap;
  align-items: center;
  gap: 0.4rem 0.6rem;
  padding: 0.55rem var(--totals-inset);
  background: var(--destructive-soft);
  color: var(--destructive);
}

.shortfall p { flex: 1 1 16rem }
.remedies { display: flex; gap: 0.4rem; padding: 3px; overflow-x: auto }
.remedies button { flex: none; background: var(--card) }

@media (prefers-reduced-motion: no-preference) {
  .remaining, .share { transition: width 300ms }
}
