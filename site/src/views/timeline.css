.timeline { --name-width: 6rem; --end-width: 5.2rem; position: relative; padding-top: 1.4rem; font-size: 0.875rem }

.playhead { position: absolute; inset: 0 var(--end-width) 0 var(--name-width); z-index: 1; pointer-events: none }
.needle { position: absolute; top: 1.1rem; bottom: 0; margin-left: -1px; border-left: 2px solid var(--ring) }

/* The slider overhangs by half of its thumb, so that the thumb's middle is over the needle. */
.playhead input { display: block; width: calc(100% + 1rem); max-width: none; height: 1.4rem; margin: 0 -0.5rem; pointer-events: auto }

.timeline:has(.present) { padding-bottom: 1.5rem }
.present { --mark: light-dark(#b3261e, #ff8f85); position: absolute; inset: 2.8rem var(--end-width) 0 var(--name-width); pointer-events: none }
.present-line { position: absolute; top: 0; bottom: 0.5rem; z-index: 1; margin-left: -1px; border-left: 2px dashed var(--mark) }
.present-label { position: absolute; bottom: 0; z-index: 1; padding-inline: 0.4rem; border-radius: 0.25rem; background: var(--mark); color: var(--card); font-size: 0.75rem; font-weight: 700; white-space: nowrap }

.lane { display: grid; grid-template-columns: var(--name-width) 1fr var(--end-width); align-items: center; min-height: 2.2rem }
.lane-name { --portrait-size: 2rem; display: flex; align-items: center; gap: 0.2rem; min-width: 0; font-weight: 600 }
.lane-name span, .bar span { overflow: hidden; text-overflow: ellipsis; white-space: nowrap }
.lane-end { text-align: end }

.track { position: relative; grid-column: 2; height: 1.75rem; border-radius: 0.4rem; background: var(--muted) }
.shared-lanes { margin-top: 0.35rem; padding-top: 0.35rem; border-top: 1px solid var(--border) }

.axis { min-height: 1.4rem; color: var(--muted-foreground); font-size: 0.75rem }
.axis .track { height: 1lh; background: none }
.tick { position: absolute; padding-left: 0.25rem; border-left: 1px solid var(--input); white-space: nowrap }

.bar {
  position: absolute;
  display: flex;
  align-items: center;
  justify-content: center;
  height: 100%;
  container-type: inline-size;
  border-radius: 0.4rem;
  outline: 1px solid var(--card);
  background: var(--stage);
  color: #20201d;
  font-size: 0.72rem;
  font-weight: 600;
}

.waiting { border-top: 2px dotted var(--input) }
.stay { position: absolute; top: calc(50% - 1px) }

.legend { display: flex; flex-wrap: wrap; justify-content: center; gap: 0.2rem 1rem; margin: 0; padding: 0; font-size: 0.8rem }
.legend li { display: flex; align-items: center; gap: 0.35rem; margin: 0; color: var(--muted-foreground) }
.key { width: 0.8rem; height: 0.8rem; border-radius: 0.25rem; background: var(--stage) }
.key.waiting { height: 0; border-radius: 0 }

@container (max-width: 2.4rem) {
  .bar span { display: none }
}

@media (prefers-reduced-motion: no-preference) {
  .bar, .stay { transition: left 300ms, width 300ms }
}

/* On a phone, each track gets the whole width, under its name. */
@media (max-width: 44rem) {
  .timeline { --name-width: 0px; --end-width: 0px }
  .lane { grid-auto-flow: dense; grid-template-columns: minmax(0, 1fr) auto; margin-bottom: 0.2rem }
  .track { grid-column: 1 / -1 }
  .axis .lane-end { display: none }
}
