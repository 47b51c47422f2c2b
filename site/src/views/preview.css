figure { --motion: paused; display: grid; gap: 0.4rem; margin: 0 }
.playing { --motion: running }

/* There's room for two lines, so that the slider below holds still as the caption changes. */
figcaption { display: flex; align-items: center; gap: 0.7rem; height: 2.6rem; margin: 0; color: var(--foreground); font-size: 0.875rem; line-height: 1.2 }
button { flex: none; width: 5.2rem }
span { overflow-wrap: anywhere }
strong { white-space: nowrap }

@media (max-width: 44rem) {
  figcaption { flex-wrap: wrap; align-content: start; row-gap: 0.3rem; height: auto; min-height: 4.4rem }
  span { width: 100% }
}
