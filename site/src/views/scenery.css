.sky { fill: var(--sky) }
.hedge { fill: var(--hedge) }
.foam { fill: white; stroke: #b5e0f8; stroke-width: 1.5 }
.heat { fill: none; stroke: #f08a3c; stroke-width: 2.5; stroke-linecap: round }
.limb { fill: none; stroke-linecap: round; stroke-linejoin: round }

/* The scene sets --motion, so that these move only while the visit is playing. */
@media (prefers-reduced-motion: no-preference) {
  .rising { animation: rise 1.2s linear infinite; animation-play-state: var(--motion) }
  .scrubbing { transform-origin: -2px -78px; animation: scrub 0.3s infinite alternate; animation-play-state: var(--motion) }
}

@keyframes rise { to { opacity: 0.3; translate: 0 -10px } }
@keyframes scrub { to { rotate: 14deg } }
