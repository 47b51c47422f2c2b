.portrait { display: block; flex: none; width: var(--portrait-size, 4rem) }

.fur {
  --shade: color-mix(in oklab, currentColor 80%, #241408);
  fill: currentColor;
  stroke-linecap: round;
}

.shade { fill: var(--shade) }
.pale { fill: color-mix(in oklab, currentColor 35%, #fffaf0) }
.pink { fill: #ef8f9c }
.ink { fill: #1d1512 }
.glint { fill: white }
.bandana { fill: #e8604c }
.tail { fill: none; stroke: var(--shade) }
.line { fill: none; stroke: #1d1512; stroke-width: 1.1 }

/* Dashes of no length with round ends make a ring of puffs. */
.curls { fill: var(--shade); stroke: var(--shade); stroke-width: 7; stroke-dasharray: 0 1 }
