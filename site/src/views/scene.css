.scene { display: block; width: 100%; border-radius: 0.8rem }
.sparkle { fill: #f5a400 }
.tank-level { fill: #0e4644; font-size: 16px; font-weight: 700; text-anchor: middle }

.groomer { translate: 358px 208px }
.at-tub { translate: 374px 208px }
.at-table { translate: 352px 208px; scale: -1 1 }

@media (prefers-reduced-motion: no-preference) {
  .pet, .groomer { transition: translate 250ms, scale 250ms }
}
