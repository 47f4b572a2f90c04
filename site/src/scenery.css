/* The drawing sets --depth, which is how far the ground is from its bottom edge. */
svg { position: absolute; bottom: var(--depth); height: auto }
.house { left: 0.5rem; width: calc(var(--house) - 0.5rem) }
.cloud { top: 1.5rem; left: 20%; width: min(5rem, 12%); fill: light-dark(#f8fbfe, #27384a) }
.wall { fill: light-dark(#fff8ec, #8d8677) }
.roof { fill: light-dark(#a5553a, #7d4330) }
.window { fill: light-dark(#d8eaf7, #e9cf88) }
.frame { stroke: light-dark(#fff8ec, #8d8677); stroke-width: 2 }
