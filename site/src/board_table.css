.owner { display: block; font-weight: 400 }
.strip { display: block; width: 10rem; max-width: 100%; height: 1.25rem }
.dig { fill: var(--input) }
.private { fill: var(--private) }
.county { fill: var(--county) }
