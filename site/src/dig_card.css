.dig { display: grid; grid-template-columns: minmax(0, 1fr); gap: 0.75rem; scroll-margin-top: 5rem; break-inside: avoid }
.dig:target { border-color: var(--ring) }
.dig > *, h3 { margin: 0 }
small { white-space: normal }
strong { font-weight: 550 }
li div { min-width: 0; overflow-wrap: anywhere }

.shares { display: grid; gap: 0.35rem; margin: 0 }
.shares div {
  display: flex;
  flex-wrap: wrap;
  align-items: baseline;
  justify-content: space-between;
  gap: 0 1rem;
  padding: 0.5rem 0.75rem;
  border-radius: 0.4rem;
  background: color-mix(in srgb, var(--party) 12%, var(--card));
}
.shares dt { color: inherit; font-weight: 550 }
.shares dd { margin: 0; font-variant-numeric: tabular-nums; overflow-wrap: anywhere }
.private { --party: var(--private) }
.county { --party: var(--county) }
