@import "stet/look";

/* The build works out the page's colors from this one. `stet doc PAGE-PARTS.look` has the other settings, and the classes. */
@palette { color: #1d5c96 }

/* Each party has one color, wherever its feet are shown. */
:root {
  --private: light-dark(#d9730d, #f0973c);
  --county: light-dark(#1f68ad, #5ea3e6);
  --font-size: 15px;
}

.dig-number {
  display: grid;
  place-content: center;
  width: 1.6rem;
  height: 1.6rem;
  border: 2px solid;
  border-radius: 50%;
  background: var(--card);
  color: var(--foreground);
  font-size: 0.8rem;
  font-weight: 700;
  text-decoration: none;
}

.with-aside {
  display: grid;
  grid-template-columns: minmax(0, 1fr);
  align-items: start;
  gap: 2rem;
  margin-top: 2rem;
}
@media (width >= 60rem) {
  .with-aside { grid-template-columns: minmax(0, 1fr) 22rem }
}

@media print {
  .no-print { display: none }
}

p.alert { max-width: none }
.stats { margin-block: 1.75rem }
.money dd { font-size: clamp(1.2rem, 2vw, 1.6rem) } /* A county's totals run to millions, with cents. */
.pair { display: grid; grid-template-columns: repeat(2, minmax(0, 1fr)); gap: 1rem }
.short-form { max-width: 36rem }

.sign-in { width: 100%; max-width: 24rem; margin-inline: auto }
.signed-out { visibility: hidden }
.sign-in-again { width: 26rem; border: 0; background: none; box-shadow: none }
.sign-in-again[open] { display: grid; gap: 1rem }
.sign-in-again > .row { order: -1 }
.sign-in-again::backdrop { background: var(--background) }
fieldset[name=code] { display: contents }
