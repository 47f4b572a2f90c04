figure {
  --house: clamp(3rem, 11cqw, 7.5rem);
  --street: clamp(2.75rem, 7cqw, 4.5rem);
  --depth: 7rem;
  --pipe: 2.5rem; /* from the bottom edge to the middle of the pipe */
  --soil: light-dark(#e6d8c1, #3a3128);
  --lawn: light-dark(#7fb069, #46703f);
  --paving: light-dark(#78828d, #59626c);
  container-type: inline-size;
  margin-inline: 0;
  direction: ltr;
  print-color-adjust: exact;
}
.private { --party: var(--private); --surface: var(--lawn) }
.county { --party: var(--county); --surface: var(--paving) }

.scene {
  position: relative;
  isolation: isolate;
  height: 14.5rem;
  overflow: hidden;
  border-radius: var(--radius);
  background:
    linear-gradient(var(--lawn) 0.5rem, var(--soil) 0) bottom / 100% var(--depth) no-repeat,
    linear-gradient(light-dark(#d7e9f7, #152232), light-dark(#eef5fa, #1f2f40));
}
.run { position: absolute; inset: 0 var(--street) 0 var(--house); display: flex }

/* Each party's land has its surface, and its part of the pipe. */
.land { position: relative }
.land.county { flex: 1 }
.land::before, .land::after, .street::before { content: ""; position: absolute; inset-inline: 0 }
.land::before, .street::before {
  bottom: calc(var(--depth) - 0.5rem);
  height: 0.5rem;
  background: var(--surface, var(--paving));
}
.land::after { z-index: 2; bottom: calc(var(--pipe) - 0.5rem); height: 1rem; background: var(--party) }

.riser {
  position: absolute;
  left: calc(var(--house) - 2rem);
  bottom: calc(var(--pipe) - 0.5rem);
  width: calc(2rem + 1px);
  height: calc(var(--depth) - var(--pipe));
  border: solid var(--paving);
  border-width: 0 0 1rem 1rem;
  border-bottom-left-radius: 1.6rem;
}
.street { position: absolute; inset: 0 0 0 auto; width: var(--street) }
.main {
  position: absolute;
  left: -2px;
  bottom: var(--pipe);
  translate: 0 50%;
  display: grid;
  place-content: center;
  width: 88%;
  aspect-ratio: 1;
  border: 0.25rem solid var(--county);
  border-radius: 50%;
  background: var(--card);
  font-size: 0.7rem;
  font-weight: 600;
}

.county-line { position: absolute; z-index: 3; inset-block: 0.75rem 0; width: 0; pointer-events: none }
.county-line::before { content: ""; position: absolute; inset: 1rem -1px 0; border-left: 2px dashed }
.county-line span {
  position: absolute;
  padding: 0.15rem 0.6rem;
  border-radius: 0.3rem;
  background: var(--foreground);
  color: var(--background);
  font-size: 0.8rem;
  font-weight: 600;
  white-space: nowrap;
}

.trench {
  position: absolute;
  bottom: 1.1rem;
  height: calc(var(--depth) - 1.1rem);
  min-width: 3px;
  display: flex;
}
.dug {
  --tint: var(--party, var(--muted-foreground));
  background: repeating-linear-gradient(
    135deg,
    color-mix(in srgb, var(--tint) 50%, var(--card)) 0 3px,
    color-mix(in srgb, var(--tint) 18%, var(--card)) 0 8px
  );
}
.passed-over { background: none; outline: 1.5px dashed var(--muted-foreground); outline-offset: -1px }

/* A finished dig has been filled in, and leaves a sleeve around the new pipe. */
.finished .dug { display: none }
.finished::before { content: ""; position: absolute; inset: auto 0 0.55rem; height: 1.7rem }
.finished::before, .swatch.new { border-radius: 3px; background: var(--success-mark) }
.finished .dig-number { color: var(--success) }

.dig-number { position: absolute; z-index: 4; left: 50%; bottom: calc(100% + 0.3rem); translate: -50% }

.dot { width: 0.85rem; aspect-ratio: 1; border: 2px solid #1b2026; border-radius: 50%; background: #fff }
.dot.severe { border-radius: 2px; background: #ff5a4f; rotate: 45deg }
.marker { position: absolute; z-index: 4; bottom: var(--pipe); translate: -50% 50% }

.ruler { position: relative; height: 1.6rem; margin-inline: var(--house) var(--street) }
.ruler span {
  position: absolute;
  translate: -50%;
  padding-top: 0.4rem;
  background: linear-gradient(currentColor, currentColor) top / 1px 0.35rem no-repeat;
  color: var(--muted-foreground);
  font-size: 0.75rem;
  white-space: nowrap;
}

figcaption { display: flex; flex-wrap: wrap; gap: 0.3rem 1.25rem; margin-top: 0.5rem; font-size: 0.85rem }
figcaption span { display: flex; align-items: center; gap: 0.45rem }
.swatch { width: 1.25rem; height: 0.75rem; border-radius: 2px; background-color: var(--party) }
