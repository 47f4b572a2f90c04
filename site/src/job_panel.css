.job { display: flex; flex-wrap: wrap; align-items: center; gap: 0.75rem 1.5rem; padding-block: 0.9rem }
.job > :not(dialog) { margin: 0 }
p { flex: 1 1 14rem }

ol { display: flex; flex: 0 1 22rem; padding: 0; list-style: none }
li {
  --step: var(--border);
  flex: 1;
  display: grid;
  justify-items: center;
  align-content: start;
  gap: 0.25rem;
  position: relative;
  color: var(--muted-foreground);
  font-size: 0.8rem;
  white-space: nowrap;
}
li.reached { --step: var(--county) }
li[aria-current] { color: var(--foreground); font-weight: 650 }
li::before { content: ""; width: 1rem; height: 1rem; border-radius: 50%; background: var(--step) }
li + li::after {
  content: "";
  position: absolute;
  top: calc(0.5rem - 1.5px);
  right: calc(50% + 0.5rem);
  width: calc(100% - 1rem);
  border-top: 3px solid var(--step);
}
