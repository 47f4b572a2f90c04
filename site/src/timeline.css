ol { padding: 0 0 0 0.3rem; list-style: none }
li { position: relative; padding: 0 0 0.8rem 1.1rem; border-left: 2px solid var(--border) }
li:last-child { padding-bottom: 0 }
li::before {
  content: "";
  position: absolute;
  top: 0.4rem;
  left: -5px;
  width: 8px;
  height: 8px;
  border-radius: 50%;
  background: var(--input);
}
.lapse::before { background: var(--destructive) }
p { margin: 0; font-size: 0.9rem }
