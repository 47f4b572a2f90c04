h1 { font-size: clamp(1.7rem, 4vw, 2.6rem) }
p { max-width: 38rem; font-size: 1.1rem }

@media (width >= 60rem) {
  .with-aside { align-items: center; gap: 4rem; min-height: 75dvh }
}
