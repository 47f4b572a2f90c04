hgroup { min-width: 0; overflow-wrap: anywhere }

/* On a phone, the crew record defects while they look at the drawing. */
@media (width < 60rem) {
  .recording { order: -1 }
}

@media (width >= 60rem) {
  .with-aside { grid-template-rows: auto 1fr }
  .digs { grid-row: span 2 }
}

@media print {
  .recording { display: none }
}
