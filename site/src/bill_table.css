/* A long address mustn't push the balance out of the table. */
.address { overflow-wrap: anywhere }

/* The table draws a row's link as plain text, and a phone has no pointer to show that it opens. */
.row-link { color: var(--primary-text); text-decoration: underline }
