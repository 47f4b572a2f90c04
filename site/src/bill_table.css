/* A long address mustn't push the balance out of the table. */
.address { overflow-wrap: anywhere }
