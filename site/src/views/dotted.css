/* A box moves to the next line whole, and breaks inside only if it's wider than the line. */
.host-label { display: inline-block; line-break: anywhere }
