.breakdown { margin: 0; padding: 0; list-style: none; font-size: 0.8125rem }
.breakdown li { margin: 0 }

/* A browser would otherwise break the line after a minus sign. */
.amount { white-space: nowrap }
