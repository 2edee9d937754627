span { white-space: nowrap }

/* It keeps its sentence's color, which may be a warning. */
button { font: inherit; color: inherit; text-decoration: underline }
