/* A steady height keeps the kiln's buttons from moving whenever another street is chosen. */
@media (min-width: 56rem) and (min-height: 50rem) { .steady { min-height: 25rem } }

.unloaded { margin: 0; background: var(--warning-soft) }
