.heading { display: flex; justify-content: space-between; align-items: baseline; gap: 0.5rem }
.load { white-space: nowrap; font-weight: 600 }
.wear { font-size: 0.78rem; color: var(--muted-foreground) }
.gauge { display: flex; height: 7px; margin-block: 0.4rem 0.2rem; border-radius: 4px; overflow: hidden; background: var(--accent) }
.gauge span { flex: none; transition: width 0.3s }
.worn { background: var(--muted-foreground) }
.coming { background: var(--coral) }
@media (forced-colors: active) { .gauge { forced-color-adjust: none; outline: 1px solid CanvasText } }
