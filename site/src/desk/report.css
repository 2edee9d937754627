.panel { padding: 1.4rem 1.1rem 1.1rem; text-align: center }
.award h2 { font-size: 2rem }
.medals { display: flex; justify-content: center; gap: 1rem; margin-block: 0.8rem 0.4rem }
.medals span { width: 1.4rem; height: 1.4rem; border-radius: 4px; rotate: 45deg; background: var(--accent) }
.medals .is-won { background: var(--glaze) }
.verdict { font-size: 1rem }
.figures { display: grid; grid-template-columns: repeat(3, 1fr); margin: 0 }
dt { font-size: 0.78rem; color: var(--muted-foreground) }
dd { margin: 0; font: 700 1.7rem var(--font-heading) }
.shares { display: flex; gap: 2px }
.shares span { height: 1.1rem; border: 1px solid #0002; border-radius: 3px; background: var(--glaze) }
button { width: 100% }

@media (forced-colors: active) {
  .medals span, .shares span { forced-color-adjust: none; border: 1px solid CanvasText; outline-color: CanvasText }
}
