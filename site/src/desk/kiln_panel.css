.heading { display: flex; justify-content: space-between; align-items: baseline }
.firing, .choices > span { font-size: 0.78rem; color: var(--muted-foreground) }
.choices { display: flex; align-items: center; gap: 0.5rem; margin-top: 0.55rem }
.choices > span { flex: 0 0 2.7rem }
button { flex: 1; min-width: 0; min-height: 1.5rem; padding: 0; border-radius: 5px; cursor: pointer }
button[aria-pressed="true"] { box-shadow: 0 0 0 2px var(--card), 0 0 0 4px var(--foreground) }
button:focus-visible { outline-offset: 4px }
svg { display: block; width: 100%; height: auto; max-height: 3rem }

.swatch {
  display: grid;
  place-content: center;
  border: 1px solid #0002;
  background: linear-gradient(150deg, #fff4, transparent 40%) var(--glaze);
  color: var(--on-glaze, #1d1712);
  font-weight: 700;
}

.stock { height: 2.2rem }

@media (forced-colors: active) {
  .swatch { forced-color-adjust: none; border-color: CanvasText; outline-color: CanvasText }
  button[aria-pressed="true"] { forced-color-adjust: none; box-shadow: 0 0 0 2px Canvas, 0 0 0 4px CanvasText }
}
