@import "stet/look";

@palette { color: #2456c9; gray: warm }

:root {
  --font-heading: "Iowan Old Style", "Palatino Linotype", Palatino, Georgia, serif;
  --background: light-dark(#faf6ec, #1c1a18);

  --cobalt: #2a5fdf;
  --teal: #12b5a5;
  --saffron: #ffbe1f;
  --coral: #f9573f;
  --plum: #a23fb5;
  --ivory: #fffaea;
}

.panel {
  padding: 0.7rem 0.85rem;
  border: 1px solid var(--border);
  border-radius: 14px;
  background: var(--card);
  font-size: 0.875rem;
}

.panel :is(h2, h3, p) { margin: 0 }
.panel h2 { font: 700 1.45rem/1.25 var(--font-heading) }
.panel h3 { font: 700 1.15rem/1.25 var(--font-heading) }

.glaze-cobalt { --glaze: var(--cobalt); --on-glaze: #fff }
.glaze-teal { --glaze: var(--teal) }
.glaze-saffron { --glaze: var(--saffron) }
.glaze-coral { --glaze: var(--coral) }
.glaze-plum { --glaze: var(--plum); --on-glaze: #fff }
.glaze-ivory { --glaze: var(--ivory) }
.tile { fill: var(--glaze) }
.grout { fill: #d9cfba }

/* Toasts keep clear of the kiln's buttons, and of the bar at the bottom of a phone. */
.toasts { --toasts-inset: auto auto 4rem 1rem }
