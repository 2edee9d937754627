.controls { display: flex; align-items: center; gap: 0.4rem; width: 22.5rem; min-height: 2.4rem; margin-left: 0.5rem }
.sky { display: flex; font-size: 1.4rem; color: var(--primary-text) }
.today { margin-right: auto; white-space: nowrap }
p { margin: 0; line-height: 1.2 }
.date { font-weight: 700; font-variant-numeric: tabular-nums }
.outlook { font-size: 0.78rem; color: var(--muted-foreground) }

/* On a phone, the page scrolls and these stay within reach. */
@media (max-width: 56rem) {
  .controls {
    position: fixed;
    inset: auto 0 0;
    z-index: 5;
    width: auto;
    margin: 0;
    padding: 0.5rem 0.75rem;
    background: var(--card);
    border-top: 1px solid var(--border);
  }
}

@media (max-width: 23rem) { .sky { display: none } }
