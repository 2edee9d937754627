.crews { display: grid; grid-template-columns: 1fr 1fr; gap: 0.6rem }
.crew { display: flex; align-items: center; gap: 0.5rem; padding: 0.45rem 0.6rem; line-height: 1.25; color: var(--muted-foreground) }
.crew :global(svg) { flex: none; width: 1.4rem; height: 1.4rem }
.is-free { background: var(--success-soft); border-color: var(--success-mark); color: var(--success) }
.job { font-size: 0.78rem }
