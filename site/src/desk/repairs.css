.offer { display: grid; gap: 0.3rem; margin-top: 0.55rem; padding-top: 0.55rem; border-top: 1px solid var(--border) }
.heading { display: flex; flex-wrap: wrap; align-items: center; gap: 0.3rem 0.4rem }
button { min-width: 7.5rem; font-weight: 700 }
button:enabled { border-color: var(--primary); color: var(--primary-text); background: var(--selected) }

/* These keep their size while their figures come and go. */
.two-lines { flex-direction: column; gap: 0; min-width: 0; width: 7.2rem; height: 2.6rem; padding: 0; line-height: 1.2 }
small { font-size: 0.72rem; font-weight: 400; color: inherit }

p { font-size: 0.78rem; line-height: 1.35 }
.terms { color: var(--muted-foreground) }
.refusal, .unplannable { font-weight: 600 }

/* Where there's room beside the buttons, the glazes go one above the other. */
.heading :global(.prices) { flex: 1 1 0; justify-content: end }

/* Only its color may say that a detour puts trucks on a lane. */
@media (forced-colors: active) { p.danger { forced-color-adjust: none } }
