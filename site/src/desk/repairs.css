.offer { display: grid; gap: 0.3rem; margin-top: 0.55rem; padding-top: 0.55rem; border-top: 1px solid var(--border) }
.heading { display: flex; flex-wrap: wrap; align-items: center; gap: 0.3rem 0.6rem }
button { margin-right: auto; min-width: 7.5rem; font-weight: 700 }
button:enabled { border-color: var(--primary); color: var(--primary-text); background: var(--selected) }
p { font-size: 0.78rem; line-height: 1.35 }
.terms { color: var(--muted-foreground) }
.refusal { font-weight: 600 }
.price { display: flex; align-items: center; gap: 0.3rem; white-space: nowrap }
.price::before { content: ""; width: 0.8rem; height: 0.8rem; border: 1px solid #0003; border-radius: 3px; background: var(--glaze) }
