.panel { padding-block: 0.5rem 0.35rem; font-size: 0.78rem }
.legend { display: flex; flex-wrap: wrap; gap: 0 0.8rem; color: var(--muted-foreground) }
.legend b { color: var(--foreground) }
.legend .neglected { margin-right: auto }
.key::before { content: ""; display: inline-block; width: 0.6rem; height: 0.6rem; margin-right: 0.3rem; border-radius: 2px; background: var(--mark) }

.lost { --mark: var(--coral) }
.neglected { --mark: light-dark(#ddd6ca, #4b4640) }
.sky-fair { --mark: #f6e3a4 }
.sky-rain { --mark: #a3c3e8 }
.sky-downpour { --mark: #4f7fc4 }
.sky-frost { --mark: #bfeeea }
.sky-thaw { --mark: #a868b8 }

.weeks { display: grid; grid-template-columns: repeat(52, 1fr); column-gap: 0.25%; margin-top: 0.25rem }
.bars { position: relative; height: 2.9rem; margin-bottom: 4px }
.bars span { position: absolute; inset: auto 0 0; border-radius: 2px 2px 0 0; background: var(--mark) }
.bars .lost { inset-inline: 18% }
.forecast { display: block; height: 0.85rem; border-radius: 3px; background: var(--mark) }
.is-now .forecast { outline: 2px solid var(--foreground) }
.seasons { display: grid; grid-template-columns: repeat(4, 1fr); margin-top: 2px; color: var(--muted-foreground) }

@media (forced-colors: active) {
  .key::before, .bars span, .forecast { forced-color-adjust: none }
  .key.neglected::before, .bars .neglected { box-shadow: inset 0 0 0 1px CanvasText }
  .is-now .forecast { position: relative; outline: 3px solid CanvasText }
}
