.prices { display: flex; flex-wrap: wrap; gap: 0 0.6rem }
.price { display: flex; align-items: center; gap: 0.3rem; white-space: nowrap }
.price::before { content: ""; width: 0.8rem; height: 0.8rem; border: 1px solid #0003; border-radius: 3px; background: var(--glaze) }
@media (forced-colors: active) { .price::before { forced-color-adjust: none; border-color: CanvasText } }
