.panel { display: flex; flex-wrap: wrap; align-items: center; gap: 0.4rem 0.8rem; padding-block: 0.3rem }
.projection { line-height: 1.25 }
.muted { font-size: 0.78rem }
.buttons { display: flex; flex-wrap: wrap; gap: 0.4rem; margin-left: auto }
button { flex: auto }

@media (max-width: 56rem) { .panel { padding-block: 0.6rem } .buttons { flex: auto } }
