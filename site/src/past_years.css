.past { width: 34rem; max-width: calc(100vw - 1rem) }
li { padding: 0 }
li button { display: flex; flex-wrap: wrap; justify-content: space-between; gap: 0 1rem; width: 100%; padding: 0.6rem 0.5rem; cursor: pointer }
li button:hover { background: var(--accent) }
