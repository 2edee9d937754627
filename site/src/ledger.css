.ledger { width: 50rem; max-width: calc(100vw - 1rem) }
