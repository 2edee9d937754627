.news { margin: 0; background: var(--warning-soft) }
