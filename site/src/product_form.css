.entries { display: grid; grid-template-columns: auto minmax(0, 1fr) minmax(0, 1fr); align-items: center; gap: 0.4rem 0.6rem }
.entries > span { color: var(--muted-foreground); font-size: 0.85rem }
.entries > strong { font-weight: 500 }
input { min-width: 0 }
