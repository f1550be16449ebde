ul { display: grid; grid-template-columns: repeat(auto-fill, minmax(min(21rem, 100%), 1fr)); gap: 1rem; margin: 0; padding: 0; list-style: none }
li { margin: 0; padding: 0.9rem 1rem 0.5rem; border: 1px solid var(--border); border-radius: 10px }
li > header { display: flex; align-items: center; gap: 0.25rem }
li > header > div { flex: 1; min-width: 0; overflow-wrap: anywhere }
.method > header { gap: 0.7rem }
h3 { margin: 0; font-size: 1.05rem }
small, dt { color: var(--muted-foreground) }

dl { display: block; margin: 0.7rem 0 0 }
dl > div { display: flex; align-items: baseline; justify-content: space-between; gap: 1rem; padding-block: 0.4rem; border-top: 1px solid var(--border) }
dd { margin: 0; font-variant-numeric: tabular-nums; font-weight: 600 }
