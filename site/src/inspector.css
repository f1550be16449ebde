.inspector > header { margin-bottom: 0.1rem }
h2 small { color: var(--muted-foreground); font-family: var(--font-sans); font-size: 0.85rem; font-weight: 400 }
p { margin: 0 }
.inspector > p { margin-bottom: 0.75rem; font-size: 0.9rem }
.inspector > .day { margin-bottom: 0.25rem }

section { display: grid; grid-template-columns: auto minmax(0, 1fr); gap: 0.75rem; padding-block: 0.75rem; border-top: 1px solid var(--border) }
section > div { display: grid; gap: 0.1rem; align-content: start }

.headline { display: flex; flex-wrap: wrap; align-items: baseline; justify-content: space-between; gap: 0 0.5rem }
.headline strong { font-size: 1.2rem; line-height: 1.2; font-variant-numeric: tabular-nums }
.sum { font-size: 0.83rem; font-variant-numeric: tabular-nums }
.reason { color: var(--muted-foreground); font-size: 0.83rem }
.reach { color: var(--tone); font-size: 0.87rem; font-weight: 600 }

.own-corrections { max-height: 14rem; margin: 0.75rem 0 0; padding: 0.75rem 0 0; overflow-y: auto; border-top: 1px solid var(--border); font-size: 0.87rem; list-style: none }
.own-corrections > li { display: grid; gap: 0.15rem; margin: 0; padding-bottom: 0.6rem }

footer { --gap: 0.25rem; padding-top: 0.75rem; border-top: 1px solid var(--border) }
